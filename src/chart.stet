// The sorted finds chart, which has a row for each grave and a column for each style. In a good
// sequence, the counts form a band from the top left to the bottom right.
import ./survey { Grave }

// `styles` gives the style of each column. The heading numbers the columns from 1, since names
// would make them too wide for the band to show.
pub type Chart {
  pub readonly styles: List<Size> = [],
  pub readonly heading: Text = "",

  // The row of a grave with no finds, and where in a row each style's column ends.
  empty_row: Text = "",
  ends: Map<Size, Size> = Map(),
}

type Column { style: Size, total: F64 = 0.0, position_sum: F64 = 0.0, largest: Int = 0 }

// The chart of the graves that `order` lists.
pub fn Chart.of(graves: [Grave], order: [Size]) -> Chart {
  var chart = Chart {}
  for at, column in sorted_columns(graves, order) {
    width = "{max(column.largest, at + 1)}".size + Int(at > 0)
    chart.styles.push(column.style)
    chart.heading.add("{at + 1}".pad_start(width))
    chart.empty_row.add(".".pad_start(width))
    chart.ends[column.style] = chart.empty_row.size
  }

  chart
}

// Adds the row of one of the chart's graves to `out`.
pub fn Chart.add_row(self, grave: Grave, edit out: List<u8>) {
  start = out.size
  out.extend(@empty_row)
  for find in grave.finds {
    var at = start + (@ends.get(find.style) else panic("each style has a column"))
    var rest: Int = find.count
    while rest > 0 {
      at -= 1
      out[at] = '0' + u8(rest % 10)
      rest /= 10
    }
  }
}

// The graves' styles, in order of the average position of their finds.
fn sorted_columns(graves: [Grave], order: [Size]) -> List<Column> {
  var columns = Map<Size, Column>()
  for position, grave in order {
    for find in graves[grave].finds {
      edit column = columns.get_or_insert(find.style, Column { style: find.style })
      column.total += F64(find.count)
      column.position_sum += F64(find.count) * F64(position)
      column.largest = max(column.largest, find.count)
    }
  }

  columns.values().sorted_by(column => column.position_sum / column.total)
}
