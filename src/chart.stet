// The sorted finds chart, which has a row for each grave and a column for each style. In a good
// sequence, the counts form a band from the top left to the bottom right.
import ./survey { Grave }

// `styles` gives the style of each column. The heading numbers the columns from 1, since names
// would make them too wide for the band to show.
pub data Chart { styles: List<Size>, heading: Text, rows: List<Text> }

type Column { style: Size, total: F64 = 0.0, position_sum: F64 = 0.0, largest: Int = 0 }

pub fn Chart.of(graves: [Grave]) -> Chart {
  columns = sorted_columns(graves)
  var column_of = Map<Size, Size>(), widths = List<Size>()
  for at, column in columns {
    column_of[column.style] = at
    widths.push("{max(column.largest, at + 1)}".size)
  }

  rows = graves.map(grave => {
    var counts = List.filled(columns.size, 0)
    for find in grave.finds {
      counts[column_of.get(find.style) else panic("each style has a column")] = find.count
    }

    format_row(counts, widths)
  })

  heading = format_row(List.filled_by(columns.size, at => at + 1), widths)
  Chart { styles: columns.map(column => column.style), heading, rows }
}

// The graves' styles, in order of the average position of their finds.
fn sorted_columns(graves: [Grave]) -> List<Column> {
  var columns = Map<Size, Column>()
  for position, grave in graves {
    for find in grave.finds {
      edit column = columns.get_or_insert(find.style, Column { style: find.style })
      column.total += F64(find.count)
      column.position_sum += F64(find.count) * F64(position)
      column.largest = max(column.largest, find.count)
    }
  }

  columns.values().sorted_by(column => column.position_sum / column.total)
}

fn format_row(numbers: [Int], widths: [Size]) -> Text {
  var row = ""
  for at, number in numbers {
    if at > 0 { row.push(' ') }
    cell = if number == 0 { "." } else { "{number}" }
    row.add(cell.pad_start(widths[at]))
  }

  row
}
