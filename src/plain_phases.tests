// A slow, plain model of phases, written from the rules in README.md.
import ./samples { count_in }
import ./survey { Grave }

fn holder_count(graves: [Grave], style: Int) -> Int {
  graves.count(grave => grave.finds.any(find => find.style == style))
}

// The graves, less the styles that only one of them has.
pub fn with_shared_styles(graves: [Grave]) -> List<Grave> {
  graves.map(grave => Grave {
    name: grave.name,
    finds: grave.finds.filter(find => holder_count(graves, find.style) >= 2),
  })
}

// Tries every set of cuts. `is_open[i]` is about the gap after grave i.
pub fn best_cuts(graves: [Grave], is_open: [Bool], wanted: Int) -> List<Size> {
  var choices: List<List<Size>> = [[]]
  for cut in 1..graves.size {
    if is_open[cut - 1] { continue }
    choices.append(choices.filter(cuts => cuts.size + 1 < wanted).map(cuts => cuts + [cut]))
  }

  choices.retain(cuts => {
    split(graves, cuts).all(phase => phase.count(grave => grave.finds.size > 0) >= 2)
  })

  most = choices.map(cuts => cuts.size).max() else return []
  choices.retain(cuts => cuts.size == most)
  highest = choices.map(cuts => sum_of(graves, cuts)).max() else panic("one has the most")
  choices.filter(cuts => sum_of(graves, cuts) >= highest - 1e-9).sorted()[0]
}

fn split(graves: [Grave], cuts: [Size]) -> List<List<Grave>> {
  List.filled_by(cuts.size + 1, at => {
    copy graves[(cuts.get(at - 1) else 0)..(cuts.get(at) else graves.size)]
  })
}

fn sum_of(graves: [Grave], cuts: [Size]) -> F64 {
  styles = Set.of(graves.flat_map(grave => grave.finds.map(find => find.style))).keys()
  split(graves, cuts).sum(phase => {
    p = F64(styles.sum(style => count_in(phase, style)))
    styles.sum(style => F64(count_in(phase, style)).powi(2) / (p * F64(count_in(graves, style))))
  })
}

// What's said of the styles of `phase`, which is some of the `graves`. `columns` is the chart
// order.
pub fn marks_text(phase: [Grave], graves: [Grave], columns: [Size], names: [Text]) -> Text {
  var marks = List<(Int, Int, Text)>()
  for column, style in columns {
    inside = count_in(phase, style)
    outside = count_in(graves, style) - inside
    if inside >= 2 * outside and holder_count(phase, style) >= 2 {
      marks.push((-inside, column, names[style]))
    }
  }

  listed = marks.sorted().map(mark => mark.2)
  if listed.size > 5 {
    return "marked by {listed[..5].join(", ")} and {listed.size - 5} more"
  }

  if listed.size > 0 { "marked by {listed.join(", ")}" } else { "no style marks it" }
}
