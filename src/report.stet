// Writes a seriation out for a person to read. Every name goes through `unicode.format_table`,
// which keeps control characters away from the terminal.
import unicode
import ./chart { Chart }
import ./gaps { Gap }
import ./seriation { Seriation, Unplaced }
import ./support { Direction, Entry, Sequence }
import ./survey { Relation, Survey }

pub fn render(found: Survey, outcome: Seriation) -> Text {
  var sections: List<Text> = [summary(found)]
  for circle in outcome.contradictions { sections.push(contradiction_section(found, circle)) }
  for at, sequence in outcome.sequences {
    sections.append(sequence_sections(found, at + 1, sequence))
  }

  if outcome.unplaced.size > 0 { sections.push(unplaced_section(found, outcome.unplaced)) }
  if outcome.sequences.size > 0 { sections.push(legend(outcome.sequences.size)) }
  sections.join("\n")
}

fn legend(sequence_count: Size) -> Text {
  var text = """
    range  The positions that the grave takes in the middle {100 - 2 * support.tail_percent}% of resamples.
    next   How often it stays before the next grave. 50% is a toss-up. "known" means
           that relations order the two, and "open" that nothing does.

    """
  if sequence_count > 1 {
    text.add("\nNothing links one sequence to another, so their numbers say nothing about age.\n")
  }

  text
}

fn summary(found: Survey) -> Text {
  graves = found.graves.size.with_noun("grave", "graves")
  styles = found.styles.size.with_noun("style", "styles")
  finds = found.find_count().with_noun("find", "finds")
  relations = found.relations.size.with_noun("known relation", "known relations")
  "{graves}, {styles}, {finds}, {relations}\n"
}

fn contradiction_section(found: Survey, circle: [Relation]) -> Text {
  rows = circle.map(relation => {
    earlier = found.graves[relation.earlier].name
    later = found.graves[relation.later].name
    ("line {relation.line}", "{earlier} is earlier than {later}")
  })

  "Contradiction: these relations run in a circle\n{indented_pairs(rows)}"
}

fn unplaced_section(found: Survey, unplaced: [Unplaced]) -> Text {
  rows = unplaced.map(entry => (found.graves[entry.grave].name, "{entry.reason.text}"))
  "Unplaced: {unplaced.size.with_noun("grave", "graves")}\n{indented_pairs(rows)}"
}

fn sequence_sections(found: Survey, number: Int, sequence: Sequence) -> List<Text> {
  finds = Chart.of(sequence.entries.map(entry => found.graves[entry.grave]))
  var sections: List<Text> = [
    "Sequence {number}: {sequence.entries.size} graves\n{direction_text(sequence.direction)}\n",
    sequence_table(found, sequence, finds),
  ]

  doubts = barely_supported(sequence)
  if doubts.size > 0 { sections.push("Barely supported\n{indented_pairs(doubts)}") }
  if finds.styles.size > 0 { sections.push(style_key(found, finds)) }
  sections
}

fn direction_text(direction: Direction) -> Text {
  match direction {
    :by_relations => "Earliest first, by known relations alone."
    :backed(percent) =>
      "Earliest first. Known relations favor this direction in {percent}% of resamples."
    :unknown => "Direction unknown: no known relation says which end of the styles is earlier."
    :no_order => "In no order: these graves share styles, but their finds can't rank them."
  }
}

fn gap_text(gap: Gap) -> Text {
  match gap {
    :known => "known"
    :styles(kept) => "{kept}%"
    :open => "open"
  }
}

// Each doubtful span of positions, with what's wrong there.
fn barely_supported(sequence: Sequence) -> List<(Text, Text)> {
  var doubts = List<(Text, Text)>()
  if sequence.direction is :backed(percent) and percent < gaps.firm_percent {
    doubts.push((span(0, sequence.gaps.size), "the styles could run the other way"))
  }

  var first = 0
  for run in sequence.gaps.chunks_by(gap => gap.is_weak()) {
    last = first + run.size
    if run[0].is_weak() {
      doubts.push((span(first, last), "neighbors could easily change places"))
    }

    first = last
  }

  for thin in sequence.thin {
    doubts.push(
      (span(thin.first, thin.last), "no more than one find ties the graves above to those below")
    )
  }

  doubts
}

fn sequence_table(found: Survey, sequence: Sequence, finds: Chart) -> Text {
  var rows: List<List<Text>> = [["#", "grave", "range", "", "next", finds.heading]]
  for position, entry in sequence.entries {
    rows.push([
      "{position + 1}",
      found.graves[entry.grave].name,
      span(entry.first, entry.last),
      range_bar(entry, position, sequence.entries.size),
      sequence.gaps.get(position).map(gap => gap_text(gap)) else "",
      finds.rows[position],
    ])
  }

  unicode.format_table(rows, [:right, :left, :right, :left, :right])
}

// Positions are printed counting from 1.
fn span(first: Size, last: Size) -> Text {
  if first == last { "{first + 1}" } else { "{first + 1}-{last + 1}" }
}

const widest_bar = 24

// Draws a range, as in `| --o-  |`. In a long sequence, one character stands for several positions.
fn range_bar(entry: Entry, position: Size, grave_count: Size) -> Text {
  width = min(grave_count, widest_bar)
  first = entry.first * width / grave_count
  mark = position * width / grave_count
  last = entry.last * width / grave_count
  bar = " ".repeat(first) + "-".repeat(mark - first) + "o" + "-".repeat(last - mark)
  "|{bar.pad_end(width)}|"
}

fn style_key(found: Survey, finds: Chart) -> Text {
  rows = List.filled_by(finds.styles.size, at => ("{at + 1}", found.styles[finds.styles[at]]))
  "Styles in the chart\n{indented_pairs(rows)}"
}

fn indented_pairs(pairs: [(Text, Text)]) -> Text {
  var rows = List<List<Text>>()
  for (label, text) in pairs { rows.push(["", label, text]) }
  unicode.format_table(rows, [])
}
