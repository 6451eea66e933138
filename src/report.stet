// Writes a seriation out for a person to read. Every name goes through `unicode.format_table`,
// which keeps control characters away from the terminal.
import unicode
import ./chart { Chart }
import ./directions { Direction }
import ./doubts { Doubt }
import ./gaps { Gap }
import ./phases { Phase, Phasing, Standing }
import ./ranges
import ./seriation { Seriation, Unplaced }
import ./spans { Span }
import ./support { Sequence }
import ./survey { Relation, Survey }

// Passes the report to `add` in pieces, since a large chart runs to megabytes. `phasings` has
// one for each sequence.
pub fn write<E>(found: Survey, outcome: Seriation, phasings: [Phasing], add: fn([u8]) fails E) {
  add(summary(found))
  for circle in outcome.contradictions { add("\n{contradiction_section(found, circle)}") }
  for at, sequence in outcome.sequences {
    write_sequence(found, at + 1, sequence, phasings[at], add)
  }

  if outcome.unplaced.size > 0 { add("\n{unplaced_section(found, outcome.unplaced)}") }
  if outcome.sequences.size > 0 {
    has_phases = phasings.any(phasing => phasing is :divided(_))
    add("\n{legend(outcome.sequences.size, has_phases)}")
  }
}

fn legend(sequence_count: Size, has_phases: Bool) -> Text {
  var text = """
    range  The positions that the grave takes in the middle {100 - 2 * ranges.tail_percent}% of resamples.
    next   How often it stays before the next grave. 50% is a toss-up. "known" means
           that relations order the two, and "open" that nothing does.

    """
  if has_phases {
    text.add("phase  The grave's phase, and in brackets those that it could be in.\n")
  }

  if sequence_count > 1 {
    text.add("\nNothing links one sequence to another, so their numbers say nothing about age.\n")
  }

  text
}

fn summary(found: Survey) -> Text {
  graves = found.graves.size.with_noun("grave", "graves")
  styles = found.styles.size.with_noun("style", "styles")
  finds = found.find_count().with_noun("find", "finds")
  relations = found.relations.size.with_noun("known relation", "known relations")
  "{graves}, {styles}, {finds}, {relations}\n"
}

fn contradiction_section(found: Survey, circle: [Relation]) -> Text {
  rows = circle.map(relation => {
    earlier = found.graves[relation.earlier].name
    later = found.graves[relation.later].name
    ("line {relation.line}", "{earlier} is earlier than {later}")
  })

  "Contradiction: these relations run in a circle\n{indented_pairs(rows)}"
}

fn unplaced_section(found: Survey, unplaced: [Unplaced]) -> Text {
  rows = unplaced.map(entry => (found.graves[entry.grave].name, reason_text(found, entry)))
  "Unplaced: {unplaced.size.with_noun("grave", "graves")}\n{indented_pairs(rows)}"
}

fn reason_text(found: Survey, entry: Unplaced) -> Text {
  if entry.reason is not :left_out { return entry.reason.text }

  count = found.graves[entry.grave].find_count()
  finds = if count == 0 { "no finds" } else { "only {count.with_noun("find", "finds")}" }
  "{finds}, {entry.reason.text} of {found.min_finds}"
}

fn write_sequence<E>(
  found: Survey,
  number: Int,
  sequence: Sequence,
  phasing: Phasing,
  add: fn([u8]) fails E,
) {
  add(
    "\nSequence {number}: {sequence.entries.size} graves\n{direction_text(sequence.direction)}\n\n"
  )
  finds = Chart.of(found.graves, sequence.entries.map(entry => entry.grave))
  write_table(found, sequence, phase_column(number, phasing), finds, add)
  match phasing {
    :not_asked => {}
    :undivided => add("\nNo phases: nothing divides this sequence.\n")
    :divided(division) => add("\n{phase_section(found, number, division.phases, finds)}")
  }

  rows = barely_supported(found, number, sequence, phasing)
  if rows.size > 0 { add("\nBarely supported\n{indented_pairs(rows)}") }
  if finds.styles.size > 0 { add("\n{style_key(found, finds)}") }
}

fn direction_text(direction: Direction) -> Text {
  match direction {
    :by_relations => "Earliest first, by known relations alone."
    :backed(percent) =>
      "Earliest first. Known relations favor this direction in {percent}% of resamples."
    :unknown => "Direction unknown: no known relation says which end of the styles is earlier."
    :no_order => "In no order: these graves are linked, but no finds or relations rank them."
  }
}

fn gap_text(gap: Gap) -> Text {
  match gap {
    :known => "known"
    :styles(kept) => "{kept}%"
    :open => "open"
  }
}

fn letter(phase: Size) -> Char { Char('a' + u8(phase)) }

fn phase_name(sequence_number: Int, phase: Size) -> Text { "{sequence_number}{letter(phase)}" }

// The heading and each grave's cell, or nothing if the sequence has no phases.
fn phase_column(number: Int, phasing: Phasing) -> List<Text> {
  :divided(division) = phasing else return []
  ["phase"] + division.standings.map(standing => standing_text(number, standing))
}

fn standing_text(number: Int, standing: Standing) -> Text {
  name = phase_name(number, standing.phase)
  if standing.is_firm() {
    name
  } else {
    "{name} ({letter(standing.first)}-{letter(standing.last)})"
  }
}

fn phase_section(found: Survey, number: Int, listed: [Phase], finds: Chart) -> Text {
  var rows = List<List<Text>>()
  for at, phase in listed {
    rows.push([
      "",
      phase_name(number, at),
      span_text(phase.span),
      "{phase.firm_count} of {phase.span.size()} firm",
      marks_text(found, phase, finds),
    ])
  }

  "Phases\n{unicode.format_table(rows, [])}"
}

const most_marks = 5

// The styles with the most finds come first, and the sort leaves equal ones in chart order.
fn marks_text(found: Survey, phase: Phase, finds: Chart) -> Text {
  marks = finds.styles
    .filter_map(style => phase.marks.get(style).map(count => (style, count)))
    .sorted_by(((_, count)) => -count)
  if marks.is_empty() { return "no style marks it" }

  names = marks.first_items(most_marks).map(((style, _)) => found.styles[style]).join(", ")
  more = if marks.size > most_marks { " and {marks.size - most_marks} more" } else { "" }
  "marked by {names}{more}"
}

// Each doubt's positions, with what's wrong there.
fn barely_supported(
  found: Survey,
  number: Int,
  sequence: Sequence,
  phasing: Phasing,
) -> List<(Text, Text)> {
  listed = doubts.listed(sequence.doubts, phasing)
  listed.map(doubt => (span_text(doubt.span), doubt_text(found, number, sequence, doubt)))
}

fn doubt_text(found: Survey, number: Int, sequence: Sequence, doubt: Doubt) -> Text {
  match doubt.kind {
    :few_trials =>
      "with under {gaps.fewest_trials} resamples, the ranges and percentages may be chance"
    :weak_direction => "the styles could run the other way"
    :close_graves => "only relations between close graves give the direction"
    :other_trend => "resamples often find a different main trend"
    :rival_branch => "another branch could as well have been set aside"
    :weak_gaps => "neighbors could easily change places"
    :thin_link => "no more than one find ties the graves above to those below"
    :few_firm(phase) => "phase {phase_name(number, phase)} has few firm graves"
    :offshoot(tie) => "an offshoot, tied to the rest by only {tie.with_noun("find", "finds")}"
    :opposed_relation => {
      earlier = found.graves[sequence.entries[doubt.span.first].grave].name
      later = found.graves[sequence.entries[doubt.span.last].grave].name
      "the styles would put {later} before {earlier}"
    }
  }
}

const piece_size = 64 * 1024

fn write_table<E>(
  found: Survey,
  sequence: Sequence,
  phase_cells: [Text],
  finds: Chart,
  add: fn([u8]) fails E,
) {
  // The chart is lined up already, so a single character holds its place in the table.
  placeholder = if finds.styles.is_empty() { "" } else { "." }
  table = sequence_table(found, sequence, phase_cells, placeholder)

  var piece = List<u8>()
  for at, line in table.lines() {
    piece.extend(line.bytes[..line.size - placeholder.size])
    if at == 0 {
      piece.extend(finds.heading)
    } else {
      finds.add_row(found.graves[sequence.entries[at - 1].grave], edit piece)
    }

    piece.push('\n')
    if piece.size >= piece_size {
      add(piece)
      piece.clear()
    }
  }

  add(piece)
}

fn sequence_table(found: Survey, sequence: Sequence, phase_cells: [Text], last_cell: Str) -> Text {
  var rows: List<List<Text>> = [["#", "grave", "range", "", "next", last_cell]]
  for position, entry in sequence.entries {
    rows.push([
      "{position + 1}",
      found.graves[entry.grave].name,
      span_text(entry.range),
      range_bar(entry.range, position, sequence.entries.size),
      sequence.gaps.get(position).map(gap => gap_text(gap)) else "",
      last_cell,
    ])
  }

  var alignments: List<unicode.Align> = [:right, :left, :right, :left, :right]
  if phase_cells.size > 0 {
    for at, edit row in rows { row.insert(2, phase_cells[at]) }
    alignments.insert(2, :left)
  }

  unicode.format_table(rows, alignments)
}

// Positions are printed counting from 1.
fn span_text(span: Span) -> Text {
  Span { first, last } = span
  if first == last { "{first + 1}" } else { "{first + 1}-{last + 1}" }
}

const widest_bar = 24

// Draws a range, as in `| --o-  |`. In a long sequence, one character stands for several positions.
fn range_bar(range: Span, position: Size, grave_count: Size) -> Text {
  width = min(grave_count, widest_bar)
  first = range.first * width / grave_count
  mark = position * width / grave_count
  last = range.last * width / grave_count
  bar = " ".repeat(first) + "-".repeat(mark - first) + "o" + "-".repeat(last - mark)
  "|{bar.pad_end(width)}|"
}

fn style_key(found: Survey, finds: Chart) -> Text {
  rows = List.filled_by(finds.styles.size, at => ("{at + 1}", found.styles[finds.styles[at]]))
  "Styles in the chart\n{indented_pairs(rows)}"
}

fn indented_pairs(pairs: [(Text, Text)]) -> Text {
  var rows = List<List<Text>>()
  for (label, text) in pairs { rows.push(["", label, text]) }
  unicode.format_table(rows, [])
}
