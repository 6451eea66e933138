// Compares a report that has phases with the same report without them, and a plain model.
import ./chart { Chart }
import ./cuts { PhaseCount }
import ./findings { offshoot_numbers }
import ./plain_phases
import ./printed { Doubt, Printed, Report, read_back, report_of }
import ./samples { Few, Sample }
import ./survey { Grave, Survey }

// What phases add to a report: each grave's cell, and whole lines.
type PhaseParts { cells: List<Text> = [], lines: List<Text> = [] }

fn is_about_phases(line: Str) -> Bool {
  line.lower_ascii().contains("phase") or line.contains(" firm ")
}

// A phase's warning may be the only line under "Barely supported", so that heading is left out too.
fn other_lines(report: Report) -> List<Text> {
  report.lines.filter(line => not is_about_phases(line) and line != "Barely supported")
}

fn widens_phases(doubt: Doubt) -> Bool {
  ["under 100", "main trend", "another branch"].any(reason => doubt.text.contains(reason))
}

// Adds the cells and lines that a sequence should gain, going by how it's printed without phases.
fn add_plain_phases(
  found: Survey,
  number: Int,
  sequence: Printed,
  wanted: Int,
  edit parts: PhaseParts,
) {
  (rows, offshoot_of) = (sequence.rows, offshoot_numbers(found))
  counted = plain_phases.with_shared_styles(rows.map(row => {
    if offshoot_of[row.grave] > 0 { Grave { name: "" } } else { found.graves[row.grave] }
  }))

  starts = plain_phases.best_cuts(counted, rows.map(row => row.next == "open"), wanted)
  if starts.is_empty() {
    parts.lines.push("No phases: nothing divides this sequence.")
    return
  }

  edges = [Size(0)] + starts + [rows.size]
  letters = List.filled_by(rows.size, at => Char('a' + u8(starts.count(start => start <= at))))
  cells = List.filled_by(rows.size, at => {
    stretches =
      sequence.doubts.filter(doubt => widens_phases(doubt) and doubt.first <= at + 1 <= doubt.last)
    spans = stretches.map(doubt => (doubt.first, doubt.last)) + [(rows[at].first, rows[at].last)]
    reached = spans.flat_map(((first, last)) => copy letters[first - 1..last]).sorted()
    if reached.all(other => other == letters[at]) { return "{number}{letters[at]}" }
    "{number}{letters[at]} ({reached[0]}-{reached[reached.size - 1]})"
  })

  columns = Chart.of(found.graves, rows.map(row => Size(row.grave))).styles
  var warnings = List<Text>()
  parts.lines.push("Phases")
  for at in 0..=starts.size {
    (first, end) = (edges[at], edges[at + 1])
    (name, positions) = ("{number}{letters[first]}", "{first + 1}-{end}")
    firm = cells[first..end].count(cell => cell == name)
    marks = plain_phases.marks_text(counted[first..end], counted, columns, found.styles)
    parts.lines.push("{name} {positions} {firm} of {end - first} firm {marks}")
    if F64(firm) < F64(end - first) / 3.0 {
      warnings.push("{positions} phase {name} has few firm graves")
    }
  }

  parts.lines.append(warnings)
  parts.cells.append(cells)
}

// The model's cuts go by no range or percentage, so they're the same for any seed or count.
fn expect_plain_phases(given: Survey, seed: Int, count: Int, wanted: PhaseCount) {
  found = samples.numbered(given)
  without = read_back(report_of(found, seed, count))
  var expected = PhaseParts {}
  for at, sequence in without.sequences {
    add_plain_phases(found, at + 1, sequence, wanted, edit expected)
  }

  if expected.cells.size > 0 {
    expected.lines.push("phase The grave's phase, and in brackets those that it could be in.")
  }

  divided = read_back(report_of(found, seed, count, wanted))
  expect divided.sequences.flat_map(sequence => sequence.rows.filter_map(row => row.phase))
    == expected.cells
  expect divided.lines.filter(line => is_about_phases(line)) == expected.lines
  expect other_lines(divided) == other_lines(without)
}

test "phases are the plain model's, and change nothing else in a report" (
  sample: Sample,
  relation_count: Few,
  seed: Int,
  wanted: PhaseCount,
) {
  found = Sample { ..sample, relations: sample.relations.first_items(relation_count) }.survey()
  expect_plain_phases(found, seed, each(1, 100), wanted)
}

test "and so they are among poor graves" (seed: u32, most_finds: Few) {
  expect_plain_phases(samples.regional(14, 9, 4, 2 + 3 * most_finds, seed), seed, 100, 4)
}

test "and with offshoots" (seed: u32) {
  expect_plain_phases(samples.with_odd_groups(seed), seed, 100, 3)
}

test "and where the main trend or a branch is in doubt" {
  (finds, helping) = each(
    ("A:a B:b C:c D:abc", 50),
    ("H:aaddgg A:aabb B:bc C:ccc D:ddee E:ef F:fff G:gghh I:hi J:iii", 1),
  )

  expect_plain_phases(samples.sketch(finds, helping: helping), 1, 300, 3)
}
