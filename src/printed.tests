// Prints a survey's report, and reads it back as a person would. The reader only knows a grave by a
// name such as G7, and gives that number. Its positions count from 1.
import ./cuts { PhaseCount }
import ./phases
import ./report
import ./seriation
import ./survey { Survey }
import ./trials { Resampling }

pub fn report_of(
  found: Survey,
  seed: Int = 1,
  count: Int = 20,
  wanted: PhaseCount? = none,
) -> Text {
  var text = List<u8>()
  outcome = seriation.seriate(found, Resampling { count, seed })
  phasings = phases.divide_all(found.graves, outcome.sequences, wanted)
  report.write(found, outcome, phasings, piece => text.extend(piece))
  text.into_text() else panic("the report is text")
}

// `lines` has every line that isn't blank, with single spaces and no phase column.
pub data Report { sequences: List<Printed> = [], unplaced: List<Int> = [], lines: List<Text> = [] }

// A sequence, with its line on direction and those under "Barely supported".
pub data Printed { heading: Text, rows: List<Row> = [], doubts: List<Doubt> = [] }

// The last row's `next` is of no use.
pub data Row { grave: Int, phase: Text?, first: Int, last: Int, next: Text }

pub data Doubt { first: Int, last: Int, text: Text }

pub const close_graves = "only relations between close graves give the direction"
pub const against_styles = "the styles would put"

pub fn Doubt.is_about_relations(self) -> Bool {
  @text == close_graves or @text.starts_with(against_styles)
}

// Whether the gap below `rows[at]` is in a listed stretch. A line about relations excuses no gap.
pub fn Printed.doubts_gap(self, at: Int) -> Bool {
  @doubts.any(doubt => {
    not doubt.is_about_relations() and doubt.first <= at + 1 and at + 2 <= doubt.last
  })
}

// A grave, and the number of its sequence unless it's unplaced.
pub data Place { grave: Int, sequence: Int? }

// Each time that a grave is printed, from the top of the report down.
pub fn Report.places(self) -> List<Place> {
  var places = List<Place>()
  for sequence, printed in @sequences {
    for row in printed.rows { places.push(Place { grave: row.grave, sequence }) }
  }

  places + @unplaced.map(grave => Place { grave, sequence: none })
}

pub fn read_back(text: Str) -> Report {
  var found = Report {}, is_in_doubts = false, has_phases = false
  lines = text.lines()
  for at, line in lines {
    var words = line.words().map(word => "{word}")
    if words.is_empty() {
      is_in_doubts = false
      continue
    }

    if words[0] == "Sequence" {
      found.sequences.push(Printed { heading: lines[at + 1] })
    } else if words[0] == "#" {
      has_phases = words[2] == "phase"
      if has_phases { _ = words.remove(2) }
    } else if is_in_doubts {
      (first, last) = read_span(words[0])
      found.latest().doubts.push(Doubt { first, last, text: words[1..].join(" ") })
    } else if grave_number(words[0]) is some(grave) {
      found.unplaced.push(grave)
    } else if words.size > 1 and grave_number(words[1]) is some(grave) {
      phase: Text? = if has_phases { take_phase(edit words) } else { none }
      (first, last) = read_span(words[2])
      next = line.split('|').list()[2].words().first() else ""
      found.latest().rows.push(Row { grave, phase, first, last, next })
    }

    if line == "Barely supported" { is_in_doubts = true }
    found.lines.push(words.join(" "))
  }

  found
}

fn Report.latest(self) -> edit Printed { @sequences[@sequences.size - 1] }

fn grave_number(word: Str) -> Int? { (try word.strip_prefix("G")).to_int() }

fn read_span(word: Str) -> (Int, Int) {
  ends = word.split('-').map(end => end.to_int() else panic("a span has numbers"))
  (ends[0], ends[ends.size - 1])
}

// Removes a cell such as `1a` or `1a (a-b)` from a row's words.
fn take_phase(edit words: List<Text>) -> Text {
  end = if words[3].starts_with("(") { 4 } else { 3 }
  cell = words[2..end].join(" ")
  words.remove_range(2, end)
  cell
}
