import ./doubts { Doubt, Kind }
import ./samples
import ./survey { Survey }

// The survey's graves in the order of their names, each firmly in its place.
fn firm_sequence(found: Survey) -> Sequence {
  Sequence {
    entries: List.filled_by(found.graves.size, at => Entry {
      grave: at,
      range: Span { first: at, last: at },
    }),
    gaps: List.filled(found.graves.size - 1, Gap.styles(100)),
    direction: :unknown,
  }
}

const three_pairs = "A:a B:a C:b D:b E:c F:c"

// Each grave's first and last phase, once `change` has been made to a firm sequence of three pairs.
fn reaches(change: fn(edit Sequence)) -> Text {
  found = samples.sketch(three_pairs)
  var sequence = firm_sequence(found)
  change(edit sequence)
  :divided(division) = divide(found.graves, sequence, 3) else panic("there are three pairs")
  expect division.standings.map(standing => standing.phase) == [0, 0, 1, 1, 2, 2]
  division.standings.map(standing => "{standing.first}{standing.last}").join(" ")
}

test "a grave could be in any phase that its range reaches" {
  expect reaches((edit sequence) => {
    sequence.entries[0].range.last = 1
    sequence.entries[1].range.last = 2
    sequence.entries[3] = Entry { grave: 3, range: Span { first: 1, last: 4 } }
  }) == "00 01 11 02 22 22"
}

test "a doubted stretch widens the ranges of just its own graves" {
  stretch = Span { first: 3, last: 4 }
  kind = each(Kind.other_trend, Kind.rival_branch)
  expect reaches((edit sequence) => {
    sequence.entries[2].range.last = 3
    sequence.doubts.push(Doubt { kind, span: stretch })
  }) == "00 00 11 12 12 22"
}

test "too few resamples leave no grave firm, unless relations order them all" {
  (gap, expected) = each((Gap.styles(100), "02 02 02 02 02 02"), (Gap.known, "00 00 11 11 22 22"))
  expect reaches((edit sequence) => {
    sequence.gaps.fill(gap)
    sequence.doubts = doubts.about_figures(sequence.gaps, :unknown, 99)
  }) == expected
}

test "a phase has few firm graves if under a third are" {
  expect not Phase { span: Span { first: 3, last: 8 }, firm_count: 2, marks: Map() }.has_few_firm()
  expect Phase { span: Span { first: 3, last: 9 }, firm_count: 2, marks: Map() }.has_few_firm()
}

// Each of two phases' positions, and its finds in each style that marks it.
fn halves(finds: Str, offshoot: Str = "", helping: Int = 1) -> Text {
  found = samples.sketch(finds, helping: helping)
  var sequence = firm_sequence(found)
  for edit entry in sequence.entries {
    entry.is_in_offshoot = offshoot.contains(found.graves[entry.grave].name)
  }

  :divided(division) = divide(found.graves, sequence, 2) else return "none"
  division.phases
    .map(phase => {
      marks = phase.marks.map((style, count) => " {found.styles[style]}={count}").join("")
      "{phase.span.first}-{phase.span.last}{marks}"
    })
    .join(", ")
}

test "a style marks a phase with two thirds of its finds, in two graves" {
  expect halves("A:a B:ab C:ab D:b") == "0-1 a=2, 2-3 b=2"
  expect halves("A:aa B:ab C:aabbbb D:b") == "0-1, 2-3 b=5"
  expect halves("A:aaaaab B:b C:ab D:b") == "0-1, 2-3"
}

test "the largest counts mark a phase too" {
  helping = 1_500_000_000_000_000_000
  expect halves("A:aa B:aa C:b D:b", helping: helping) == "0-1 a={4 * helping}, 2-3 b={2 * helping}"
}

test "an offshoot's finds don't count, nor does a style that only one other grave has" {
  expect halves("A:a B:a C:b D:b E:aaaa", "E") == "0-1 a=2, 2-4 b=2"
  expect halves("A:a B:a C:a D:x E:x", "E") == "none"
  expect halves("A:a B:a C:a D:x") == "none"
}

test "a grave between an offshoot's graves does count" {
  expect halves("A:x B:a C:a D:b E:b F:x", "AF") == "0-2 a=2, 3-5 b=2"
}
