// Divides a sequence into phases, and says which graves are safely in one.
import ./cuts { PhaseCount }
import ./gaps { Gap }
import ./rules
import ./sharing { Sharing }
import ./spans { Span }
import ./support { Entry, Sequence }
import ./survey { Grave }

// A grave is printed in `phase`, and could be in any from `first` to `last`. They count from 0.
pub data Standing { phase: Size, first: Size, last: Size }

pub fn Standing.is_firm(self) -> Bool { @first == @last }

// `marks` has its number of finds in each style that marks it.
pub data Phase { span: Span, firm_count: Size, marks: Map<Size, Int> }

pub fn Phase.has_few_firm(self) -> Bool { 3 * @firm_count < @span.size() }

// It has a standing for each of its sequence's entries.
pub data Division { phases: List<Phase>, standings: List<Standing> }

pub type Phasing = not_asked | undivided | divided(Division)

// Whether each grave is in just the phase that it's shown in, and the phases follow one another
// with no cut in an open gap.
pub spec fn Division.is_partition_of(self, sequence: Sequence) -> Bool {
  @standings.size == sequence.entries.size and every at, standing in @standings {
    standing.phase < @phases.size
      and (every number, phase in @phases {
        (phase.span.first <= at <= phase.span.last) == (number == standing.phase)
      })
      and (every above in 0..at { @standings[above].phase <= standing.phase })
      and if at > 0 and sequence.gaps.get(at - 1) == Gap.open {
        @standings[at - 1].phase == standing.phase
      }
  }
}

// Whether a grave is only firm if every position in its range is in its own phase.
pub spec fn Division.is_fair_to(self, sequence: Sequence) -> Bool {
  @standings.size == sequence.entries.size and every at, entry in sequence.entries {
    every position, other in @standings {
      if @standings[at].is_firm() and entry.range.first <= position <= entry.range.last {
        other.phase == @standings[at].phase
      }
    }
  }
}

// One for each of the sequences.
pub fn divide_all(graves: [Grave], sequences: [Sequence], wanted: PhaseCount?) -> List<Phasing> {
  claim if every sequence in sequences { sequence.has_fair_ranges() } {
    rules.phases_hold(sequences, result)
  }

  count = wanted else return List.filled(sequences.size, Phasing.not_asked)
  sequences.map(sequence => divide(graves, sequence, count))
}

fn divide(graves: [Grave], sequence: Sequence, wanted: PhaseCount) -> Phasing {
  claim if result is :divided(division) {
    2 <= division.phases.size <= wanted and division.is_partition_of(sequence)
  }

  claim if result is :divided(division) and sequence.has_fair_ranges() {
    division.is_fair_to(sequence)
  }

  counted = counted_finds(graves, sequence)
  starts = cuts.choose(counted, sequence.gaps, wanted)
  if starts.is_empty() { return :undivided }

  stretches = sequence.doubts.filter(doubt => doubt.widens_phases()).map(doubt => doubt.span)
  standings = List.filled_by(sequence.entries.size, position => {
    range = widened_range(sequence.entries[position].range, position, stretches)
    Standing {
      phase: phase_at(starts, position),
      first: phase_at(starts, range.first),
      last: phase_at(starts, range.last),
    }
  })

  totals = holdings(counted)
  phases = List.filled_by(starts.size + 1, number => {
    first = if number == 0 { 0 } else { starts[number - 1] }
    end = if number == starts.size { standings.size } else { starts[number] }
    Phase {
      span: Span { first, last: end - 1 },
      firm_count: standings[first..end].count(standing => standing.is_firm()),
      marks: marks_of(counted[first..end], totals),
    }
  })

  :divided(Division { phases, standings })
}

fn phase_at(starts: [Size], position: Size) -> Size {
  claim result <= starts.size
  claim every start in starts[..result] { start <= position }
  claim result == starts.size or position < starts[result]

  starts.find_where(start => start > position) else starts.size
}

fn widened_range(range: Span, position: Size, stretches: [Span]) -> Span {
  claim result.first <= range.first and range.last <= result.last

  var widened = range
  for stretch in stretches {
    if stretch.has(position) { widened = widened.joined(stretch) }
  }

  widened
}

// The sequence's graves, with just the finds that *count*: those outside offshoots, in styles that
// are shared there.
fn counted_finds(graves: [Grave], sequence: Sequence) -> List<Grave> {
  var counted = sequence.entries.map(entry => {
    if entry.is_in_offshoot {
      Grave { name: graves[entry.grave].name }
    } else {
      graves[entry.grave]
    }
  })

  sharing = Sharing.among(counted)
  for edit grave in counted { grave.finds.retain(find => sharing.is_shared(find)) }
  counted
}

// How many graves have a style, and how many finds they have in it.
type Holding { graves: Int = 0, finds: Int = 0 }

fn holdings(graves: [Grave]) -> Map<Size, Holding> {
  var by_style = Map<Size, Holding>()
  for grave in graves {
    for find in grave.finds {
      edit holding = by_style.get_or_insert(find.style, Holding {})
      holding.graves += 1
      holding.finds += find.count
    }
  }

  by_style
}

// A style marks a phase that has at least two thirds of its finds, in two graves or more.
fn marks_of(phase: [Grave], totals: Map<Size, Holding>) -> Map<Size, Int> {
  var marks = Map<Size, Int>()
  for style, held in holdings(phase) {
    total = totals.get(style) else panic("a phase's styles are its sequence's")
    if held.graves >= 2 and 3 * i128(held.finds) >= 2 * i128(total.finds) {
      marks[style] = held.finds
    }
  }

  marks
}
