// Merges the style orders of a group's clusters with its known relations, into one sequence.
//
// The clusters are laid on an imaginary timeline one by one, and then the graves that share no
// style. Each fits around what's already there, so weaker evidence never reorders stronger.
import ./chance { Chance }
import ./precedence { Precedence }
import ./twins { RelatedTwins, Twins }

// Which way round a style order fits the known relations better.
pub type Leaning = forward | backward | neither

// `leanings` has an item for each chain.
pub data Arrangement { order: List<Size>, leanings: List<Leaning> }

// Each chain is a cluster's graves in style order. It's turned the way that the relations favor,
// except for the first if `holds_first` is set.
pub fn arrange(
  precedence: Precedence,
  chains: [List<Size>],
  twins: Twins,
  holds_first: Bool,
  edit chance: Chance,
) -> Arrangement {
  claim precedence.is_honored_by(result.order)

  var timeline = Timeline { times: List.filled(precedence.grave_count(), unplaced) }
  var leanings = List<Leaning>()
  for number, chain in chains {
    is_held = holds_first and number == 0
    leanings.push(timeline.add_chain(precedence, chain, twins, is_held, edit chance))
  }

  times = timeline.complete(precedence, edit chance)
  Arrangement { order: in_order(times, precedence, edit chance), leanings }
}

// Relations decide between graves whose times tie, and then chance does.
fn in_order(times: [Int], precedence: Precedence, edit chance: Chance) -> List<Size> {
  claim precedence.is_honored_by(result)

  delays = chance.delays(times.size)
  match chance {
    :typical => precedence.sorted(times, delays)
    :drawn(_) => precedence.sorted_quickly(times, delays)
  }
}

const end_of_time = 1 << 50

// A grave's time until it has one. An optional would be twice the size, and not be vectorized.
const unplaced = -1

// A time from 0 to `end_of_time` for each grave that's been placed. Times may tie, but never run
// against a chain of relations.
type Timeline { times: List<Int>, placed_count: Size = 0 }

// The earliest and latest time that the placed graves leave open to each grave.
type Windows { opens: List<Int>, closes: List<Int> }

simd fn windows_of(times: [Int], precedence: Precedence) -> Windows {
  Windows {
    opens: precedence.raised(times.map(time => if time == unplaced { 0 } else { time })),
    closes: precedence.lowered(times.map(time => if time == unplaced {
      end_of_time
    } else {
      time
    })),
  }
}

// What `windows_of` gives if nothing is known of the order of these twins. It's only good for their
// cluster's graves.
simd fn windows_without_twins(
  times: [Int],
  precedence: Precedence,
  twins: RelatedTwins,
) -> Windows {
  since_start = times.map(time => if time == unplaced { 0 } else { time })
  until_end = times.map(time => if time == unplaced { 0 } else { end_of_time - time })
  Windows {
    opens: twins.raised(precedence, since_start),
    closes: twins.raised_backward(precedence, until_end).map(left => end_of_time - left),
  }
}

fn between(from: Int, to: Int, fraction: F64) -> Int {
  from + ((F64(to - from) * fraction).to_int() else panic("a fraction is from 0 to 1"))
}

// A placed grave's time, and its number.
type Placed = (Int, Size)

fn Timeline.earliest_first(self) -> List<Placed> {
  var placed = List<Placed>()
  if @placed_count == 0 { return placed }

  for grave, time in @times {
    if time != unplaced { placed.push((time, grave)) }
  }

  placed.sort_by_int(entry => entry.0)
  placed
}

// The same, but with no two at one time, so that a cluster can go between graves that have met.
fn Timeline.untied(self, precedence: Precedence, edit chance: Chance) -> List<Placed> {
  var placed = @earliest_first()
  if every at in 1..placed.size { placed[at - 1].0 < placed[at].0 } { return placed }

  placed.clear()
  for position, grave in in_order(@times, precedence, edit chance) {
    if @times[grave] != unplaced { placed.push((position, grave)) }
  }

  placed
}

// Spreads the placed graves out, keeping their order and ties, so that the gaps between them never
// run out. `margin` is the part of the timeline that's left empty at each end.
fn Timeline.spread(edit self, placed: [Placed], margin: F64, edit chance: Chance) {
  fractions = chance.rising(placed.size)
  var new_time = 0
  for at, (time, grave) in placed {
    if at == 0 or time > placed[at - 1].0 {
      new_time = between(0, end_of_time, margin + (1.0 - 2.0 * margin) * fractions[at])
    }

    @times[grave] = new_time
  }
}

// What's left to chance in placing a chain. `fractions` says how far through its window each grave
// would like to be. Where a relation makes two graves meet, `meeting` says where between them.
type Layout { fractions: List<F64>, meeting: F64 }

// Spreads the placed graves out around a new chain, which may be wholly before or after them, or
// overlap any part of them.
fn Timeline.make_room(
  edit self,
  precedence: Precedence,
  size: Size,
  edit chance: Chance,
) -> Layout {
  placed = @untied(precedence, edit chance)
  @spread(placed, 1.0 / 3.0, edit chance)
  ends = chance.rising(2)
  Layout {
    fractions: chance.rising(size).map(part => ends[0] + part * (ends[1] - ends[0])),
    meeting: chance.least_of(1),
  }
}

fn Timeline.add_chain(
  edit self,
  precedence: Precedence,
  chain: [Size],
  twins: Twins,
  is_held: Bool,
  edit chance: Chance,
) -> Leaning {
  layout = @make_room(precedence, chain.size, edit chance)
  fitter = Fitter { timeline: self, precedence, layout, twins: twins.related_in(chain, precedence) }
  choice = fitter.choose_way(chain, is_held, edit chance)
  leaning = choice.leaning
  times = fitter.settle(chain, choice)
  for grave in chain { @times[grave] = times[grave] }
  @placed_count += chain.size
  leaning
}

// Fits one chain to the timeline in two steps. The first chooses its way round, which the order of
// its twins mustn't sway. The second settles its times, which have to keep every relation.
type Fitter {
  timeline: read Timeline,
  precedence: read Precedence,
  layout: Layout,
  twins: RelatedTwins?,
}

// Which relations a step goes by.
type Heeded = all | not_between_twins

// Whether a chain is to be turned, and the times that it was judged by.
type Choice { leaning: Leaning, turns: Bool, times: List<Int> }

fn Fitter.choose_way(self, chain: [Size], is_held: Bool, edit chance: Chance) -> Choice {
  windows = @windows(@timeline.times, :not_between_twins)
  forward = @fit(chain, windows, :not_between_twins)
  backward = @fit(chain.reversed(), windows, :not_between_twins)
  leaning = leaning_of(forward.strain, backward.strain)
  turns = not is_held and (leaning is :backward or (leaning is :neither and chance.flips()))
  Choice { leaning, turns, times: if turns { backward.times } else { forward.times } }
}

fn Fitter.settle(self, chain: [Size], take choice: Choice) -> List<Int> {
  // With no twins in relations, the choice has heeded them all already.
  if @twins is none { return choice.times }

  way = if choice.turns { chain.reversed() } else { copy chain }
  @fit(way, @windows(@timeline.times, :all), :all).times
}

fn Fitter.windows(self, times: [Int], heeded: Heeded) -> Windows {
  if heeded is :not_between_twins and @twins is some(twins) {
    return windows_without_twins(times, @precedence, twins)
  }

  windows_of(times, @precedence)
}

// Styles leave twins in no real order, so they swap places to suit the graves that are placed. Each
// goes behind any of its twins whose window closes before its own opens.
fn with_twins_reordered(chain: [Size], twins: RelatedTwins, windows: Windows) -> List<Size> {
  labels = twins.labels
  var first_closes = List.filled(labels.size, end_of_time), way = copy chain
  for grave in chain {
    first_closes[labels[grave]] = min(first_closes[labels[grave]], windows.closes[grave])
  }

  var waits = List.filled(labels.size, 0), has_waits = List.filled(labels.size, false)
  for grave in chain {
    if windows.opens[grave] < first_closes[labels[grave]] { continue }
    (waits[grave], has_waits[labels[grave]]) = (windows.opens[grave], true)
  }

  places = List.filled_by(chain.size, at => Size(at)).filter(at => has_waits[labels[chain[at]]])
  for _, own in places.group_by(at => labels[chain[at]]) {
    for turn, at in own.sorted_by(at => waits[chain[at]]) { way[own[turn]] = chain[at] }
  }

  way
}

fn leaning_of(forward_strain: F64, backward_strain: F64) -> Leaning {
  if forward_strain == backward_strain { return :neither }
  if forward_strain < backward_strain { :forward } else { :backward }
}

// `strain` is how far in all the relations moved graves from where their styles wanted them.
type Fit { times: List<Int>, strain: F64 }

fn Fitter.fit(self, way: [Size], windows: Windows, heeded: Heeded) -> Fit {
  chain = if @twins is some(twins) { with_twins_reordered(way, twins, windows) } else { copy way }
  wanted = wanted_times(chain, @layout.fractions, windows, @timeline.placed_count == 0)
  var times = List.filled(@precedence.grave_count(), unplaced), strain = 0.0

  // A grave that's in no relation gets the time that it wants.
  var related = List.filled(chain.size, 0), related_count = 0
  for at, grave in chain {
    times[grave] = wanted[at]
    related[related_count] = at
    related_count += Int(@precedence.is_related[grave])
  }

  // A grave's pulls are both its own time, unless the styles run against one of its relations.
  pulls = @windows(times, heeded)
  for at in related[..related_count] {
    grave = chain[at]
    agreed = between(pulls.closes[grave], pulls.opens[grave], @layout.meeting)
    time = agreed.clamp(windows.opens[grave], windows.closes[grave])
    times[grave] = time
    strain += F64((time - wanted[at]).abs())
  }

  Fit { times, strain }
}

// To keep the chain in order, a grave's window opens no sooner than those before it in the chain,
// and closes no later than those after it. A bound that would leave the chain no room is left out
// here, so that `fit` moves just its own grave.
fn wanted_times(chain: [Size], fractions: [F64], windows: Windows, is_first: Bool) -> List<Int> {
  if is_first {
    return fractions.map(fraction => between(0, end_of_time, fraction))
  }

  var own = Windows {
    opens: chain.map(grave => windows.opens[grave]),
    closes: chain.map(grave => windows.closes[grave]),
  }

  strict = in_series(own)
  for at in 0..chain.size {
    if own.opens[at] >= strict.closes[at] { own.opens[at] = 0 }
    if own.closes[at] <= strict.opens[at] { own.closes[at] = end_of_time }
  }

  kept = in_series(own)
  List.filled_by(chain.size, at => between(kept.opens[at], kept.closes[at], fractions[at]))
}

// Narrows each window by those before and after it.
fn in_series(windows: Windows) -> Windows {
  var opens = copy windows.opens, closes = copy windows.closes
  for at in 1..opens.size { opens[at] = max(opens[at], opens[at - 1]) }
  for at in reverse 1..closes.size { closes[at - 1] = min(closes[at - 1], closes[at]) }
  Windows { opens, closes }
}

// Places the graves that only relations say anything about, and returns every grave's time.
fn Timeline.complete(edit self, precedence: Precedence, edit chance: Chance) -> List<Int> {
  // With no grave to make room for, spreading would leave the order as it is.
  if @placed_count == @times.size {
    chance.skip(@placed_count)
    return @times
  }

  @spread(@earliest_first(), 0.0, edit chance)
  closes = windows_of(@times, precedence).closes

  // A grave leaves room for the longest run of unplaced graves that has to follow it.
  var run_lengths: List<Size> = List.filled(@times.size, 1)
  for grave, others in reverse precedence.earlier {
    if @times[grave] != unplaced { continue }
    for other in others {
      run_lengths[other] = max(run_lengths[other], run_lengths[grave] + 1)
    }
  }

  var times = @times
  for grave, others in precedence.earlier {
    if times[grave] != unplaced { continue }
    opens = others.map(other => times[other]).max() else 0
    times[grave] = between(opens, closes[grave], chance.least_of(run_lengths[grave]))
  }

  times
}
