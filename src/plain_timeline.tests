// The timeline with none of its tuning, for timeline.tests to compare it with.
import ./chance { Chance }
import ./precedence { Precedence }
import ./timeline { Arrangement, Leaning }

pub fn arrange(
  precedence: Precedence,
  chains: [List<Size>],
  twin_of: [Size],
  holds_first: Bool,
  edit chance: Chance,
) -> Arrangement {
  var timeline = Timeline { times: List.filled(precedence.grave_count(), none) }
  var leanings = List<Leaning>()
  for number, chain in chains {
    is_held = holds_first and number == 0
    leanings.push(timeline.add_chain(precedence, chain, twin_of, is_held, edit chance))
  }

  times = timeline.complete(precedence, edit chance)
  Arrangement { order: in_order(times, precedence, edit chance), leanings }
}

fn in_order(times: [Int], precedence: Precedence, edit chance: Chance) -> List<Size> {
  delays = times.map(_ => if edit chance is :drawn(rng) { u16.wrap(rng.next()) } else { 0 })
  precedence.sorted(times, delays)
}

const end_of_time = 1 << 50

type Timeline { times: List<Int?> }

type Windows { opens: List<Int>, closes: List<Int> }

fn windows_of(times: [Int?], precedence: Precedence) -> Windows {
  Windows {
    opens: raised(precedence, times.map(time => time else 0)),
    closes: lowered(precedence, times.map(time => time else end_of_time)),
  }
}

fn between(from: Int, to: Int, fraction: F64) -> Int {
  from + ((F64(to - from) * fraction).to_int() else panic("a fraction is from 0 to 1"))
}

fn Timeline.spread(edit self, margin: F64, edit chance: Chance) {
  var placed = List<(Int, Size)>()
  for grave, entry in @times {
    if entry is some(time) { placed.push((time, grave)) }
  }

  placed.sort_by_int(entry => entry.0)
  fractions = rising(edit chance, placed.size)
  var new_time = 0
  for at, (time, grave) in placed {
    if at == 0 or time > placed[at - 1].0 {
      new_time = between(0, end_of_time, margin + (1.0 - 2.0 * margin) * fractions[at])
    }

    @times[grave] = new_time
  }
}

type Layout { fractions: List<F64>, meeting: F64 }

fn Timeline.add_chain(
  edit self,
  precedence: Precedence,
  chain: [Size],
  twin_of: [Size],
  is_held: Bool,
  edit chance: Chance,
) -> Leaning {
  placed = @times.filter_map(time => time)
  if Set.of(placed).size < placed.size {
    for position, grave in in_order(@times.map(time => time else -1), precedence, edit chance) {
      if @times[grave] is not none { @times[grave] = position }
    }
  }

  @spread(1.0 / 3.0, edit chance)
  span = rising(edit chance, 2)
  layout = Layout {
    fractions: rising(edit chance, chain.size).map(part => span[0] + part * (span[1] - span[0])),
    meeting: chance.least_of(1),
  }

  telling = without_twins(precedence, chain, twin_of)
  forward = fit(chain, twin_of, layout, @times, times => windows_among(times, telling))
  backward = fit(chain.reversed(), twin_of, layout, @times, times => windows_among(times, telling))
  leaning = leaning_of(forward.strain, backward.strain)
  turns = not is_held and (leaning is :backward or (leaning is :neither and chance.flips()))
  way = if turns { chain.reversed() } else { copy chain }
  chosen = fit(way, twin_of, layout, @times, times => windows_of(times, precedence))
  for grave in chain { @times[grave] = chosen.times[grave] }
  leaning
}

// Each pair of graves that relations lead between, with no step from one of the chain's graves to
// its twin. Graves outside the chain aren't steps.
fn without_twins(precedence: Precedence, chain: [Size], twin_of: [Size]) -> List<(Size, Size)> {
  // For each grave, where each path to it began, and the last mix that it passed.
  var paths = List<Set<(Size, Size?)>>(), pairs = List<(Size, Size)>()
  for grave, others in precedence.earlier {
    mix: Size? = if chain.has(grave) { twin_of[grave] } else { none }
    var own = Set.of([(Size(grave), mix)])
    for other in others {
      for (start, last) in paths[other] {
        if mix is not none and mix == last { continue }
        own.add((start, mix else last))
        pairs.push((start, grave))
      }
    }

    paths.push(own)
  }

  pairs
}

fn windows_among(times: [Int?], pairs: [(Size, Size)]) -> Windows {
  var opens = times.map(time => time else 0), closes = times.map(time => time else end_of_time)
  for (earlier, later) in pairs {
    opens[later] = max(opens[later], times[earlier] else 0)
    closes[earlier] = min(closes[earlier], times[later] else end_of_time)
  }

  Windows { opens, closes }
}

fn leaning_of(forward_strain: F64, backward_strain: F64) -> Leaning {
  if forward_strain == backward_strain { return :neither }
  if forward_strain < backward_strain { :forward } else { :backward }
}

type Fit { times: List<Int?>, strain: F64 }

fn fit(
  styled: [Size],
  twin_of: [Size],
  layout: Layout,
  placed: [Int?],
  windows_at: fn([Int?]) -> Windows,
) -> Fit {
  windows = windows_at(placed)
  chain = List.filled_by(styled.size, at => {
    own = styled.filter(grave => twin_of[grave] == twin_of[styled[at]])
    in_turn = own.sorted_by(grave => {
      has_to_wait = own.any(other => windows.closes[other] <= windows.opens[grave])
      if has_to_wait { windows.opens[grave] } else { 0 }
    })

    in_turn[styled[..at].count(grave => own.has(grave))]
  })

  wanted = wanted_times(chain, layout.fractions, windows)
  var times: List<Int?> = List.filled(placed.size, none), strain = 0.0
  for at, grave in chain { times[grave] = wanted[at] }

  pulls = windows_at(times)
  for at, grave in chain {
    agreed = between(pulls.closes[grave], pulls.opens[grave], layout.meeting)
    time = agreed.clamp(windows.opens[grave], windows.closes[grave])
    times[grave] = time
    strain += F64((time - wanted[at]).abs())
  }

  Fit { times, strain }
}

fn wanted_times(chain: [Size], fractions: [F64], windows: Windows) -> List<Int> {
  var opens = chain.map(grave => windows.opens[grave])
  var closes = chain.map(grave => windows.closes[grave])
  for at, grave in chain {
    for later_at in at..chain.size {
      if windows.opens[grave] < windows.closes[chain[later_at]] { continue }
      opens[at] = 0
      closes[later_at] = end_of_time
    }
  }

  List.filled_by(chain.size, at => {
    between(opens[..at + 1].max() else 0, closes[at..].min() else end_of_time, fractions[at])
  })
}

fn Timeline.complete(edit self, precedence: Precedence, edit chance: Chance) -> List<Int> {
  @spread(0.0, edit chance)
  closes = windows_of(@times, precedence).closes

  var run_lengths: List<Size> = List.filled(@times.size, 1)
  for grave, others in reverse precedence.earlier {
    if @times[grave] is not none { continue }
    for other in others {
      run_lengths[other] = max(run_lengths[other], run_lengths[grave] + 1)
    }
  }

  var times = List<Int>()
  for grave, others in precedence.earlier {
    opens = others.map(other => times[other]).max() else 0
    times.push(
      @times[grave] else between(opens, closes[grave], chance.least_of(run_lengths[grave]))
    )
  }

  times
}

fn rising(edit chance: Chance, count: Size) -> List<F64> {
  var fractions = List<F64>(), last = 0.0
  for done in 0..count {
    last += (1.0 - last) * chance.least_of(count - done)
    fractions.push(last)
  }

  fractions
}

fn raised(precedence: Precedence, take times: List<Int>) -> List<Int> {
  for grave, others in precedence.earlier {
    for other in others { times[grave] = max(times[grave], times[other]) }
  }

  times
}

fn lowered(precedence: Precedence, take times: List<Int>) -> List<Int> {
  for grave, others in reverse precedence.earlier {
    for other in others { times[other] = min(times[other], times[grave]) }
  }

  times
}
