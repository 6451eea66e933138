// *Twins* are graves of one mix, in a cluster that has other mixes too. A style order has them side
// by side in no real order, so nothing that orders them may say which way round the cluster runs.
import ./mixes
import ./precedence { Precedence }
import ./survey { Grave }

// A cluster's sets of twins. Its `members` are positions in `numbers`, which are those of `graves`.
pub fn sets_in(graves: [Grave], numbers: [Size], members: [Size]) -> List<List<Size>> {
  own = members.map(member => numbers[member])
  mix_of = mixes.labels(graves, own, List.filled(own.size, none))
  sets = List.filled_by(own.size, at => Size(at)).group_by(at => mix_of[at]).values()
  if sets.size == 1 { return [] }
  sets.filter(set => set.size > 1).map(set => set.map(at => members[at]))
}

// A label for each of a group's graves, which it shares with just its twins.
pub fn labels(grave_count: Size, sets: [List<Size>]) -> List<Size> {
  var twin_of = List.filled_by(grave_count, grave => Size(grave))
  for set in sets {
    for grave in set { twin_of[grave] = set[0] }
  }

  twin_of
}

// For each grave, whether it's in a relation with one that isn't its twin.
pub fn related_to_others(precedence: Precedence, twin_of: [Size]) -> List<Bool> {
  var is_related = List.filled(twin_of.size, false)
  for (earlier, later) in precedence.pairs {
    if twin_of[earlier] != twin_of[later] {
      (is_related[earlier], is_related[later]) = (true, true)
    }
  }

  is_related
}

// The label of a grave that's outside the cluster in question.
pub const outside = -1

// Labels the graves of one cluster, if two of its twins are in relations.
pub fn labels_if_related(members: [Size], twin_of: [Size], precedence: Precedence) -> List<Int>? {
  related = members.filter(grave => precedence.is_related[grave])
  if Set.of(related.map(grave => twin_of[grave])).size == related.size { return none }

  var mix_of = List.filled(twin_of.size, outside)
  for grave in members { mix_of[grave] = twin_of[grave] }
  mix_of
}

// Like `Precedence.raised`, but no time passes from one twin to another, whether directly or
// through graves that are outside their cluster. No time may be negative.
pub fn raised(precedence: Precedence, mix_of: [Int], times: [Int]) -> List<Int> {
  var found = starting(mix_of, times)
  for (earlier, later) in precedence.pairs { pass_on(edit found, mix_of, earlier, later) }
  found.map(highest => highest.value)
}

// The same the other way, so each time is raised to those of the later graves.
pub fn raised_backward(precedence: Precedence, mix_of: [Int], times: [Int]) -> List<Int> {
  var found = starting(mix_of, times)
  for (earlier, later) in reverse precedence.pairs { pass_on(edit found, mix_of, later, earlier) }
  found.map(highest => highest.value)
}

fn starting(mix_of: [Int], times: [Int]) -> List<Highest> {
  List.filled_by(times.size, grave => Highest { value: times[grave], mix: mix_of[grave] })
}

inline fn pass_on(edit found: [Highest], mix_of: [Int], from: Size, to: Size) {
  passed = found[from]
  if mix_of[to] == outside {
    found[to].merge(passed)
  } else {
    found[to].value = max(found[to].value, passed.apart_from(mix_of[to]))
  }
}

// The highest of some values, the mix that it came from, and the highest from any other mix.
pub data Highest { value: Int = 0, mix: Int = outside, runner_up: Int = 0 }

pub fn Highest.apart_from(self, mix: Int) -> Int {
  if mix == @mix { @runner_up } else { @value }
}

pub fn Highest.merge(edit self, other: Highest) {
  mix = if other.value > @value { other.mix } else { @mix }
  runner_up = max(@apart_from(mix), other.apart_from(mix))
  self = Highest { value: max(@value, other.value), mix, runner_up }
}
