// *Twins* are graves of one mix, in a cluster that has other mixes too. A style order has them side
// by side in no real order, so nothing that orders them may say which way round the cluster runs.
import ./labeled_max { LabeledMax, no_label }
import ./mixes
import ./precedence { Precedence }
import ./survey { Grave }

// A cluster's sets of twins. Its `members` are positions in `numbers`, which are those of `graves`.
pub fn sets_in(graves: [Grave], numbers: [Size], members: [Size]) -> List<List<Size>> {
  own = members.map(member => numbers[member])
  mix_of = mixes.labels(graves, own, List.filled(own.size, none))
  sets = List.filled_by(own.size, at => Size(at)).group_by(at => mix_of[at]).values()
  if sets.size == 1 { return [] }
  sets.filter(set => set.size > 1).map(set => set.map(at => members[at]))
}

// A label for each of a group's graves, which it shares with just its twins.
pub fn labels(grave_count: Size, sets: [List<Size>]) -> List<Size> {
  var twin_of = List.filled_by(grave_count, grave => Size(grave))
  for set in sets {
    for grave in set { twin_of[grave] = set[0] }
  }

  twin_of
}

// For each grave, whether it's in a relation with one that isn't its twin.
pub fn related_to_others(precedence: Precedence, twin_of: [Size]) -> List<Bool> {
  var is_related = List.filled(twin_of.size, false)
  for (earlier, later) in precedence.pairs {
    if twin_of[earlier] != twin_of[later] {
      (is_related[earlier], is_related[later]) = (true, true)
    }
  }

  is_related
}

// A cluster in which relations may order twins. `mix_of` labels its graves, whose numbers run from
// `first` to `last`.
pub type Tangle { pub readonly mix_of: List<Int>, first: Size, last: Size }

// It's none unless two of the cluster's twins are in relations.
pub fn Tangle.of(members: [Size], twin_of: [Size], precedence: Precedence) -> Tangle? {
  related = members.filter(grave => precedence.is_related[grave])
  if Set.of(related.map(grave => twin_of[grave])).size == related.size { return none }

  var mix_of = List.filled(twin_of.size, no_label)
  for grave in members { mix_of[grave] = twin_of[grave] }
  Tangle { mix_of, first: try members.min(), last: try members.max() }
}

// Like `Precedence.raised`, but no time passes from one twin to another, whether directly or
// through graves outside the cluster. Times can't be negative, and just the cluster's are of use.
pub fn Tangle.raised(self, precedence: Precedence, take times: List<Int>) -> List<Int> {
  var found =
    List.filled_by(@last + 1, grave => LabeledMax { value: times[grave], label: @mix_of[grave] })
  end = precedence.pairs.partition_point(pair => pair.1 <= @last)
  for (earlier, later) in precedence.pairs[..end] {
    receive(edit found[later], found[earlier], @mix_of[later])
  }

  for grave in @first..=@last { times[grave] = found[grave].value }
  times
}

// The same the other way, so each time is raised to those of the later graves.
pub fn Tangle.raised_backward(self, precedence: Precedence, take times: List<Int>) -> List<Int> {
  var found = List.filled_by(times.size - @first, at => {
    LabeledMax { value: times[@first + at], label: @mix_of[@first + at] }
  })

  start = precedence.pairs.partition_point(pair => pair.1 <= @first)
  for (earlier, later) in reverse precedence.pairs[start..] {
    if earlier < @first { continue }
    receive(edit found[earlier - @first], found[later - @first], @mix_of[earlier])
  }

  for grave in @first..=@last { times[grave] = found[grave - @first].value }
  times
}

// A grave of the cluster passes on what it gets as its own.
inline fn receive(edit own: LabeledMax, passed: LabeledMax, label: Int) {
  if passed.value <= own.runner_up { return }
  if label == no_label {
    own.merge(passed)
  } else {
    own.value = max(own.value, passed.apart_from(label))
  }
}
