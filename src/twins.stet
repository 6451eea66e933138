// *Twins* are graves of one mix, in a cluster that has other mixes too. A style order has them side
// by side in no real order, so nothing that orders them may say which way round the cluster runs.
//
// Other graves of one mix aren't twins. A cluster with a single mix has no direction to mistake,
// and graves that share no style, whose mixes are all empty, are in no cluster at all.
import ./labeled_max { LabeledMax, no_label }
import ./precedence { Precedence }

// Each of a group's graves has a label, which it shares with just its twins.
pub data Twins { labels: List<Size> }

// A group that has no twins until its clusters are added.
pub fn Twins.new(grave_count: Size) -> Twins {
  Twins { labels: List.filled_by(grave_count, grave => Size(grave)) }
}

// `mix_of` labels the mix of each of the cluster's `members`, with one of the members that has it.
pub fn Twins.add_cluster(edit self, members: [Size], mix_of: [Size]) {
  if mix_of.all(mix => mix == mix_of[0]) { return }
  for at, member in members { @labels[member] = mix_of[at] }
}

pub fn Twins.are_twins(self, a: Size, b: Size) -> Bool { @labels[a] == @labels[b] }

// For each grave, whether it's in a relation with one that isn't its twin.
pub fn Twins.related_to_others(self, precedence: Precedence) -> List<Bool> {
  var is_related = List.filled(@labels.size, false)
  for (earlier, later) in precedence.pairs {
    if not @are_twins(earlier, later) { (is_related[earlier], is_related[later]) = (true, true) }
  }

  is_related
}

// The twins of one cluster, where relations may order some of them. It follows the relations as if
// they didn't, so that the cluster's direction can be judged. Graves outside the cluster have
// `no_label`, and its own have numbers from `first` to `last`.
pub type RelatedTwins { pub readonly labels: List<Int>, first: Size, last: Size }

// It's none unless two of the `members` are twins and are both in relations.
pub fn Twins.related_in(self, members: [Size], precedence: Precedence) -> RelatedTwins? {
  related = members.filter(grave => precedence.is_related[grave])
  if Set.of(related.map(grave => @labels[grave])).size == related.size { return none }

  var labels = List.filled(@labels.size, no_label)
  for grave in members { labels[grave] = @labels[grave] }
  RelatedTwins { labels, first: try members.min(), last: try members.max() }
}

// Like `Precedence.raised`, but no time passes from one twin to another, whether directly or
// through graves outside the cluster. Times can't be negative, and just the cluster's are of use.
pub fn RelatedTwins.raised(self, precedence: Precedence, take times: List<Int>) -> List<Int> {
  var found =
    List.filled_by(@last + 1, grave => LabeledMax { value: times[grave], label: @labels[grave] })
  end = precedence.pairs.partition_point(pair => pair.1 <= @last)
  for (earlier, later) in precedence.pairs[..end] {
    receive(edit found[later], found[earlier], @labels[later])
  }

  for grave in @first..=@last { times[grave] = found[grave].value }
  times
}

// The same the other way, so each time is raised to those of the later graves.
pub fn RelatedTwins.raised_backward(
  self,
  precedence: Precedence,
  take times: List<Int>,
) -> List<Int> {
  var found = List.filled_by(times.size - @first, at => {
    LabeledMax { value: times[@first + at], label: @labels[@first + at] }
  })

  start = precedence.pairs.partition_point(pair => pair.1 <= @first)
  for (earlier, later) in reverse precedence.pairs[start..] {
    if earlier < @first { continue }
    receive(edit found[earlier - @first], found[later - @first], @labels[earlier])
  }

  for grave in @first..=@last { times[grave] = found[grave - @first].value }
  times
}

// A grave outside the cluster passes each time on with the label that it came with. One inside
// takes those that aren't from its twins, and passes them on as its own.
inline fn receive(edit own: LabeledMax, passed: LabeledMax, label: Int) {
  if passed.value <= own.runner_up { return }
  if label == no_label {
    own.merge(passed)
  } else {
    own.value = max(own.value, passed.apart_from(label))
  }
}
