// Finds the graves that styles can't tell apart. A grave's *mix* is the proportions of the styles
// that it shares with others, which is all that its place on the axis depends on.
//
// Resampling can't be left to show this. A few resamples may all agree by chance, and an extra
// object moves a poor grave further than a rich one, so even many can favor one order.
//
// Mixes are always kept as labels, in a list that's called `mix_of`. A whole group's say which gaps
// are open and how far ranges reach. A cluster's own are the same within it, but are known before
// the offshoots are. Two narrower ideas are made from those: *twins* (twins.stet), whose relations
// give no direction, and *traders* (trials.stet), which change places in each resample.
import ./sharing { Sharing }
import ./survey { Count, Find, Grave }

// For each of `members`, the position of the first of them that has the same mix. `offshoot_of` has
// an item for each. An offshoot shares neither a style nor a mix with the graves outside it.
pub fn labels(graves: [Grave], members: [Size], offshoot_of: [Size?]) -> List<Size> {
  require offshoot_of.size == members.size
  claim result.size == members.size and every member in members { member < graves.size }
  claim every i, a in members {
    every j, b in members {
      if graves[a].finds == graves[b].finds and offshoot_of[i] == offshoot_of[j] {
        result[i] == result[j]
      }
    }
  }

  var sharings = Map<Size?, Sharing>()
  for at, member in members {
    sharings.get_or_insert(offshoot_of[at], Sharing()).add(graves[member])
  }

  var firsts = Map<Mix, Size>(), found = List<Size>()
  for at, member in members {
    invariant found.size == at
    invariant every i in 0..at {
      firsts.get(mix_in(graves[members[i]].finds, offshoot_of[i], sharings)) == found[i]
    }

    found.push(firsts.get_or_insert(mix_in(graves[member].finds, offshoot_of[at], sharings), at))
  }

  found
}

// The labels of one cluster's `members`, which are positions in `numbers`, which are those of
// `graves`. Each label is the first of the members that has the mix.
pub fn in_cluster(graves: [Grave], numbers: [Size], members: [Size]) -> List<Size> {
  own = members.map(member => numbers[member])
  labels(graves, own, List.filled(own.size, none)).map(first => members[first])
}

// A grave's offshoot, and its finds of shared styles in lowest terms.
type Mix = (Size?, List<Find>)

fn mix_in(finds: [Find], offshoot: Size?, sharings: Map<Size?, Sharing>) -> Mix {
  sharing = sharings.get(offshoot) else panic("every grave was added to one")
  var mix = finds.filter(find => sharing.is_shared(find)), divisor = 0
  for find in mix { divisor = divisor.gcd(find.count) }
  for edit find in mix { find.count = Count(find.count / divisor) }
  (offshoot, mix)
}
