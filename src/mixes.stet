// Finds the graves that styles can't tell apart. A grave's *mix* is the proportions of the styles
// that it shares with others, which is all that its place on the axis depends on.
//
// Resampling can't be left to show this. A few resamples may all agree by chance, and an extra
// object moves a poor grave further than a rich one, so even many can favor one order.
import ./survey { Count, Find, Grave }

// For each of `members`, the position of the first of them that has the same mix.
pub fn labels(graves: [Grave], members: [Size]) -> List<Size> {
  claim result.size == members.size and every member in members { member < graves.size }
  claim every i, a in members {
    every j, b in members {
      if graves[a].finds == graves[b].finds { result[i] == result[j] }
    }
  }

  var holders = Map<Size, Int>()
  for member in members {
    for find in graves[member].finds { holders.increment(find.style) }
  }

  var firsts = Map<List<Find>, Size>(), found = List<Size>()
  for at, member in members {
    invariant found.size == at
    invariant every i in 0..at {
      firsts.get(mix_of(graves[members[i]].finds, holders)) == found[i]
    }

    found.push(firsts.get_or_insert(mix_of(graves[member].finds, holders), at))
  }

  found
}

// The finds of shared styles, in lowest terms.
fn mix_of(finds: [Find], holders: Map<Size, Int>) -> List<Find> {
  var mix = finds.filter(find => holders.get(find.style) != 1), divisor = 0
  for find in mix { divisor = divisor.gcd(find.count) }
  for edit find in mix { find.count = Count(find.count / divisor) }
  mix
}
