// What the program decides on the way to a report, for tests that have to know more than it prints.
import ./groups
import ./proposal
import ./samples
import ./survey { Grave, Survey }

// For each of the survey's graves, its offshoot counting from 1, or 0 if it's in none.
pub fn offshoot_numbers(found: Survey) -> List<Int> {
  var numbers = List.filled(found.graves.size, 0), count = 0
  for group in groups.split(found.graves, samples.uncontradicted(found)) {
    for offshoot in proposal.propose(found.graves, group).offshoots {
      count += 1
      for member in offshoot.members { numbers[group.graves[member]] = count }
    }
  }

  numbers
}

// The graves as they're ordered, where an offshoot shares no style with any grave outside it.
pub fn set_apart(found: Survey) -> List<Grave> {
  var graves = copy found.graves
  for grave, number in offshoot_numbers(found) {
    for edit find in graves[grave].finds { find.style += number * found.styles.size }
  }

  graves
}

// The style orders of the clusters in a grave's sequence. The first gives the direction.
pub fn style_orders(found: Survey, grave: Int) -> List<List<Int>> {
  graves = found.without_left_out_finds().graves
  linked = groups.split(graves, samples.uncontradicted(found))
  group = linked.first_where(each => each.graves.has(grave)) else panic("every grave has a group")
  proposal.propose(graves, group).clusters
    .filter(cluster => cluster.has_trend)
    .map(cluster => cluster.chain.map(member => Int(group.graves[member])))
}
