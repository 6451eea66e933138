// Finds an *offshoot*: a few graves at one end of a cluster that hang on the rest by a few finds.
// The strongest trend then runs from those graves to the rest, and folds the rest's own order.
import ./survey { Grave }
import ./thin_links

const most_tie = 10

// The graves from `first` up to `end` of a style order, which are the poorer side of one place.
// They have `finds` in shared styles, and `tie` of those can be paired with one on the other side.
pub data Side { first: Size, end: Size, tie: Int, finds: Int }

fn Side.size(self) -> Int { @end - @first }

fn Side.is_weaker_than(self, other: Side) -> Bool {
  (i128(@tie) * other.finds, @size(), @tie) < (i128(other.tie) * @finds, other.size(), other.tie)
}

// The offshoot of a cluster, whose graves are given in style order.
pub fn find(graves: [Grave]) -> Side? {
  claim if result is some(side) { side.first == 0 or side.end == graves.size }
  claim if result is some(side) { 0 < 5 * (side.end - side.first) <= graves.size }

  side = try weakest_side(graves)
  is_offshoot =
    side.tie <= most_tie and 5 * side.tie <= side.finds and 5 * side.size() <= graves.size
  if is_offshoot { side } else { none }
}

fn weakest_side(graves: [Grave]) -> Side? {
  claim if result is some(side) {
    side.first < side.end and (side.first == 0 or side.end == graves.size)
  }

  ties = thin_links.ties_across(graves)
  shared = shared_counts(graves)
  total = shared.sum()
  var weakest: Side? = none, finds_above = 0
  for place in 1..graves.size {
    finds_above += shared[place - 1]
    tie = ties[place - 1]
    above = Side { first: 0, end: place, tie, finds: finds_above }
    below = Side { first: place, end: graves.size, tie, finds: total - finds_above }
    poorer = if (above.finds, above.size()) <= (below.finds, below.size()) { above } else { below }
    if poorer.is_weaker_than(weakest else poorer) or weakest is none { weakest = poorer }
  }

  weakest
}

// How many finds each grave has in styles that another has too.
fn shared_counts(graves: [Grave]) -> List<Int> {
  var holders = Map<Size, Int>()
  for grave in graves {
    for find in grave.finds { holders.increment(find.style) }
  }

  graves.map(grave => {
    grave.finds.sum(find => if holders.get(find.style) == 1 { 0 } else { find.count })
  })
}
