// Finds an *offshoot*: a few graves at one end of a cluster that hang on the rest by a few finds.
// The strongest trend then runs from those graves to the rest, and folds the rest's own order.
import ./sharing { Sharing }
import ./survey { Grave }
import ./thin_links

const most_tie = 10

// The graves from `first` up to `end` of a style order, which are all those on one side of a place.
// They have `finds` in shared styles, and `tie` of those can be paired with one on the other side.
pub data Side { first: Size, end: Size, tie: Int, finds: Int }

fn Side.size(self) -> Int { @end - @first }

fn Side.is_weaker_than(self, other: Side) -> Bool {
  (i128(@tie) * other.finds, @size(), @tie) < (i128(other.tie) * @finds, other.size(), other.tie)
}

// The offshoot of a cluster, whose graves are given in style order.
pub fn find(graves: [Grave]) -> Side? {
  var weakest: Side? = none
  for (above, below) in sides_of(graves) {
    poorer = if (above.finds, above.size()) <= (below.finds, below.size()) { above } else { below }
    if weakest is some(so_far) and not poorer.is_weaker_than(so_far) { continue }
    weakest = poorer
  }

  side = try weakest
  is_offshoot =
    side.tie <= most_tie and 5 * side.tie <= side.finds and 5 * side.size() <= graves.size
  if is_offshoot { side } else { none }
}

// Whether these graves, which are left of a cluster, still have a side just like one that was
// `taken` from it. Nothing in the finds then says which of the two should have been.
pub fn has_rival(graves: [Grave], taken: [Side]) -> Bool {
  figures = Set.of(taken.map(side => (side.size(), side.tie, side.finds)))
  figures.size > 0 and sides_of(graves).any(((above, below)) => {
    [above, below].any(side => figures.has((side.size(), side.tie, side.finds)))
  })
}

// The sides above and below each place.
fn sides_of(graves: [Grave]) -> List<(Side, Side)> {
  ties = thin_links.ties_across(graves)
  shared = shared_counts(graves)
  var sides = List<(Side, Side)>(), above = 0, below = shared.sum()
  for place in 1..graves.size {
    above += shared[place - 1]
    below -= shared[place - 1]
    tie = ties[place - 1]
    sides.push(
      (
        Side { first: 0, end: place, tie, finds: above },
        Side { first: place, end: graves.size, tie, finds: below },
      )
    )
  }

  sides
}

// How many finds each grave has in shared styles.
fn shared_counts(graves: [Grave]) -> List<Int> {
  sharing = Sharing.among(graves)
  graves.map(grave => grave.finds.sum(find => if sharing.is_shared(find) { find.count } else { 0 }))
}
