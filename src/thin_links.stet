// Finds where a sequence hangs on one object, which may be an heirloom or have been misread.
// Resampling can't show that, since it never takes a find away.
import ./gaps { Gap }
import ./spans { Span }
import ./survey { Grave }

// The stretches of a cluster where no more than one find ties its earlier graves to its later ones.
// `positions` says, in rising order, where its graves are in `sequence`. Other graves may lie
// between them, but their finds are no help.
pub fn thin_spans(sequence: [Grave], weighed: [Gap], positions: [Size]) -> List<Span> {
  ties = ties_across(positions.map(position => sequence[position]))
  var spans = List<Span>()
  for at in 1..positions.size {
    (first, last) = (positions[at - 1], positions[at])
    if ties[at - 1] > 1 or gaps.are_all_known(weighed, Span { first, last }) { continue }
    if spans.last()?.last == first {
      spans[spans.size - 1].last = last
    } else {
      spans.push(Span { first, last })
    }
  }

  spans
}

// After each grave, how many finds so far can be paired with a later one of the same style.
pub fn ties_across(graves: [Grave]) -> List<Int> {
  var sides = Map<Size, (Int, Int)>(), ties = List<Int>(), total = 0
  for grave in graves {
    for find in grave.finds { sides.get_or_insert(find.style, (0, 0)).1 += find.count }
  }

  for grave in graves {
    for find in grave.finds {
      (before, after) = sides.get(find.style) else panic("every style was counted")
      sides[find.style] = (before + find.count, after - find.count)
      total += min(before + find.count, after - find.count) - min(before, after)
    }

    ties.push(total)
  }

  ties
}
