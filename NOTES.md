# Notes

## Open questions
- **Should a small offshoot be set aside?** Take twelve graves in a clear order, and two more with a
  style of their own, tied on by two finds to graves a third of the way along. The strongest trend is
  then from those two to the rest, so the twelve are folded about that point, and some wrong neighbors
  read 92% to 100%. Today the report follows the strongest trend, as README.md says. The other way is to
  make a weakly tied group a cluster of its own, which needs a figure for how weak.

## Rules that must always hold
1. Every grave appears exactly once, either in a sequence or among the unplaced.
2. A grave that we know to be earlier than another is never printed after it.
3. Every relation that contradicts others is reported, and no other relation is blamed.
4. Graves with no chain of shared styles or known relations between them are never in one sequence.
5. An order that the evidence doesn't give is never shown as firm.
6. The same survey and options always give the same report, on any number of cores.

## Other rules
- Names match whatever their case, surrounding spaces or Unicode form. The first spelling is printed.
- Rows for the same grave and style add up. A count of 0 records the grave, and no find.
- A style with a blank count is refused, and so is a finds file with extra columns but no `count`.
- A relation that names a grave which isn't in the finds is refused, as a likely typing mistake.
- The graves on a circle of relations are left unplaced, the rest are ordered, and the exit code is 1.
  The program never guesses which relation is the mistake.
- A grave that's said to be earlier than itself is a contradiction.
- The relations on a circle link nothing. Its graves' finds and other relations still link and order
  the rest.
- A sequence has at least two graves.
- A range holds the middle 90% of the resamples. Two neighbors are barely supported if under 75% of the
  resamples keep their order, and so is a direction or a main trend that under 75% agree with. With
  under 100 resamples the whole sequence is listed, unless relations order all of it.
- A style that only one grave has is charted, but has no effect on the order.
- Styles don't order two graves by themselves, or graves that all have the same mix. They're printed
  as a sequence that's marked as being in no order.
- Neighbors with the same mix of shared styles are `open`, however rich each is, unless relations
  order them.
- Whatever the resamples found, a range reaches across an `open` gap. As far as its grave's relations
  allow, it also reaches every grave of the same mix that's in no relation.
- Graves of one mix that are in relations trade places at random in each resample, so that a relation
  between them doesn't turn their cluster.
- Where the styles run against a relation, its graves meet halfway, and their ranges reach both ways.
- Clusters are fitted to the relations one at a time, largest first. One keeps its styles' order, one
  way round or the other, whenever the relations and the clusters before it allow that.
- A grave or a cluster that only relations tie in goes in the middle of the room that they leave it.
  Each resample puts it somewhere in that room at random.
- A sequence's stated direction is that of its largest cluster that styles give an order to. It's
  unknown if relations only order graves of that cluster that have the same mix.
- A sequence is marked as being in no order if nothing ranks any two of its own graves, whatever is
  known of the unplaced ones that link them.
- A place where no more than one find is matched by style on the other side is listed as barely
  supported, even if every resample agrees.
- A cluster whose resamples often find a different main trend is listed as barely supported from end
  to end, whatever its percentages, unless relations order all of it. A resample finds the proposed
  trend if that accounts for over half of its own axis, with each grave counted by its finds.
- `--seed` and `--resamples` change the ranges and percentages, and never the proposed order. The order
  of a file's rows changes neither.
