# Notes

## Rules that must always hold
1. Every grave appears exactly once, either in a sequence or among the unplaced.
2. A grave that we know to be earlier than another is never printed after it.
3. Every relation that contradicts others is reported, and no other relation is blamed.
4. Graves with no chain of shared styles or known relations between them are never in one sequence.
5. An order that the evidence doesn't give is never shown as firm.
6. The same survey and options always give the same report, on any number of cores.
7. An offshoot never changes the order of the other graves, except by relations that run through it.
8. An offshoot is always listed, and only relations can make its place look firm.
9. Setting an offshoot aside never loses a grave, splits a sequence or breaks a relation.
10. A grave is never shown as firm in a phase if its range leaves that phase.
11. Each grave of a divided sequence is in exactly one phase, never an earlier one than a grave that's
    known to precede it. No cut parts neighbors that nothing orders.
12. Asking for phases changes no order, range or percentage, and neither the seed nor the number of
    resamples moves a cut.
13. A grave with under `--min-finds` finds is never in a sequence, and is always listed among the unplaced.
14. Changing which styles a left-out grave has never changes a sequence's order or figures.
15. A relation between graves of one mix never turns their cluster, except by way of another cluster: it
    counts in a chain of relations between two of that one's graves.
16. A grave that styles don't place never has a narrower range than its relations allow, given the printed
    order within each cluster that styles do place. That includes the order of its graves of one mix.
17. If the header is sound and every row has all its cells, a stray quote mark never silently loses a row.

## Other rules
- Names match whatever their case, surrounding spaces or Unicode form. The first spelling is printed.
- Rows for the same grave and style add up. A count of 0 records the grave, and no find.
- A style with a blank count is refused, and so is a finds file with extra columns but no `count`.
- The header's cells are checked for stray quote marks too, and a file is checked for them before its names
  and counts are.
- A relation that names a grave which isn't in the finds is refused, as a likely typing mistake.
- The graves on a circle of relations are left unplaced, the rest are ordered, and the exit code is 1.
  The program never guesses which relation is the mistake.
- A grave that's said to be earlier than itself is a contradiction.
- The relations on a circle link nothing. Its graves' finds and other relations still link and order
  the rest.
- A sequence has at least two graves.
- A range holds the middle 90% of the resamples. Two neighbors are barely supported if under 75% of the
  resamples keep their order, and so is a direction or a main trend that under 75% agree with. With
  under 100 resamples the whole sequence is listed, unless relations order all of it.
- A style that only one grave has is charted, but has no effect on the order.
- Styles don't order two graves by themselves, or graves that all have the same mix. They're printed
  as a sequence that's marked as being in no order.
- Neighbors with the same mix of shared styles are `open`, however rich each is, unless relations
  order them.
- Whatever the resamples found, a range reaches across an `open` gap. As far as its grave's relations
  allow, it also reaches every grave of the same mix that's in no relation.
- A relation between graves of one mix orders the two. Their cluster's direction and its percentage are
  just what they'd be without it, so a chain of relations stops there. It still counts in a chain between
  two graves of another cluster.
- Nor does it say which way a cluster runs if two graves of one mix are ordered through graves outside it.
- Graves of one mix that are in relations with other graves trade places at random in each resample.
- Where the styles run against a relation, its graves meet halfway, and their ranges reach both ways.
- Clusters are fitted to the relations one at a time, largest first. One keeps its styles' order, one
  way round or the other, whenever the relations and the clusters before it allow that.
- A grave or a cluster that only relations tie in goes in the middle of the room that they leave it.
  Each resample puts it somewhere in that room at random.
- A sequence's stated direction is that of its largest cluster that styles give an order to. It's
  unknown if relations only order graves of that cluster that have the same mix.
- In judging whether only close graves give the direction, a chain of relations may run through any grave,
  even an unplaced one or two of one mix. Only the relations on a circle don't count.
- A relation that the styles have the other way round is listed in any cluster with a style order, even an
  offshoot, and even if relations order the whole sequence. It needn't be a firm order: graves whose mixes
  differ but tie on the axis count as the recorded finds happened to rank them.
- A sequence is marked as being in no order if nothing ranks any two of its own graves, whatever is
  known of the unplaced ones that link them.
- A place where no more than one find is matched by style on the other side is listed as barely
  supported, even if every resample agrees.
- A cluster whose resamples often find a different main trend is listed as barely supported from end
  to end, whatever its percentages, unless relations order all of it. A resample finds the proposed
  trend if that accounts for over half of its own axis, with each grave counted by its finds.
- Between places with equal shares and equally many graves, the one with the smaller tie is the weakest.
  An offshoot isn't itself searched for offshoots.
- The offshoot rule looks no further than the weakest place's poorer side, even if another side would
  pass its limits.
- If the rest still has a side with just an offshoot's graves, finds and tie, it's listed from end to end
  as "another branch could as well have been set aside", unless relations order all of it. Branches that
  are only nearly equal get no such line.
- A style counts as shared, and graves as having one mix, only within an offshoot or outside them all.
- An offshoot, or the rest, may be several clusters. Parts of the rest that only an offshoot links are
  printed one after another, with `open` gaps between them.
- An offshoot's end is an end of the whole sequence. Other offshoots take up no positions in judging
  which is nearer, and unplaced graves do. Of two at one end, the one that was found first is outermost.
- Where relations keep an offshoot from its end, it stays in one block, as near to the end as it can.
  If the other graves' order leaves no room for a block, each of its graves goes as near as it can.
- A grave that only its relations to offshoots tie in is placed after they are, and outside their blocks
  if it can be. Any other grave stays where it would be if the offshoots' graves were empty.
- Styles don't place a grave that shares none, that's in an offshoot, or whose cluster has just two graves
  or one mix. Its range takes the printed order of each other cluster with a style order as given, unless
  that's an offshoot.
- Each resample puts an offshoot somewhere at random, so the other graves' ranges widen by up to its size.
- An offshoot only gives a sequence its direction if no other cluster's styles have an order.
- An offshoot's line spans those of its graves that are placed. If all are on a circle, they're listed
  just as unplaced.
- `--seed` and `--resamples` change the ranges and percentages, and never the proposed order. The order
  of a file's rows changes neither.
- Of all the sets of cuts whose sum is within a billionth of the highest, the earliest is taken. So a
  grave between two phases, with no finds that count, goes in the later one unless `open` gaps hold it
  in the earlier.
- A grave that only lies between an offshoot's graves isn't in it, so its finds count toward phases.
- A phase's styles are judged and ranked by the finds that count alone, whatever an offshoot in it has.
- A listed stretch widens the phases of every grave that's printed in it, and of no other, even one whose
  range reaches into it. The printed range stays as it is.
- A phase is listed as barely supported if under a third of its graves are firm, counting those in
  offshoots and those with no finds.
- A left-out grave's relations count and link. Two groups that are each earlier than one left-out grave share
  a sequence, though nothing orders one against the other.
- The other graves are ordered, and their sequences numbered, as if a left-out grave were there but empty.
- A left-out grave that's on a circle is listed for its few finds. The exit code is still 1.
- A grave that's linked to others, none of which can be placed, is "linked only to graves whose relations
  contradict each other" if they're all on circles. Otherwise it's "linked only to graves that are left
  out", with "or whose relations contradict each other" if some of them stay. A style that it shares with a
  left-out grave is no link here.
