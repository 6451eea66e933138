# Notes

README.md explains the words that are used here, such as *cluster*, *mix* and *lead*.

## Rules that must always hold
1. Every grave appears exactly once, either in a sequence or among the unplaced.
2. A grave that we know to be earlier than another is never printed after it.
3. Every relation that contradicts others is reported, and no other relation is blamed.
4. Graves with no chain of shared styles or known relations between them are never in one sequence.
5. An order that the evidence doesn't give is never shown as firm.
6. The same survey and options always give the same report, on any number of cores.
7. An offshoot never changes the order of the other graves, except by relations that run through it.
8. An offshoot is always listed, and only relations can make its place look firm.
9. Setting an offshoot aside never loses a grave, splits a sequence or breaks a relation.
10. A grave is never shown as firm in a phase if its range leaves that phase.
11. Each grave of a divided sequence is in exactly one phase, never an earlier one than a grave that's
    known to precede it. No cut parts neighbors that nothing orders.
12. Asking for phases changes no order, range or percentage, and neither the seed nor the number of
    resamples moves a cut.
13. A grave with under `--min-finds` finds is never in a sequence, and is always listed among the unplaced.
14. Changing which styles a left-out grave has never changes a sequence's order or figures.
15. A relation between graves of one mix never turns their cluster, except by way of another cluster: it
    counts in a chain of relations between two of that one's graves.
16. A grave that styles don't place never has a narrower range than its relations allow, given the printed
    order within each cluster that styles do place. That includes the order of its graves of one mix.
17. If the header is sound and every row has all its cells, a stray quote mark never silently loses a row.

## Other rules

### Input
- Names match whatever their case, surrounding spaces or Unicode form. The first spelling is printed.
- Rows for the same grave and style add up. A count of 0 records the grave, and no find.
- A style with a blank count is refused. So is a finds file with extra columns but no `count`, and a relation
  that names a grave which isn't in the finds.
- A file is checked for stray quote marks, in its header too, before its names and counts are.
- The order of a file's rows changes no order or figure. `--seed` and `--resamples` change only the figures and
  what's judged from them, and never the proposed order.

### Circles and unplaced graves
- A grave that's said to be earlier than itself is a circle. The relations on a circle link nothing, and the
  program never guesses which is the mistake. Its graves' finds and other relations still link and order the rest.
- The other graves are ordered, and their sequences numbered, as if a left-out grave were there but empty. One
  that's on a circle is listed for its few finds, and the exit code is 1.
- A sequence has at least two graves. A grave that's linked to others, none of which can be placed, is "linked
  only to graves whose relations contradict each other" if they're all on circles. Otherwise it's "linked only to
  graves that are left out", with "or whose relations contradict each other" if some of them stay. A style that
  it shares with a left-out grave is no link here.

### Order and ranges
- A sequence is marked as being in no order if neither styles nor relations rank any two of its own graves,
  whatever is known of the unplaced ones that link them.
- A cluster keeps its styles' order, one way round or the other, whenever the relations and the clusters that were
  fitted before it allow that. Where they don't, a relation's graves meet halfway, and their ranges reach both ways.
- A grave or a cluster that only relations tie in goes in the middle of the room that they leave it.
  Each resample puts it somewhere in that room at random.
- Neighbors of one mix are `open`, however rich each is, unless relations order them. Graves of one mix that are
  in relations with other graves trade places at random in each resample.
- Whatever the resamples found, a range reaches across an `open` gap. As far as its grave's relations
  allow, it also reaches every grave of the same mix that's in no relation.

### Direction
- A cluster's direction and its percentage are judged without any relation between its graves of one mix, even
  one that runs through graves outside it. A chain of relations stops there. So the direction is unknown if
  relations only order graves of the lead that have one mix.
- An offshoot is only the lead if no other cluster's styles have an order.

### Doubts
- In judging whether only close graves give the direction, a chain of relations may run through any grave,
  even an unplaced one or two of one mix. Only the relations on a circle don't count.
- A different main trend, or another branch, is listed from end to end of its cluster. A link of one find is listed
  from the grave above it to the one below. None of the three depends on the percentages, and none is listed if
  relations order the whole stretch.
- A resample finds the proposed trend if that accounts for over half of its own axis, with each grave counted by
  its finds.
- Another branch is a side of the rest that has just an offshoot's number of graves, finds and tie.
- An offshoot's line spans those of its graves that are placed. If none are, they're listed just as unplaced.
- A relation that the styles have the other way round is listed in any cluster with a style order, even an
  offshoot, and even if relations order the whole sequence. Graves whose mixes differ but tie on the axis count as
  the recorded finds happened to rank them.

### Offshoots
- Between places with equal shares, the weakest is the one with fewer graves on its poorer side, and then the one
  with the smaller tie. No other side is tried, and an offshoot isn't itself searched for offshoots.
- A style counts as shared, and graves as having one mix, only within an offshoot or outside them all. So an
  offshoot, or the rest, may be several clusters. Parts of the rest that only an offshoot links are printed one
  after another, with `open` gaps between them.
- An offshoot's end is an end of the whole sequence. Other offshoots take up no positions in judging
  which is nearer, and unplaced graves do. Of two at one end, the one that was found first is outermost.
- Where relations keep an offshoot from its end, it stays in one block, as near to the end as it can.
  If the other graves' order leaves no room for a block, each of its graves goes as near as it can.
- A grave that only its relations to offshoots tie in is placed after they are, and outside their blocks
  if it can be. Any other grave stays where it would be if the offshoots' graves were empty.
- Each resample puts an offshoot somewhere at random, so the other graves' ranges widen by up to its size.

### Phases
- A grave between two phases, with no finds that count, goes in the later one unless `open` gaps hold it in the
  earlier.
- A grave that only lies between an offshoot's graves isn't in it, so its finds count.
- A listed stretch widens the phases of every grave that's printed in it, and of no other, even one whose
  range reaches into it.
- A phase's share of firm graves is of all its graves, even those in offshoots and those with no finds.
