# seriate

seriate proposes a sequence for graves from the styles of objects that they share, and shows which parts
of that sequence the evidence barely supports. Styles of harness and pottery come into fashion and fade,
so graves with similar contents may be close in age. You give it a survey's finds, and any known relations,
each of which says that one grave is earlier than another. It prints a sorted chart of the finds, with a
range of plausible positions for each grave.

## Running it

From the top of the project, build the program and run it on the demo, which is an invented survey:

    stet build -o tmp/seriate
    tmp/seriate demo/finds.csv demo/relations.csv

The report begins like this:

```
16 graves, 11 styles, 109 finds, 3 known relations

Sequence 1: 11 graves
Earliest first. Known relations favor this direction in 100% of resamples.

 #  grave  range                 next  1 2 3 4 5 6 7 8
 1  KH-07    1-2  |o-         |   94%  6 4 . . . . . .
 2  KH-02    1-2  |-o         |   98%  3 7 2 . . . . .
 3  KH-11    3-4  |  o-       |   63%  1 4 5 1 . . . .
 4  KH-04    3-4  |  -o       |   99%  . 3 4 1 . . . .
 5  KH-09      5  |    o      |   99%  . . 3 8 . . . .
 6  KH-01    6-7  |     o-    |  open  . . . 4 1 . . .
 7  KH-06    6-9  |     -o--  |  open  . . . . . . . .
 8  KH-12    7-9  |      -o-  |   93%  . . . . 6 3 . .
 9  KH-05   9-10  |        o- |   73%  . . . . 3 7 1 .
10  KH-10   8-11  |       --o-|   93%  . . . . . 1 . .
11  KH-03  10-11  |         -o|        . . . . . 2 6 1

Barely supported
  3-4   neighbors could easily change places
  6-8   neighbors could easily change places
  9-10  neighbors could easily change places
```

### The input files

Both files are UTF-8 CSV with a header, and their cells are separated by commas, semicolons or tabs. The
finds file has the columns `grave`, `style` and `count`. If it has only the first two, each row is one
object. List an empty grave with no style, as KH-06 is here.

    grave,style,count
    KH-01,red beaker,4
    KH-01,iron bit,1
    KH-06,,

The relations file is optional. It has the columns `earlier` and `later`, which name graves from the finds.

    earlier,later
    KH-02,KH-09

Two stray quote marks, such as ditto marks, make one cell of all the rows between them. So a cell in either
file is refused if it has a line break and at least as many separators as lie between the header's columns.

### Options and exit codes

    seriate FINDS [RELATIONS] [--resamples N] [--seed N] [--phases N] [--min-finds N]

- `--resamples` says how many times the finds are resampled, from 1 to 100000. The default is 500.
- `--seed` chooses the resamples. The default is 1.
- `--phases` divides each sequence into 2 to 26 [phases](#phases).
- `--min-finds` [leaves out](#leaving-out-poor-graves) the graves with fewer finds than a minimum of 1 to 1000.

The exit code is 0 if all went well, 2 for bad input or options, and 3 if output was lost. It's 1 if some
relations form a *circle*, which is a set that can't all be true, such as A before B and B before A. The
report then lists those relations, leaves their graves unplaced and orders the rest.

## Reading the report

This guide uses a few words in a sense of its own.
- A style is *shared* if at least two graves have it. A style that only one grave has is charted, but has no
  effect on the order.
- A grave's *mix* is the proportions of its shared styles. Styles can't tell graves of one mix apart.
- A *cluster* is a set of graves that shared styles link. Its styles give it an order if it has at least
  three graves and two mixes.
- A *sequence* has one cluster, or all the clusters and single graves that relations join. Graves that nothing
  links are in separate sequences. Those that can't be placed at all are listed last, each with the reason.
- An [*offshoot*](#offshoots) is a few graves that hang on the rest of their cluster by a few finds.

The numbered columns are the sorted finds chart, and a key to its styles follows. `range` gives the positions
that the grave takes in the middle 90% of the resamples, and the bar draws them. `next` says how often the
grave stays before the next one. There 50% is a toss-up, `known` means that relations order the two, and
`open` means that nothing does.

Some graves aren't placed by styles: those that share none, those in an offshoot, and those whose cluster has no
order. Such a grave's range reaches as far as its relations allow, given the printed order within each cluster
that styles do place.

Styles can't tell early from late. Unless a known relation does, the report says that the direction is
unknown. The direction that it states is that of the sequence's largest cluster with an order, which is
called the *lead*. A relation between graves of one mix only orders those two.

### Barely supported

Under this heading, each line gives a stretch of positions and a doubt about it. They come in this order.

| The line says | It's listed when |
|-|-|
| with under 100 resamples, the ranges and percentages may be chance | There were under 100, and relations don't order the whole sequence. |
| the styles could run the other way | Relations favor the direction in under 75% of the resamples. |
| only relations between close graves give the direction | The heading gives a percentage, but no distant graves are related (see below). |
| resamples often find a different main trend | Under 75% of a cluster's resamples find the proposed trend. |
| another branch could as well have been set aside | A cluster still has a branch that's just like one of its offshoots. |
| neighbors could easily change places | Each gap in the stretch is `open`, or is under 75%. |
| no more than one find ties the graves above to those below | At most one find can be paired by style across that place in a cluster. |
| phase 1a has few firm graves | Under a third of the phase's graves are firmly in it. |
| an offshoot, tied to the rest by only 2 finds | Those graves are an offshoot. |
| the styles would put G6 before G5 | A relation runs against the order of the recorded finds (see below). |

A later pit may hold a sherd from the grave that it cuts, and so seem the older of the two. That's why close
graves are poor evidence of direction. To judge this, the lead's printed graves are counted by themselves.
The line is left out only if relations, or a chain of them, order two that have different mixes and are at
least a quarter of their number apart.

A relation is listed as running against the styles if its graves are both printed, are in one cluster and have
different mixes. Neither of these two doubts about relations changes an order, a figure or a phase.

## Phases

`--phases N` cuts each sequence into N phases, which are named from the top even if the direction is unknown.

    tmp/seriate demo/finds.csv demo/relations.csv --phases 3

The table gains a column, and a list of the phases follows it:

```
 #  grave  phase     range                 next  1 2 3 4 5 6 7 8
 1  KH-07  1a          1-2  |o-         |   94%  6 4 . . . . . .
 2  KH-02  1a          1-2  |-o         |   98%  3 7 2 . . . . .
 3  KH-11  1a          3-4  |  o-       |   63%  1 4 5 1 . . . .
 4  KH-04  1a          3-4  |  -o       |   99%  . 3 4 1 . . . .
 5  KH-09  1a            5  |    o      |   99%  . . 3 8 . . . .
 6  KH-01  1b          6-7  |     o-    |  open  . . . 4 1 . . .
 7  KH-06  1b          6-9  |     -o--  |  open  . . . . . . . .
 8  KH-12  1b          7-9  |      -o-  |   93%  . . . . 6 3 . .
 9  KH-05  1b (b-c)   9-10  |        o- |   73%  . . . . 3 7 1 .
10  KH-10  1c (b-c)   8-11  |       --o-|   93%  . . . . . 1 . .
11  KH-03  1c        10-11  |         -o|        . . . . . 2 6 1

Phases
  1a  1-5    5 of 5 firm  marked by cord-marked pot, bronze bit, bone cheekpiece, red beaker
  1b  6-9    3 of 4 firm  marked by iron bit, wave-line jar
  1c  10-11  1 of 2 firm  no style marks it
```

A grave is *firm* if its whole range is in its phase. Otherwise the brackets give the first and last phase
that its range reaches. For this, a range also takes in any stretch that has the grave and is listed for
too few resamples, a different main trend or another branch.

- The finds that *count* are those of the sequence's graves outside offshoots, in styles that at least two
  such graves have.
- No cut falls in an `open` gap, and each phase has at least two graves with finds that count. If that
  doesn't allow N phases, there are as many as it does. A sequence that can't have two says so.
- The cuts make the phases differ most (src/cuts.stet). They have the highest sum, over phases and styles,
  of c²/(p×s), where c of the phase's p finds are in a style that has s in all. Among the sums within a
  billionth of the highest, the earliest first cut is taken, then the earliest second, and so on.
- A style *marks* a phase that has at least two thirds of its finds that count, in two graves or more. Up
  to five are named, with the most finds in the phase first, and then in chart order.

## Leaving out poor graves

`--min-finds N` leaves out each grave with under N finds, counting all its styles, shared or not.

    tmp/seriate demo/finds.csv demo/relations.csv --min-finds 4

Those graves are then listed among the unplaced:

```
Unplaced: 4 graves
  KH-06    no finds, under the minimum of 4
  KH-08    no finds, under the minimum of 4
  KH-10    only 1 find, under the minimum of 4
  Тамир-4  only 3 finds, under the minimum of 4
```

A left-out grave is in no sequence, chart or phase, and its finds play no part in linking, ordering,
resampling or dividing the others. The report's first line still counts all that was read. Leaving graves
out is no failure, even if none remain.

**Its known relations still count,** as they wouldn't if you deleted its rows. KH-09 is earlier than KH-06,
which is earlier than KH-05, so KH-09 stays before KH-05. They can also join two groups into one sequence,
and a circle through a left-out grave is still a contradiction.

A grave that stays may have no other to be placed with. It's then unplaced too, with a reason such as
`shares styles only with graves that are left out`, or `linked only to graves that are left out` if it has
relations to them.

## Offshoots

One heirloom can tie a few foreign graves to a sequence. The strongest trend then runs from those graves
to the rest, and would fold the sequence. So such graves are set aside (src/offshoots.stet).

At each place in a cluster's style order, the *tie* is how many finds can be paired by style across it.
The weakest place has the least tie as a share of the finds on its poorer side, counting shared styles
only. That side is an offshoot if
- the tie is at most 10 finds,
- the share is at most a fifth, and
- it has at most a fifth of the cluster's graves.

The rest are ordered and resampled without its finds, and searched again. The offshoot stays in the
sequence and the chart, with an order of its own. As far as relations allow, it's printed in one block,
at the end that's nearer to the rest's finds of its styles. That place says nothing of its age. Its
ranges reach as far as its relations allow, its gaps with other graves are `open` unless they're
`known`, and it's always listed as barely supported.

## Limits

### The order and its figures

The order follows the strongest trend in the finds. It's for you to judge whether that's age, or perhaps
rank or region.

A percentage says how steady an order is, and isn't the chance that it's true. With few finds, take
the figures loosely. Each row here is from 100 simulated surveys of 30 graves.

| Finds in a grave | Ranges that hold the true position | Gaps of 75% or more that are the right way round |
|-|-|-|
| 1 to 3 | 78% | 69% |
| 1 to 5 | 87% | 73% |
| 1 to 10 | 92% | 78% |
| 1 to 40 | 98% | 91% |

The ranges always take the printed direction as given, and they can be too narrow in these cases:
- Where relations join two clusters, ranges can be too narrow in the smaller, and in the larger too.
- They can be too narrow among graves of one mix that are in relations, though nothing orders those graves.
- A grave that styles don't place takes the printed order of graves of one mix as given. If it's later than
  one of ten such graves, its range may stop at that grave's printed place, though the ten are in no real order.

### The direction

- Clusters that relations join are fitted largest first, so a smaller one can't turn or move a larger one. Even
  if its styles and relations together say which way the larger runs, the direction is given as unknown, and the
  smaller is bent to fit.
- Between clusters of one size, the graves' names can choose the lead. So renaming graves can change whether a
  direction is given.
- A relation with an offshoot gives the rest no direction, even if the offshoot is the sequence's true end.
- A relation between graves of one mix still counts where it completes a chain between two graves of another
  cluster. It can then turn that cluster, and its own may follow.
- The doubt about close graves is a rule of thumb. Many true relations between close graves still get the line,
  and one wrong relation between distant graves removes it. With four graves or fewer, any two are far enough
  apart. It goes by printed positions, which the relations have already moved, and it's only about the lead.

### Relations that run against the styles

- The program can't know which relation is the slip. If a wrong one has turned the sequence, it's the right
  ones that are listed, and if there are no others, nothing is.
- A chain through other graves isn't listed as such, so one that runs through an empty or unplaced grave can
  bend the order with no line. Nor is a relation between two clusters, or between an offshoot and the rest.
- The line doesn't say how firm the styles' order is. Among poor graves, true relations get it too.

### Phases, offshoots and left-out graves

- **A steady change gets cut too, so a phase is no proof of a break in time.** The program makes as many
  phases as it's asked for, if it can, and doesn't say how sure a cut is.
- Most doubts don't make a grave less firm, so still read "Barely supported". A grave can be firm across a link
  of one find, or in a sequence that's upside down.
- Odd graves that are past an offshoot's limits can still fold a sequence, as a second cemetery with a thin tie
  can. So can ones that have more shared finds than all the rest, or that aren't at the weakest place.
- Offshoots are found once, from the recorded finds, so the percentages don't allow for a close call. Branches
  that are only nearly equal get no line about another branch.
- Among poor graves, some that do belong are now and then set aside as an offshoot. That happened in 2% to 4% of
  simulated surveys of 30 graves with at most ten finds each.
- Two groups that are each earlier than one left-out grave share a sequence, though nothing orders one against
  the other. Their graves may then be shuffled together, with `open` gaps between them.

### The files

- Names that only look alike, such as Latin KH-1 and Cyrillic КН-1, are different graves or styles, and nothing
  warns of it.
- A repeated header in a finds file of two columns is read as a grave called "grave".
- A real note that has a line break and a row's worth of separators is refused as if its quote marks were stray.
  Put it on one line, or take out some of its separators.
- A note of several lines with fewer separators is read. So quote marks can still swallow a row that has too
  few cells, or all the rows of a very short file if the first mark is in the header.

### Time and memory

These figures are for four cores and 500 resamples.

| Survey | Time | Memory |
|-|-|-|
| 1,000 graves, 100 styles | 0.1 s | 10 MB |
| 4,000 graves, 300 styles | 0.6 s | 29 MB |
| 10,000 graves, 300 styles | 2 s | 100 MB |
| A bare chain of 1,000 graves, where each style is in just two | 1 min | 50 MB |

Some surveys take much longer.
- One plain style in every grave, or ten thinly tied pairs of graves, can make 4,000 graves take 25 s in place
  of under one.
- If graves have only one to six finds, 4,000 of them take 10 to 20 s and 150 MB, and 10,000 take 3 minutes.
- Time grows with the square of the number of clusters that relations join into one sequence, and 800 take 4 s.
  If each has related graves of one mix, they take about 16 s.
- Each offshoot costs another ordering of the rest, so 48 of them on 4,000 graves take 7 s.
- Time and memory grow with the resamples, and 100000 on 4,000 graves take 2 minutes and 340 MB.
- Finding the ranges of graves that styles don't place grows with the square of a sequence's length. It takes
  under 0.1 s for 20,000 graves, and about 4 s for 200,000.
- Phases add 0.1 s on 4,000 graves with up to 15 styles each, 0.4 s with 100 each, and about a second with
  300 each. That grows with the square of the number of graves, and 10,000 with up to 15 take a second.

## What's proved, and what's only tested

**These rules are proved** for any survey (src/rules.stet).
- Every grave appears exactly once, in a sequence or among the unplaced.
- No sequence runs against a relation or a chain of them, even a chain through a left-out grave. Only the
  relations on a circle are excepted.
- A grave with fewer finds than the minimum is in no sequence, and is among the unplaced for that reason.
  No other grave is given that reason.
- Two graves share a sequence only if a chain of shared styles or relations links them. A left-out grave's
  styles are no link, and nor are the relations on a circle.
- Linked graves always share a sequence, apart from those that are left out or on a circle. Any other grave
  is only unplaced if it has none to be placed with.
- A gap is only `known` if relations put the one grave before the next. Neighbors with identical finds never
  get a percentage.
- A grave's range includes its own position, and its neighbor's if the gap between them is `open`.
- Each grave of a divided sequence is in exactly one phase, never an earlier one than a grave that
  relations put before it. No cut falls in an `open` gap.
- A grave is only firm if its whole range is in its phase.

These hold with offshoots too, so setting one aside never loses a grave, splits a sequence or breaks a
relation. Two things are also proved of the steps along the way. Each resample's order has every grave once
and honors the relations that it's given, and left-out graves lose their finds before anything is linked,
ordered or resampled.

**The proofs don't say that the order is right.** Any order that keeps the relations would meet them, even
one that's upside down or ignores the styles. They start from the survey as it was read, and end at the result
that the report is printed from. They don't rule out a crash, and they take the claims of Stet's libraries as
given.

**Two things are checked on every run.** If either check fails, the program stops with no report.
- A library finds the circles, and its answer is checked. It's proved that if the check passes, every relation
  on a circle is given as a contradiction, and no other is. The rules above rely on this check. That the
  library's answer passes it is only tested.
- A second check, which the rules above don't rely on, looks again for a lost or repeated grave and a
  broken relation.

**Everything else is only tested.**
- Reading the options and files is tested, and so is printing the report, including the list of what's barely
  supported. Reports on generated surveys are read back and compared with a plain model. Generated files with
  stray quote marks have to be refused, or read with every row.
- Generated surveys are compared with and without relations between graves of one mix, to check that those change
  neither their cluster's direction nor its percentage.
- A model that tries every pair of graves checks both doubts about relations, and that a grave that styles don't
  place has the whole range that its relations allow.
- It's only tested that the order follows the styles, and which end comes first. The SIMD products, the axis, the
  resampling, the fitting to relations, the tally and the chart are each compared with a plain version.
  test/regional.sh compares a report on 4,000 graves with that of a build without the short cuts below.
- Finding an offshoot is compared with a plain count. Generated surveys check that it leaves the others' order
  alone, stays in a block at an end, is listed, and has its ranges and gaps.
- Tests cover the rest of what keeps a weak order from looking firm: the percentages, how wide a range is, the
  direction, links of one find, an unsteady trend, and graves whose finds are in proportion but not identical.
  The proofs would also allow a report that doubts everything, so it's only tested that a clear order
  is shown as firm.
- Tests also cover the rest of what's said of phases: that a sequence is divided when it can be, which cuts are
  chosen, the wider ranges, the letters in brackets, the counts of firm graves and the styles that mark a phase.
  Generated reports are compared with a model that tries every set of cuts, and with the same report
  without phases. That also checks that phases change no order, range or percentage, and that neither the
  seed nor the number of resamples moves a cut. test/phases.sh finds 26 known periods in 4,000 graves.
- Changing a left-out grave's styles changes nothing that's printed of a sequence's order, figures or
  phases, and with no relations, leaving it out is like deleting its rows. Both are tested on
  generated surveys, and on 4,000 graves by test/min_finds.sh. Which reason a lone grave gets is compared
  with a plain model.
- test/cores.sh checks that the number of cores doesn't change a report. Generated surveys check that the seed
  and the order of a file's rows don't change the sequences.

To run the proofs and all the tests, use `stet prove --thorough` and `stet test --thorough --scripts`.

## How it works

The similarity matrix is that of correspondence analysis (src/similarity.stet). Repeated SIMD products
extract its main axis (src/axis.stet), which is then fitted to the known relations (src/timeline.stet).
Each resample gives every object a random weight, adds to each grave one object from a similar grave
(src/bootstrap.stet), and does it all again, with a matrix of its own. The resamples give the ranges
(src/ranges.stet), the direction's percentage (src/directions.stet) and many of the doubts (src/doubts.stet).
NOTES.md has the finer rules.

Large surveys take two short cuts.
- The recorded finds' matrix is stored without its zeros (src/sparse.stet). That gives exactly the
  dense matrix's order.
- A resample's matrix is built with the graves in their proposed order, which makes it a narrow band
  (src/band.stet), and its axis is sought from a close guess (src/guided.stet). That takes about
  four products with the band in place of thirty. Its entries are rounded, so the guess and the
  answer are also checked against the finds themselves, to the same tolerance as the plain search's.
  A few figures in ten thousand then differ from the plain search's, most by one step. The slower
  plain search still runs for a cluster of under 96 graves, a faint or unstable trend, or many graves
  with a single style.

src/main.counts guides the optimizer, and is worth a few percent on most surveys. After a large change, take it
again with `stet build --profile`, on surveys of several kinds, since a kind that's barely counted can get slower.
Set `STET_CORES=1` for that, as counting is far slower on several cores.
