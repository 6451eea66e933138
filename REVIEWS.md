# Reviews

## 2027-01-08, of a4d3e94

One bug was found. It isn't in `--min-finds`.

### Bug: a relation between graves of the same mix can turn the sequence upside down

    grave,style,count        earlier,later
    A,w,20                   A,B
    B,w,20                   T2,T3
    B,x,20
    C,x,20
    C,y,20
    D,y,20
    D,z,20
    T1,z,20
    T2,z,20
    T3,z,20

**The right answer** is A, B, C, D and then the three Ts, earliest first, with T2 before T3. That keeps the
styles' order and both relations. The Ts have identical finds, so T2 < T3 says nothing of direction, and with
only A < B the program gives this direction at 100%. NOTES.md says that a relation between graves of one mix
doesn't turn their cluster, and that a cluster keeps its styles' order whenever the relations allow.

**The program** prints T2, T1, T3, D, C, **A, B**. That's upside down, with A and B out of their style order
and C before A at 100%. It's headed "Earliest first. Known relations favor this direction in 24% of
resamples", and does list "the styles could run the other way". `--phases 2` makes the latest graves phase 1a,
and calls all seven firm.

- `T3,T2` in place of `T2,T3` is upside down too.
- `T1,T3` gives "Direction unknown: no known relation says which end of the styles is earlier", though A < B does.
- `T1,T2` gives the right order, but at 56%, so its direction is listed as barely supported.

### For the owner to decide

Each of these was seen, and could mislead a user, but might be what's wanted. Below, a *chain* A01, A02, … has
5, 10 and 5 finds of three styles in each grave, and moves on by one style from each grave to the next.

Not in README.md or NOTES.md:
1. **Should relations that disagree with the styles be listed?** Take a chain of 12 with A01 < A02, A03 < A04,
   A05 < A06, A07 < A08, A09 < A10 and one slip, A12 < A01. The slip outweighs the other five, and the report
   runs A12, A11, A09, A10, A07, A08, …, A01, A02. It says that relations favor this direction in 100% of
   resamples. Every range is one position, and nothing is listed as barely supported.
2. **Should a line break in a cell be refused?** With a `note` column, a ditto mark (`"`) on two rows makes
   one quoted cell of all that's between them. The rows `A,x,1,robbed`, `B,x,2,"`, `C,x,3,"` and `D,x,1,` give
   "3 graves" and exit code 0, and C is nowhere in the report. That's standard CSV, but the loss is silent.
   Also, joining two files of `grave,style` rows makes a grave called "grave" of the second header.
3. **Should a grave's range reach graves of its mix that are in relations?** Add to a chain of 6 twenty graves
   with 1, 2 and 1 finds of A03's styles, and give A03 ten times its finds. With A01 < A06, A03's range is 3-23.
   Say too that the twenty are earlier than A06, and it's 10-23, though nothing orders it against any of them.

Gaps that README.md or NOTES.md names, some of which the owner has settled before:

4. **Two cemeteries with a thin tie fold each other.** Take chains of 12 and 8 and A01 < A12, and give B04 one
   find each of A06's and A07's first styles. The order is B08, B07, B06, B01, B02, B05, B03, B04, A05, A04, A06,
   A03, A02, A01, A07, …. A03 is before A02 at 95%, all of B is firm in phase 1a, and no line mentions the tie.
   Two odd graves with 400 finds each fold a chain of 12 too, and are themselves first at 100%.
5. **Nearly equal branches get no warning.** Three equal branches of two graves, each tied by one find, are
   listed as "another branch could as well have been set aside". One more find in one branch removes that line,
   though the order and figures of the rest are no better founded.
6. **A left-out grave's relations shuffle two groups together** (NOTES.md's first question). Unconnected chains
   of 8 and 6, whose last graves are each earlier than one left-out grave, are printed as A01, B01, A02, B02, ….
   The gaps are `open`, but the chart's band is lost, and each phase is marked by styles of both.
7. **The larger cluster's ranges can be too narrow,** as well as the smaller's. Take chains of 20 and 4, with
   A01 < A20, B01 < B04 and A01 < B01. A02's range is just 2 and B04's is 11-24, though all of B could lie
   between A01 and A02.
8. **A smaller cluster is bent where turning the larger would fit everything.** Chains of 8 and 6, with
   A07 < B02, B05 < A02 and B01 < B06, give "Direction unknown", with B as B01, B05, B03, B04, B02, B06.
9. **"Firm" ignores a doubt about direction or a thin link.** See the bug. Two chains of 6 that are joined end to
   end by one find are also all firm in two phases.
10. **The plain search can be far slower than README.md's 10 to 20 s.** 4,000 graves with 5 to 15 finds take
    0.5 s. Add pairs of graves that have a style of their own and are tied on by one find, and 10 pairs take
    19 s, 48 take 38 s, and 300 take 163 s. None of the pairs is set aside as an offshoot.

### What was tried, and held

- The 16 examples and the ticket's 8 cases.
- 8,000 random surveys with several clusters, circles, empty graves, huge counts, phases and `--min-finds`.
  None panicked, lost a grave, had a range that relations rule out, or had a wrong `known`. Shuffling rows,
  repeating relations and changing left-out graves' styles changed no sequence.
- About 2,700 small sequences, against a separate correspondence analysis and a search of every set of cuts.
- 2,000 surveys with an offshoot and random relations. The rest kept the order that they had with it empty.
- Files with a byte-order mark, CRLF, semicolons, stray quotes, repeated columns, control characters and Cyrillic
  names. Also a file that's empty, cut short, linked or piped, a report as input, a full disk, and the limits
  of the options.
- 20,000 graves in one chain of relations, 10,000 separate sequences, and 499,500 relations on 1,000 graves.
  Each took 6 s or less.

## 2027-01-08, of 83a6035

A second look at the same code, where the first review didn't go. No new bug was found.

### The bug above can also give a wrong order with no warning

    grave,style,count        earlier,later
    A,x,20                   A,B
    A,y,20                   A,C
    B,y,20
    B,z,20
    C,x,20
    C,y,20

**The right answer** is A, C, B, earliest first. A and C have identical finds, and that order keeps them
together and honors both relations.

**The program** prints A, B, C, with **B before C at 100%**, every range one position, and nothing listed as
barely supported. It says "Direction unknown". Swap the names B and C, and the order is right, at 46%.

### For the owner to decide

Each was seen. The numbers go on from those above, and a *chain* is as it was there.

Not in README.md or NOTES.md:

11. **Should graves that nothing dates be able to make another firm?** Take a chain of 20 with A01 < A20, and a
    grave X with 9 finds of a style of its own and A01 < X. With `--min-finds 3 --phases 2`, X's range is 3-20
    and its phase is `1b (a-b)`. Add five empty graves that are each earlier than X, and in no other relation.
    They're left out, but X becomes 11-21 and **firm in 1b**, though it could still follow A01 directly. Early
    and late aren't treated alike: reverse every relation, and X is 1-16 and not firm, where the mirror is 1-11.
12. **Should a direction that rests on one find be listed?** Add to a chain of 12 a grave P with one find of
    A06's first style, and give just A06 < P, as when a later pit takes up a sherd from the grave that it cuts.
    The report runs from A12 to A01, "Earliest first", at 94%, and doesn't doubt the direction. Of 3,940
    simulated surveys with one to three true relations, 30 were upside down at 75% or more.
13. **Should names that look the same be matched, or listed?** `KH-1`, the Cyrillic `КН-1`, and `KH-1` with an
    invisible U+200E are three graves. `red pot` with one space, two spaces or a no-break space is three styles.
    Nothing warns of it, and a team that types in two alphabets could split a grave or lose a link that way.

Gaps that README.md or NOTES.md names:

14. **One plain style in every grave makes a large survey about 30 to 45 times slower.** With 300 styles and 5
    to 15 finds in a grave, 4,000 graves take 0.9 s and 10,000 take 3.6 s. Give each grave three sherds of one
    more style, and they take 28 s and 163 s. Most real surveys may have such a style, and README.md's table of
    times doesn't allow for it.
15. **A relation with an offshoot gives no direction, even if the offshoot is the true end.** Add to a chain of
    12 two graves O1 and O2 with 30 finds each of a new style, give O2 two of A01's first style, and say
    A12 < O2. Styles and relation agree on A12, …, A01, O2, O1. The report has A01, …, A12, O1, O2, and says
    that no known relation gives the direction.
16. **Names choose the lead between clusters of one size.** Two chains of 6 with A01 < A06 and A01 < B03 are
    "Earliest first" at 100%. Swap the letters A and B in the relations, and it's "Direction unknown".

### What was tried, and held

- The short cut for large clusters, against a build without it, on 35 surveys of 96 to 1,100 graves: lines,
  grids, rings, forks, two regions, common styles and very uneven counts. Orders, directions and doubts were
  the same, and no figure was off by more than one. One, three and four cores gave the same reports.
- Rounding. Chains of 12 to 100 graves with up to 100,000 beads in a grave, or with a one-find tie between such
  rich halves, kept their exact order. At a million a few neighbors swapped, all at under 50%. Chains of 1,023,
  1,024, 1,025 and 3,000 graves with shuffled names were exact.
- 6,000 surveys of up to three clean chains with true relations, each under three sets of names. Where the
  direction was at 75% or more, no gap at 75% or more was the wrong way round.
- A chain among 5 to 100 empty graves with up to 600 true relations. Its ranges held the true position 88% to
  96% of the time. Where a relation runs against the styles, the ranges reach both ways.
- Commas in a semicolon file's names, line numbers after blank lines and cells of two lines, Unicode line
  breaks and Mongolian script in names, and signed counts. Bare CR line ends, Excel's `sep=;` line and half-quoted
  cells are refused, with a line number.
