import random
import ./groups
import ./input
import ./findings { style_orders }
import ./samples { clear_with, one_of, relate, sketch }
import ./survey { Survey }

// The sequence of the survey's largest group.
fn weigh(found: Survey, count: Int = 200) -> Sequence {
  group = groups.split(found.graves, found.relations)[0]
  sequence_of(found.graves, group, found.graves.map(_ => false), Resampling { count, seed: 1 })
}

fn ranges_of(found: Survey, count: Int = 200) -> List<(Size, Size)> {
  weigh(found, count).entries.map(entry => (entry.range.first, entry.range.last))
}

test "plenty of finds pin each grave down" {
  expect ranges_of(sketch("A:a B:ab C:bc D:c")) == [(0, 0), (1, 1), (2, 2), (3, 3)]
}

test "a crowd of identical graves doesn't cast doubt on the others" {
  crowd = List.filled_by(80, number => "A{number}:a").join(" ")
  sequence = weigh(sketch("{crowd} B:ab C:bc D:c", "B<D"))
  expect sequence.entries[80..].map(entry => (entry.range.first, entry.range.last))
    == [(80, 80), (81, 81), (82, 82)]
  expect sequence.direction == :backed(100)
}

type Crowd = Int where 1 <= it <= 60

// The graves of a period have plenty of its two styles, in just the same mix or nearly so.
test "clear periods are told apart, however many graves each has" (
  crowds: [Crowd?; 4],
  is_exact: Bool,
  seed: u32,
) {
  sizes = crowds[..].map(crowd => crowd else 1)
  var rng = random.new(seed), rows = "grave,style,count\n"
  for period, size in sizes {
    for number in 0..size {
      for style in period..=period + 1 {
        count = if is_exact { 5000 } else { rng.between(4990, 5010) }
        rows.add("{period}-{number},{style},{count}\n")
      }
    }
  }

  var found = input.read_finds(rows)
  found.relations = input.read_relations("earlier,later\n1-0,2-0\n", found.graves)
  sequence = weigh(found, count: 20)
  expect sequence.direction == :backed(100)

  // Graves are numbered by name, so a period's graves have the same numbers as its positions.
  period_of = found.graves.map(grave => grave.name.bytes[0])
  for entry in sequence.entries {
    expect period_of[entry.range.first] == period_of[entry.grave] == period_of[entry.range.last]
  }
}

test "graves with the same finds share a range, however few the resamples" {
  count = each(1, 2, 200)
  expect ranges_of(sketch("A:a B:ab C:ab D:b"), count) == [(0, 0), (1, 2), (1, 2), (3, 3)]
  expect ranges_of(sketch("A:a B:a C:a"), count) == [(0, 2), (0, 2), (0, 2)]
}

test "but not where a relation orders them" {
  expect ranges_of(sketch("A:a B:a C:a", "A<B B<C"), each(1, 200)) == [(0, 0), (1, 1), (2, 2)]
}

test "a relation to an empty grave doesn't pin a rich grave among its poor twins" {
  poor = List.filled_by(9, number => "A{number}:ab").join(" ")
  found = sketch("{poor} R:{"ab".repeat(40)} Z:", "R<Z", helping: 1)
  rich = weigh(found).entries.first_where(entry => found.graves[entry.grave].name == "R")
  expect rich?.range.first == 0
}

test "styles can't order two graves" {
  expect ranges_of(sketch("A:aab B:abb"), each(1, 2, 200)) == [(0, 1), (0, 1)]
}

test "a range reaches across an open gap" {
  expect ranges_of(sketch("A: B: C:", "A<B A<C"), each(1, 2, 200)) == [(0, 0), (1, 2), (1, 2)]
}

test "an empty grave ranges as far as its relations allow" {
  expect ranges_of(sketch("A:a B:ab C:bc D:c E:", "A<E E<D"))
    == [(0, 0), (1, 2), (1, 3), (2, 3), (4, 4)]
}

test "only the gap between twins is weak" {
  expect weigh(sketch("A:a B:ab C:ab D:b")).gaps.map(gap => gap.is_weak()) == [false, true, false]
}

// B and C differ by one find in a hundred.
const near_twins = "A:a B:{"ab".repeat(50)} C:{"ab".repeat(50)}b D:b"

test "each gap has its own percentage, which is weak between graves that all but tie" {
  found = sketch("{near_twins} A:{"a".repeat(50)} D:{"b".repeat(50)}", helping: 1)
  expect weigh(found).gaps is [:styles(100), :styles(kept), :styles(100)] and 35 <= kept <= 65
}

test "the gap between twins is open, however few the resamples" {
  found = sketch("A:a B:ab C:ab D:b", helping: 9)
  expect weigh(found, each(1, 2, 5, 200)).gaps[1] == :open
}

// A's one object is easily outweighed, so about four resamples in five put it after B.
const poor_twin =
  "A:a B:{"a".repeat(20)} C:{"abbbbbbbbbb".repeat(200)} D:{"bc".repeat(500)} E:{"c".repeat(500)}"

test "so is the gap between a poor grave and a rich one with the same mix" {
  expect weigh(sketch(poor_twin, helping: 1)).gaps[0] == :open
}

test "a relation settles the gap between twins, but not the direction" {
  sequence = weigh(sketch("A:a B:ab C:ab D:b", "B<C"))
  expect sequence.gaps[1] is :known
  expect sequence.direction == :unknown
  expect weigh(sketch(poor_twin, each("A<B", "B<A"), helping: 1)).direction == :unknown
}

test "nor does it settle the direction of a second cluster" {
  lead = "K:k L:kl M:lm N:mn O:no P:o"
  relations = "{each("A<B", "B<A")} K<P P<Z Z<A Z<B Z<C Z<D Z<E"
  sequence = weigh(sketch("{poor_twin} {lead} Z:", relations, helping: 1), count: 500)
  expect sequence.gaps[7..].count(gap => gap is :styles(_)) == 3
  expect sequence.gaps[7..].all(gap => if gap is :styles(kept) { 35 <= kept <= 65 } else { true })
}

// The other relations pay no heed to styles, so the direction is often a close call or unknown.
test "relations between graves of one mix change neither a direction nor its percentage" (
  seed: u32,
) {
  var rng = random.new(seed)
  drawn = samples.periods(edit rng, 1, 0, "D: E:")
  var found = copy drawn.survey
  period_of = List.filled_by(found.graves.size, g => drawn.periods.find_where(own => own.has(g)))
  for _ in 0..each(0, 2, 6) {
    (a, b) = (rng.below(period_of.size), rng.below(period_of.size))
    if period_of[a] != period_of[b] { relate(edit found, a, b) }
  }

  [order] = style_orders(found, drawn.periods[0][0]) else panic("the periods are one cluster")
  direction = weigh(found, count: 30).direction
  for own in drawn.periods {
    for _ in 0..rng.below(5) {
      (a, b) = (one_of(own, edit rng), one_of(own, edit rng))
      relate(edit found, a, b)
    }
  }

  sequence = weigh(found, count: 30)
  expect style_orders(found, order[0]) == [order]
  expect sequence.direction == direction or sequence.gaps.all(gap => gap is :known)
}

// One relation orders two neighboring periods. The rest are within a period: direct, through an
// empty grave, or through a grave of a larger cluster.
test "true relations never put clear periods out of order" (seed: u32, is_second: Bool) {
  var rng = random.new(seed)
  drawn = samples.periods(edit rng, 200, if is_second { 21 } else { 0 }, "A: B: C: D: E:")
  var found = copy drawn.survey
  first = rng.below(drawn.periods.size - 1)
  (early, late) =
    (one_of(drawn.periods[first], edit rng), one_of(drawn.periods[first + 1], edit rng))
  relate(edit found, early, late)
  if is_second {
    for grave in 5..25 { relate(edit found, grave, grave + 1) }
    relate(edit found, 5, early)
  }

  for period, own in drawn.periods {
    var order = copy own
    rng.shuffle(edit order)
    for at in 1..order.size {
      if at == 1 and rng.chance(0.7) {
        between = if is_second and rng.chance(0.5) { 8 + 3 * period } else { period }
        relate(edit found, order[0], between)
        relate(edit found, between, order[1])
      } else if rng.chance(0.7) {
        relate(edit found, order[at - 1], order[at])
      }
    }
  }

  sequence = weigh(found, count: 20)
  shown =
    sequence.entries.filter_map(entry => drawn.periods.find_where(own => own.has(entry.grave)))
  expect shown.is_sorted()
  expect sequence.direction is :backed(100) | :by_relations
}

test "a relation between graves that all but tie barely supports a direction" {
  found = sketch(near_twins, each("B<C", "C<B"), helping: 1)
  expect weigh(found).direction is :backed(percent) and 35 <= percent <= 65
}

test "neighbors that nothing orders have an open gap" {
  expect weigh(sketch("A: B: C:", "A<B A<C")).gaps == [:known, :open]
  expect weigh(sketch("A:aab B:abb")).gaps == [:open]
}

test "styles don't order neighbors from different clusters" {
  found = sketch("A:a B:ab C:b X:x Y:xy Z:y", "A<C A<X X<Z")
  sequence = weigh(found)
  is_first = sequence.entries.map(entry => entry.grave < 3)
  for at, gap in sequence.gaps {
    if is_first[at] != is_first[at + 1] { expect gap is :open | :known }
  }

  expect sequence.gaps.has(:open)
}

fn doubted(found: Survey, kind: doubts.Kind) -> List<Span> {
  weigh(found).doubts.filter(doubt => doubt.kind == kind).map(doubt => doubt.span)
}

// One object of C's is all that ties A, B and C to D and E.
const halves = "A:aaaa B:aaaabbbb C:bbbbx D:xxxxcccc E:cccc"

test "a link is thin if it hangs on one object, and not if it has two or a relation" {
  expect doubted(sketch(halves, helping: 1), :thin_link) == [Span { first: 2, last: 3 }]
  expect doubted(sketch("{halves} C:x", helping: 1), :thin_link) == []
  expect doubted(sketch(halves, "C<D", helping: 1), :thin_link) == []
  expect doubted(sketch("A:a B:ab C:bc D:c", helping: 1), :thin_link)
    == [Span { first: 0, last: 3 }]
}

test "graves in no order have no link to be thin" {
  expect doubted(sketch("A:a B:a C:a", helping: 1), :thin_link) == []
}

test "another cluster's finds don't hide a thin link" {
  found = sketch("{halves} Y:zzzz Z:zzzz", "Y<A E<Z", helping: 1)
  expect doubted(found, :thin_link) == [Span { first: 3, last: 4 }]
}

test "an empty grave between the halves doesn't hide a thin link" {
  expect doubted(sketch("{halves} Z:", "B<Z Z<E", helping: 1), :thin_link)
    == [Span { first: 2, last: 4 }]
}

test "only a cluster with no single trend is unsteady, unless relations order all of it" {
  star = "W:w X:x Y:y Z:wxy"
  expect doubted(sketch(star), :other_trend) == [Span { first: 0, last: 3 }]
  expect doubted(sketch(star, "W<X X<Z Z<Y"), :other_trend) == []
  expect doubted(sketch("A:a B:a C:a D:ab E:b"), :other_trend) == []
  expect doubted(sketch("A:ab B:ab C:ab"), :other_trend) == []
  expect doubted(sketch("A:a B:ab C:bc D:cd E:d {star}", "A<E E<W E<X E<Y E<Z"), :other_trend)
    == [Span { first: 5, last: 8 }]
}

test "only relations give a direction" {
  expect weigh(sketch("A:a B:ab C:b")).direction == :unknown
  expect weigh(sketch("A:a B:ab C:b D:", "C<D")).direction == :unknown
  expect weigh(sketch("A:a B:ab C:b", each("A<C", "C<A"))).direction == :backed(100)
  expect weigh(sketch("A:a B:ab C:b D:a", "C<D")).direction == :backed(100)
  expect weigh(sketch("A:a B:ab C:b", "A<C C<B")).direction == :by_relations
  expect weigh(sketch("A:a B:a C:a", "A<B")).direction == :by_relations
  expect weigh(sketch("A:a B:a C:a")).direction == :no_order
}

// The relations only change how the graves are numbered, which here puts the search's start at
// right angles to the axis.
test "a trend is found however the graves are numbered" {
  found = sketch("A:c B:a C:ac D:acc E:c", each("", "E<A C<A"), helping: 1)
  expect proposal.propose(found.graves, groups.split(found.graves, found.relations)[0]).has_lead()
}

// The twelve have one mix, so their printed order is chance, and it's all that would turn X, Y and
// Z.
test "an offshoot that leads gets no direction from relations to graves in no order" {
  same = List.filled_by(12, number => "A{number}:a=500").join(" ")
  found = clear_with(0, "{same} X:a=1,x=200 Y:x=200,y=200 Z:y=200", "X<A7 A2<Z")
  expect weigh(found).direction == :unknown
}

test "a larger cluster with no trend doesn't give the direction" {
  expect weigh(sketch("A:a B:ab C:b W:x X:x Y:x Z:x", "C<W")).direction == :unknown
  expect weigh(sketch("A:a B:ab C:b W:x X:x Y:x Z:x", "A<C C<W")).direction == :backed(100)
}

// The ranges of the graves that are beside twelve clear ones, in the order of their names.
fn other_ranges(others: Str, relations: Str = "") -> List<(Size, Size)> {
  sequence = weigh(clear_with(12, others, relations, helping: 40), count: each(1, 200))
  entries = sequence.entries.filter(entry => entry.grave >= 12).sorted_by(entry => entry.grave)
  entries.map(entry => (entry.range.first, entry.range.last))
}

const odd_pair = "X:x=40,s6=1 Y:x=40,s7=1"
const odd_chain = "X:x=200,s6=1 Y:x=200,y=200 Z:y=200"

test "an offshoot's graves range over the whole sequence, whatever its own order" {
  expect other_ranges(odd_pair) == [(0, 13), (0, 13)]
  expect other_ranges(odd_chain) == [(0, 14), (0, 14), (0, 14)]
}

test "or as far as their relations allow" {
  expect other_ranges(odd_pair, "G01<G12 G03<X X<G09") == [(3, 9), (0, 13)]
  expect other_ranges(odd_pair, "X<Y") == [(0, 12), (1, 13)]
  expect other_ranges("{odd_pair} Z:", "X<Z")[..2] == [(0, 13), (0, 14)]
}

test "an offshoot's gaps with other graves are open, and its own are a cluster's" {
  expect weigh(clear_with(12, odd_chain, "X<Z", helping: 40)).gaps[..4]
    == [:styles(100), :styles(100), :open, :styles(100)]
}

test "a style that's only shared with an offshoot doesn't tell twins apart" {
  twins = "A:s1=90,s2=90 B:s1=90,s2=90,z=1 X:z=200,x=200 Y:x=200"
  sequence = weigh(clear_with(12, twins, helping: 40))
  at = sequence.entries.find_where(entry => entry.grave < 2) else panic("both are placed")
  expect sequence.entries[at + 1].grave < 2 and sequence.gaps[at] == :open
}

// Thirty graves, numbered by age, whose objects are drawn from twelve styles that rise and fade.
fn simulated_survey(most_finds: Int, seed: Int) -> Survey {
  var rng = random.new(seed), rows = "grave,style\n"
  for age in 0..30 {
    fashion = List.filled_by(12, style => (-((F64(age + 2 - 3 * style) / 5.0).powi(2))).exp())
    for _ in 0..rng.between(1, most_finds) {
      rows.add("{age.zero_pad(2)},{rng.weighted(fashion) else panic("a style is in fashion")}\n")
    }
  }

  input.read_finds(rows)
}

test "about nine ranges in ten hold the grave's true position" {
  (most_finds, widest) = each((5, 8), (10, 7), (40, 5))
  var held = 0, total = 0, widths = 0
  for seed in 0..8 {
    entries = weigh(simulated_survey(most_finds, seed), count: 60).entries
    var truth = entries.map(entry => entry.grave).sorted()
    if entries[0].grave > entries[entries.size - 1].grave { truth.reverse() }
    held += entries.count(entry => truth[entry.range.first..entry.range.last + 1].has(entry.grave))
    widths += entries.sum(entry => entry.range.size())
    total += entries.size
  }

  expect 85 <= held * 100 / total <= 98
  expect widths <= widest * total
}
