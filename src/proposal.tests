import random
import ./groups
import ./samples { clear_with }
import ./survey { Survey }

// The names in the order that's proposed for each group, largest first.
fn orders(found: Survey) -> List<List<Text>> {
  groups.split(found.graves, samples.uncontradicted(found)).map(group => {
    propose(found.graves, group).order.map(member => found.graves[group.graves[member]].name)
  })
}

// The order of twelve clear graves and these others, with G01 written as 01.
fn outline(others: Str, relations: Str = "", helping: Int = 40) -> Text {
  orders(clear_with(12, others, relations, helping))[0].join(" ").replace("G", "")
}

const twelve = "01 02 03 04 05 06 07 08 09 10 11 12"
const early_pair = "X:x=40,s6=1 Y:x=40,s7=1"

test "two odd graves don't fold a clear sequence" {
  expect outline(early_pair, helping: 1) == "X Y {twelve}"
}

// Two or three foreign graves have a style of their own, and one to three heirlooms between them.
// The rule only covers those that have fewer finds than the rest.
test "a few heirlooms leave a clear order whole, with their graves at the nearer end" (seed: u32) {
  var rng = random.new(seed)
  size = rng.between(12, 20)
  foreign = ["X", "Y", "Z"].first_items(rng.between(2, 3))
  var others = foreign.map(name => "{name}:x={rng.between(200, 900)}"), styles = Set<Int>()
  for _ in 0..rng.between(1, 3) {
    style = rng.between(1, size + 4)
    others.push("{foreign[rng.below(foreign.size)]}:s{style}=1")
    styles.add(style)
  }

  found = clear_with(size, others.join(" "), helping: rng.between(6, 40))
  shared = styles.map(style => "s{style}")
  lean = List.filled_by(size, at => {
    finds = found.graves[at].finds.filter(find => shared.has(found.styles[find.style]))
    finds.sum(find => find.count) * (2 * at - (size - 1))
  })

  order = orders(found)[0]
  rest = if lean.sum() < 0 { order[foreign.size..] } else { order[..size] }
  expect rest == found.graves[..size].map(grave => grave.name)
}

const late_pair = "X:x=40,s10=1 Y:x=40,s11=1"

test "an offshoot goes to the nearer end, or to the bottom if neither is" {
  expect outline(late_pair) == "{twelve} X Y"
  expect outline("X:x=40,s8=1 Y:x=40,s9=1") == "{twelve} X Y"
  expect outline("X:x=40,s8=1 Y:x=40") == "X Y {twelve}"
  expect outline(early_pair, "G12<G01") == "12 11 10 09 08 07 06 05 04 03 02 01 X Y"
}

test "it stays in one block, as near to its end as relations allow" {
  expect outline(early_pair, "G03<Y") == "01 02 03 X Y 04 05 06 07 08 09 10 11 12"
  expect outline(late_pair, "X<G10 Y<X") == "01 02 03 04 05 06 07 08 09 Y X 10 11 12"
}

test "where they allow no block, each of its graves goes as near as it can" {
  expect outline(late_pair, "Y<G03 G08<X") == "01 02 Y 03 04 05 06 07 08 09 10 11 12 X"
}

test "relations that run through it still order the others" {
  expect outline(early_pair, "G12<X X<G01") == "12 11 10 09 08 07 06 05 04 03 02 X Y 01"
}

test "a grave that only it ties in goes along with it, and doesn't part it" {
  expect outline("{late_pair} E:", "X<E") == "{twelve} X Y E"
  expect outline("{late_pair} E:", "G03<X X<E") == "{twelve} X Y E"
  expect outline("{early_pair} E:", "E<Y") == "E X Y {twelve}"
  expect outline("{late_pair} E:", "X<E E<Y") == "{twelve} X E Y"
}

test "a cluster that only it ties in isn't mixed in with the rest" {
  expect outline("{late_pair} P:p=9 Q:p=9,q=9 R:q=9", "X<P") == "{twelve} X Y P Q R"
}

test "it has an order of its own, which relations can turn" {
  three = "X:x=200,s6=1 Y:y=200 Z:x=200,y=200"
  expect outline(three) == "X Z Y {twelve}"
  expect outline(three, "Y<X") == "Y Z X {twelve}"
}

test "the rest are searched again, and one offshoot doesn't part another" {
  expect outline("{early_pair} V:v=400,s6=1 W:v=400") == "V W X Y {twelve}"
  expect outline("{late_pair} V:v=400,s11=1 W:v=400", "V<Y") == "{twelve} V W X Y"
}

test "one offshoot doesn't send another to the other end" {
  expect outline("{early_pair} V:v=400,s8=1 W:v=400") == "V W X Y {twelve}"
}

test "an offshoot of an offshoot follows it" {
  expect outline("X:x=40,s10=2 Y:x=40,v=1 V:v=400 W:v=400") == "{twelve} X Y V W"
}

// The twelve have 530 finds in shared styles.
test "odd graves with more finds than all the rest aren't an offshoot" {
  (own, offshoot_count) = each((264, 1), (265, 0))
  found = clear_with(12, "X:x={own},s6=1 Y:x={own},s7=1")
  expect propose(found.graves, groups.split(found.graves, [])[0]).offshoots.size == offshoot_count
}

// The order of the group that has G01, and the graves of each of its offshoots, by survey number.
fn main_order(found: Survey) -> (List<Size>, List<List<Size>>) {
  group = groups.split(found.graves, found.relations)[0]
  proposed = propose(found.graves, group)
  (
    proposed.order.map(member => group.graves[member]),
    proposed.offshoots.map(offshoot => offshoot.members.map(member => group.graves[member])),
  )
}

fn consistent_survey(seed: Int) -> Survey {
  found = samples.with_odd_groups(seed)
  Survey { ..found, relations: samples.uncontradicted(found) }
}

// The graves that have finds, or that relations tie to one that has, with no help from `aside`.
fn standing_without(found: Survey, aside: [Size]) -> List<Size> {
  others =
    List.filled_by(found.graves.size, grave => Size(grave)).filter(grave => not aside.has(grave))
  tied = samples.closure(found.graves.size, (a, b) => {
    is_related =
      samples.says_earlier(found.relations, a, b) or samples.says_earlier(found.relations, b, a)
    a == b or (is_related and others.has(a) and others.has(b))
  })

  others.filter(a => others.any(b => tied[a][b] and found.graves[b].finds.size > 0))
}

test "the other graves have the order that they would if the offshoots were empty" (seed: u32) {
  expect_order_as_if_emptied(consistent_survey(seed))
}

test "even beside a cluster that only an offshoot ties in" {
  expect_order_as_if_emptied(consistent_survey(68))
}

fn expect_order_as_if_emptied(found: Survey) {
  (order, aside) = main_order(found)
  var emptied = copy found
  for grave in aside.flat_map(graves => graves) { emptied.graves[grave].finds.clear() }

  standing = standing_without(found, aside.flat_map(graves => graves))
  expected = main_order(emptied).0.filter(grave => standing.has(grave))
  expect order.filter(grave => expected.has(grave)) == expected
}

test "an offshoot is only parted, or kept from an end, by relations" (seed: u32) {
  found = consistent_survey(seed)
  (order, aside) = main_order(found)
  earlier = samples.stated_order(found)
  standing = standing_without(found, aside.flat_map(graves => graves))
  for own in aside {
    // Relations between two offshoots can leave room for only one of them to be a block.
    others = aside.flat_map(graves => graves).filter(grave => not own.has(grave))
    if own.any(a => others.any(b => earlier[a][b] or earlier[b][a])) { continue }

    rest = order.filter(grave => standing.has(grave))
    first = rest.find_last_where(a => own.any(b => earlier[a][b])).map(at => at + 1) else 0
    last = rest.find_where(b => own.any(a => earlier[a][b])) else rest.size
    if first > last { continue }

    positions = own.map(grave => order.find(grave) else panic("no grave is lost")).sorted()
    slots = positions.map(at => order[..at].count(grave => rest.has(grave)))
    expect slots.all(slot => slot == first) or slots.all(slot => slot == last)
    for grave in order[positions[0]..positions[positions.size - 1]] {
      is_held = own.any(a => earlier[a][grave]) and own.any(b => earlier[grave][b])
      expect own.has(grave) or is_held
    }
  }
}
