import random
import ./groups
import ./samples { clear_with }
import ./survey { Survey }

// The names in the order that's proposed for each group, largest first.
fn orders(found: Survey) -> List<List<Text>> {
  groups.split(found.graves, found.relations).map(group => {
    propose(found.graves, group).order.map(member => found.graves[group.graves[member]].name)
  })
}

// The order of twelve clear graves and these others, with G01 written as 01.
fn outline(others: Str, relations: Str = "") -> Text {
  orders(clear_with(12, others, relations))[0].join(" ").replace("G", "")
}

const twelve = "01 02 03 04 05 06 07 08 09 10 11 12"
const early_pair = "X:x=40,s6=1 Y:x=40,s7=1"

test "two odd graves don't fold a clear sequence" { expect outline(early_pair) == "X Y {twelve}" }

// Two or three foreign graves have a style of their own, and one to three heirlooms between them.
test "a few heirlooms leave a clear order whole, with their graves at the nearer end" (seed: u32) {
  var rng = random.new(seed)
  size = rng.between(12, 20)
  foreign = ["X", "Y", "Z"].first_items(rng.between(2, 3))
  var others = foreign.map(name => "{name}:x={rng.between(200, 900)}"), styles = Set<Int>()
  for _ in 0..rng.between(1, 3) {
    style = rng.between(1, size + 4)
    others.push("{foreign[rng.below(foreign.size)]}:s{style}=1")
    styles.add(style)
  }

  found = clear_with(size, others.join(" "))
  shared = styles.map(style => "s{style}")
  lean = List.filled_by(size, at => {
    finds = found.graves[at].finds.filter(find => shared.has(found.styles[find.style]))
    finds.sum(find => find.count) * (2 * at - (size - 1))
  })

  order = orders(found)[0]
  rest = if lean.sum() < 0 { order[foreign.size..] } else { order[..size] }
  expect rest == found.graves[..size].map(grave => grave.name)
}
