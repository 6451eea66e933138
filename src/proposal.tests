import ./groups
import ./samples { clear_with }
import ./survey { Survey }

// The names in the order that's proposed for each group, largest first.
fn orders(found: Survey) -> List<List<Text>> {
  groups.split(found.graves, found.relations).map(group => {
    propose(found.graves, group).order.map(member => found.graves[group.graves[member]].name)
  })
}

// The order of twelve clear graves and these others, with G01 written as 01.
fn outline(others: Str, relations: Str = "") -> Text {
  orders(clear_with(12, others, relations))[0].join(" ").replace("G", "")
}

const twelve = "01 02 03 04 05 06 07 08 09 10 11 12"
const early_pair = "X:x=40,s6=1 Y:x=40,s7=1"

test "two odd graves don't fold a clear sequence" { expect outline(early_pair) == "X Y {twelve}" }
