// Checks how a report lists an offshoot, and the ranges and gaps that it gives one.
import ./findings { offshoot_numbers }
import ./printed { Printed, read_back, report_of }
import ./samples

test "an offshoot is listed even if relations order all of it, or some of it is unplaced" {
  (relations, line) = each(
    ("G01<G12 G12<X X<Y", "  13-14  an offshoot"),
    ("X<X", "  1    an offshoot"),
    ("G01<G12 X<G02 G11<Y", "  1-13   an offshoot"),
  )

  found = samples.clear_with(12, "X:x=40,s6=1 Y:x=40,s7=1", relations, helping: 40)
  expect report_of(found, count: 100).contains("{line}, tied to the rest by only 2 finds\n")
}

test "a relation to an unplaced grave doesn't narrow an offshoot's range" {
  found = samples.clear_with(12, "X:x=40,s6=1 Y:x=40,s7=1", "G06<G06 G06<X G01<G12", helping: 40)
  expect report_of(found).contains("  X       1-13  ")
}

test "an offshoot is always listed, and only relations make its place look firm" (seed: u32) {
  found = samples.numbered(samples.with_odd_groups(seed))
  earlier = samples.known_order(found)
  offshoot_of = offshoot_numbers(found)
  Printed { rows, doubts, .. } = read_back(report_of(found, count: 1)).sequences[0]

  var spans = List<(Int, Int)>()
  for number in 1..=(offshoot_of.max() else 0) {
    is_own = rows.map(row => offshoot_of[row.grave] == number)
    first = is_own.find(true) else continue
    spans.push((first + 1, (is_own.find_last_where(own => own) else first) + 1))
    for at, row in rows {
      if at > 0 and is_own[at - 1] != is_own[at] {
        is_known = earlier[rows[at - 1].grave][row.grave]
        expect rows[at - 1].next == if is_known { "known" } else { "open" }
      }

      if not is_own[at] { continue }

      // A range goes at least as far as the nearest grave that relations keep it from passing.
      above = rows.find_last_where(other => earlier[other.grave][row.grave]) else -1
      below = rows.find_where(other => earlier[row.grave][other.grave]) else rows.size
      expect rows.count(other => earlier[other.grave][row.grave]) < row.first <= above + 2
      expect below <= row.last <= rows.count(other => not earlier[row.grave][other.grave])
    }
  }

  listed = doubts.filter(doubt => not doubt.is_about_relations()).last_items(spans.size)
  expect listed.map(doubt => (doubt.first, doubt.last)) == spans.sorted()
}
