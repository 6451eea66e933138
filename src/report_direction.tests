// Checks what a report says of a sequence's direction, and of the relations that run against it.
import random
import ./findings { set_apart, style_orders }
import ./printed { Doubt, Printed, against_styles, close_graves, read_back, report_of }
import ./samples { Few, Sample, tangled_survey }

test "a report only says earliest first if relations say so" {
  (relations, heading) = each(("", "Direction unknown"), ("A<C", "Earliest first. Known"))
  expect report_of(samples.sketch("A:a B:ab C:b", relations)).lines()[3].starts_with(heading)
  expect report_of(samples.sketch("A:a B:a C:a")).lines()[3].starts_with("In no order")
  expect report_of(samples.sketch("A: B:", "A<B")).lines()[3]
    == "Earliest first, by known relations alone."
}

test "nor does it if all that they order is unplaced" {
  (finds, relations) = each(
    ("A:a B:a D:", "A<D D<D"),
    ("A: B: D:", "A<D B<D D<D"),
    ("A:a B:ab C:ab D:b", "A<D A<A D<D"),
  )

  expect report_of(samples.sketch(finds, relations)).contains("2 graves\nIn no order")
}

test "a heading says just what orders the graves below it" (
  sample: Sample,
  relation_count: Few,
  disputed: [samples.GraveNumber; 3],
) {
  finds = sample.finds.map(((grave, style, _)) => (grave, samples.StyleNumber(style % 4), u32(1)))
  relations =
    sample.relations.first_items(relation_count) + disputed[..].map(grave => (grave, grave))
  found = Sample { finds, relations }.survey()
  earlier = samples.known_order(found)
  graves = set_apart(found)
  linked = samples.closure(9, (a, b) => samples.share_style(graves[a], graves[b]))
  for Printed { heading, rows, .. } in read_back(report_of(found, count: 1)).sequences {
    pairs = rows.flat_map(a => rows.map(b => (a.grave, b.grave)))
    by_relations = pairs.any(((a, b)) => earlier[a][b])
    by_styles = pairs.any(((a, b)) => {
      linked[a][b]
        and linked[a].count(is_linked => is_linked) >= 3
        and not samples.have_same_mix(graves, graves[a], graves[b])
    })

    expect heading.starts_with("In no order") == not (by_relations or by_styles)
    if heading.contains("relations alone") {
      expect by_relations and not rows.any(row => row.next.ends_with("%"))
    } else if not heading.starts_with("In no order") {
      expect by_styles
    }
  }
}

test "graves that only an offshoot's finds tell apart are in no order" {
  found = samples.sketch("A:aaaaa B:ab C:b D:b E:b", helping: 1)
  expect report_of(found).lines()[3].starts_with("In no order")
}

test "an offshoot gives the direction if no other styles have an order" {
  same = List.filled_by(12, number => "A{number}:a=500").join(" ")
  found = samples.clear_with(0, "{same} X:a=1,x=200 Y:x=200,y=200 Z:y=200", each("X<Z", "Z<X"))
  expect report_of(found).lines()[3].ends_with("favor this direction in 100% of resamples.")
}

test "a direction is doubted just if no relations order two mixes a quarter of its cluster apart" (
  seed: u32,
) {
  found = tangled_survey(seed)
  earlier = samples.known_order(found)
  graves = set_apart(found.without_left_out_finds())
  for Printed { heading, rows, doubts } in read_back(report_of(found, count: 4)).sequences {
    var is_doubted = heading.contains("%")
    if is_doubted {
      lead = style_orders(found, rows[0].grave)[0]
      own = rows.map(row => row.grave).filter(grave => lead.has(grave))
      for i, a in own {
        for j, b in own {
          is_far = F64(j - i) >= F64(own.size) / 4.0
          if is_far and earlier[a][b] and not samples.have_same_mix(graves, graves[a], graves[b]) {
            is_doubted = false
          }
        }
      }
    }

    // It comes after the lines on too few resamples and on the other way round.
    place = doubts.count(
      doubt => doubt.text.contains("under 100") or doubt.text.ends_with("the other way")
    )
    expected = Doubt { first: 1, last: rows.size, text: close_graves }
    expect doubts.find(expected) == if is_doubted { place } else { none }
  }
}

test "the last lines are just the relations that a cluster's styles have the other way round" (
  seed: u32,
) {
  found = tangled_survey(seed)
  graves = set_apart(found.without_left_out_finds())
  for Printed { rows, doubts, .. } in read_back(report_of(found, count: 1)).sequences {
    var expected = List<Doubt>()
    orders = style_orders(found, rows[0].grave)
    for i, a in rows.map(row => row.grave) {
      for j, b in rows.map(row => row.grave) {
        is_opposed = samples.says_earlier(found.relations, a, b)
          and not samples.have_same_mix(graves, graves[a], graves[b])
          and orders.any(order => order.filter(grave => grave == a or grave == b) == [b, a])
        if is_opposed {
          expected.push(Doubt {
            first: i + 1,
            last: j + 1,
            text: "{against_styles} G{b} before G{a}",
          })
        }
      }
    }

    expect doubts.last_items(expected.size) == expected
    expect doubts.count(doubt => doubt.text.contains(against_styles)) == expected.size
  }
}

// This goes by the true order, and not by the one that the program finds.
test "a clear order is never bent by relations without a word" (seed: u32, relation_count: Few) {
  var rng = random.new(seed), found = samples.clear_with(12, "", helping: 40)
  for _ in 0..=relation_count {
    (earlier, later) = (rng.below(12), rng.below(12))
    samples.relate(edit found, earlier, later)
  }

  Printed { rows, doubts, .. } = read_back(report_of(found, count: 1)).sequences[0]
  ages = rows.map(row => row.grave)
  is_bent = not ages.is_sorted() and not ages.reversed().is_sorted()
  expect doubts.any(doubt => doubt.text.contains(against_styles)) == is_bent
}
