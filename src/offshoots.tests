import random
import ./samples { count_in, sketch }
import ./survey { Count, Find }

// The graves are taken in the order of their names.
fn offshoot_of(finds: Str) -> Side? { find(sketch(finds, helping: 1).graves) }

// A has `own` finds of a style that B has `tie` of. Styles a and b tie B to the three after it.
fn five_graves(own: Int, tie: Int) -> Text {
  rich = "ab".repeat(100)
  "A:{"x".repeat(own)} B:{"x".repeat(tie)}{rich} C:{rich} D:{rich} E:{rich}"
}

test "an offshoot has a tie of at most 10" {
  expect offshoot_of(five_graves(100, 10)) == Side { first: 0, end: 1, tie: 10, finds: 100 }
  expect offshoot_of(five_graves(100, 11)) is none
}

test "its tie is at most a fifth of its finds in shared styles" {
  expect offshoot_of(five_graves(10, 2)) == Side { first: 0, end: 1, tie: 2, finds: 10 }
  expect offshoot_of(five_graves(9, 2)) is none
  expect offshoot_of("{five_graves(9, 2)} A:zzzzzzzzzz") is none
}

test "it has at most a fifth of the graves" {
  expect offshoot_of("A:aa B:aa C:aa D:aax E:xxxxx") == Side { first: 4, end: 5, tie: 1, finds: 5 }
  expect offshoot_of("A:aa B:aa D:aax E:xxxxx") is none
}

test "it's the poorer side, and not the one with fewer graves" {
  expect offshoot_of("A:aa B:aa C:aa D:aax E:{"x".repeat(10)}") is none
  expect offshoot_of("A:aa B:aa C:aa D:aax E:{"x".repeat(9)}")?.first == 4
}

test "only the weakest place can have one" {
  expect offshoot_of("A:xxxxx B:xaaaaa C:aaaaab D:bbccccc E:ccccc") is none
}

test "between equal shares, the side with fewer graves is taken" {
  middle = List.filled_by(7, number => "M{number}:aaaaaaaa").join(" ")
  expect offshoot_of("A:xxx B:xxa {middle} M6:zz Z:{"z".repeat(12)}")
    == Side { first: 9, end: 10, tie: 2, finds: 12 }
}

// The rule for an offshoot that README.md gives, with every side of every place counted afresh.
fn plain_offshoots(graves: [Grave], style_count: Size) -> List<Side> {
  shared = List
    .filled_by(style_count, style => style)
    .filter(style => graves.count(grave => count_in([grave], style) > 0) > 1)
  var sides = List<Side>()
  for place in 1..graves.size {
    counts =
      shared.map(style => (count_in(graves[..place], style), count_in(graves[place..], style)))
    tie = counts.sum(count => min(count.0, count.1))
    (above, below) = (counts.sum(count => count.0), counts.sum(count => count.1))
    if above <= below { sides.push(Side { first: 0, end: place, tie, finds: above }) }
    if below <= above {
      sides.push(Side { first: place, end: graves.size, tie, finds: below })
    }
  }

  weakest = sides.filter(a => sides.all(b => i128(a.tie) * b.finds <= i128(b.tie) * a.finds))
  smallest = weakest.filter(a => weakest.all(b => a.end - a.first <= b.end - b.first))
  smallest.filter(side => {
    side.tie <= 10 and side.finds / 5 >= side.tie and graves.size / 5 >= side.end - side.first
  })
}

// Each grave shares a style with the next, and may have one of its own.
test "the search agrees with a plain count at every place" (seed: u32) {
  var rng = random.new(seed)
  counts = [1, 1, 2, 5, 10, 11, 50, 55, 1 << 56]
  for _ in 0..20 {
    size = rng.between(2, 16)
    graves = List.filled_by(size, grave => {
      styles = [grave, grave + 1, grave + 2, 20 + grave].first_items(rng.between(2, 4))
      finds = styles.map(style => Find { style, count: Count(counts[rng.below(counts.size)]) })
      Grave { name: "", finds }
    })

    expected = plain_offshoots(graves, 40)
    expect if find(graves) is some(side) { expected.has(side) } else { expected.is_empty() }
  }
}
