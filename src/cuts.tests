import random
import ./plain_phases
import ./samples
import ./survey { Count, Find }

// The cuts of graves that are in the order of their names. An "o" in `marks` is an open gap.
fn cuts_of(finds: Str, marks: Str, wanted: PhaseCount) -> List<Size> {
  weighed = marks.chars.map(mark => if mark == 'o' { Gap.open } else { Gap.styles(50) })
  choose(samples.sketch(finds).graves, weighed, wanted)
}

test "a cut falls where the styles change, unless that gap is open" {
  expect cuts_of("A:a B:a C:ab D:b E:b F:b G:b", "------", 2) == [3]
  expect cuts_of("A:a B:a C:ab D:b E:b F:b G:b", "--o---", 2) == [2]
  expect cuts_of("A:a B:a C:ab D:b E:b F:b G:b", "-oooo-", 2) == []
}

test "there are only as many phases as can have two graves with finds" {
  expect cuts_of("A:a B:a C:b D:b E:c F:c", "-----", 26) == [2, 4]
  expect cuts_of("A:a B:a C:b D: E:b F:b", "-----", 26) == [2]
  expect cuts_of("A:a B:a C:a D:", "---", 2) == []
  expect cuts_of("A: B: C: D:", "---", 2) == []
}

test "equal sums go to the earliest cuts" {
  expect cuts_of("A:a B:a C:a D:a E:a F:a G:a H:a", "-------", 3) == [2, 4]
  expect cuts_of("A:a B:a C: D: E:b F:b", "-----", 2) == [2]
  expect cuts_of("A:a B:a C: D: E:b F:b", "-o---", 2) == [3]
}

fn grave_with(counts: [Int]) -> Grave {
  var grave = Grave { name: "" }
  for style, count in counts {
    if count > 0 { grave.finds.push(Find { style, count: Count(count) }) }
  }

  grave
}

// Each odd grave has one find in the style above it, and costs about 2 / `rich` in the phase below.
test "sums are equal to a billionth, and the cuts share that allowance" {
  (rich, expected) = each((1_900_000_000, [3, 6]), (2_100_000_000, [2, 6]), (4_100_000_000, [2, 5]))
  half = rich / 2
  graves = [
    [half, 0, 0],
    [half, 0, 0],
    [1, 0, 0],
    [0, half, 0],
    [0, half, 0],
    [0, 1, 0],
    [0, 0, half],
    [0, 0, half],
  ].map(counts => grave_with(counts))
  expect choose(graves, List.filled(7, Gap.known), 3) == expected.map(cut => Size(cut))
}

test "a long sequence can have every letter" {
  graves = List.filled_by(78, at => grave_with(List.filled(at / 3, 0) + [5]))
  expect choose(graves, List.filled(77, Gap.known), 26)
    == List.filled_by(25, at => Size(3 * at + 3))
}

type Amount = Int where 0 <= it <= 3
type Length = Int where 2 <= it <= 10
type Wanted = Int where 2 <= it <= 6

test "the cuts are the best of all that are allowed" (
  rows: [([Amount; 3], Gap); 10],
  length: Length,
  wanted: Wanted,
  is_huge: [Bool; 10],
) {
  drawn = List.filled_by(length, at => {
    grave_with(rows[at].0[..].map(amount => if is_huge[at] { amount * 10.pow(16) } else { amount }))
  })

  graves = plain_phases.with_shared_styles(drawn)
  weighed = rows[1..length].map(row => row.1)
  expect choose(graves, weighed, wanted)
    == plain_phases.best_cuts(graves, weighed.map(gap => gap is :open), wanted)
}

test "and so they are where the starts fill several sets of lanes" (seed: u32) {
  var rng = random.new(seed)
  graves = List.filled_by(2 * lane_count + rng.below(4), _ => {
    grave_with(List.filled_by(4, _ => rng.below(4)))
  })

  is_open = List.filled_by(graves.size - 1, _ => rng.chance(0.4))
  expect choose(graves, is_open.map(open => if open { Gap.open } else { Gap.known }), 3)
    == plain_phases.best_cuts(graves, is_open, 3)
}
