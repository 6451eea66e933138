import random

fn expect_plain_tally(grave_count: Size, trial_count: Size, tail: Size, seed: Int) {
  var rng = random.new(seed), tally = Tally(grave_count, tail), trials = List<List<u32>>()
  for _ in 0..trial_count {
    var positions = List.filled_by(grave_count, position => u32(position))
    rng.shuffle(edit positions)
    tally.add(positions)
    trials.push(positions)
  }

  bounds = tally.bounds()
  expect bounds.size == grave_count and tally.trial_count == trial_count
  for grave, Span { first, last } in bounds {
    sorted = trials.map(trial => trial[grave]).sorted()
    expect first == sorted[tail] and last == sorted[trial_count - 1 - tail]
  }

  expect tally.kept
    == List.filled_by(grave_count - 1, at => Size(trials.count(trial => trial[at] < trial[at + 1])))
}

type Some = Int where 1 <= it <= 40

test "a tally gives what sorting would" (
  grave_count: Some,
  trial_count: Some,
  tail: u8,
  seed: u32,
) {
  expect_plain_tally(grave_count, trial_count, tail % trial_count, seed)
}

test "positions may need more than 16 bits" { expect_plain_tally(each(65_536, 65_537), 2, 0, 1) }

test "the middles are dropped again and again" { expect_plain_tally(40, 500, each(0, 3, 25), 1) }
