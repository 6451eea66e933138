import random

// Grave 0 is earlier than 1, which is earlier than 3. Nothing is known of 2.
fn chain() -> Precedence { Precedence([[], [0], [], [1]]) }

test "times are carried along chains of relations" {
  expect chain().raised([7, 2, 1, 5]) == [7, 7, 1, 7]
  expect chain().lowered([7, 9, 8, 5]) == [5, 5, 8, 5]
}

test "times that fit the relations decide the order" {
  expect chain().sorted([2, 3, 1, 4], [0, 0, 9, 0]) == [2, 0, 1, 3]
}

test "a grave waits for those that are known to be earlier" {
  expect chain().sorted([9, 1, 5, 0], [0, 0, 0, 0]) == [2, 0, 1, 3]
}

test "delays break ties" {
  expect chain().sorted([1, 1, 1, 1], [9, 0, 0, 0]) == [2, 0, 1, 3]
  expect chain().sorted([1, 1, 1, 1], [0, 0, 9, 0]) == [0, 1, 3, 2]
}

// There are enough graves for the quick sort to pack them. Times may tie, or be out of its range.
test "the quick sort gives the plain one's order" (
  times: [Int; 40],
  delays: [u16; 40],
  pairs: List<(u8, u8)>,
) {
  precedence = Precedence(List.filled_by(40, grave => {
    pairs.filter(pair => pair.1 % 40 == grave and pair.0 < grave).map(pair => Size(pair.0))
  }))

  expect precedence.sorted_quickly(times, delays) == precedence.sorted(times, delays)
}

test "a grave's room ends at its relations, even through a grave that's unplaced" {
  rooms = Precedence([[], [0], [1], [], []]).rooms([3, 0, 4, 2])
  expect rooms.map(room => (room.first, room.last)) == [(0, 3), (0, 2), (0, 3), (2, 3)]
}

test "the graves around one are counted along chains, even through a grave that isn't" {
  expect chain().counts_around([0, 1, 2, 3]) == [(0, 2), (1, 1), (0, 0), (2, 0)]
  expect chain().counts_around([3, 0, 2]) == [(1, 0), (0, 1), (0, 0)]
}

test "and so they are among more graves than one pass can follow" (seed: u32) {
  var rng = random.new(seed), graves = List.filled_by(140, grave => Size(grave))
  precedence = Precedence(graves.map(grave => graves[..grave].filter(_ => rng.chance(0.02))))
  rng.shuffle(edit graves)
  graves.truncate(rng.between(60, 140))
  reached =
    graves.map(grave => precedence.raised(List.filled_by(140, other => Int(other == grave))))
  for at, (before, after) in precedence.counts_around(graves) {
    expect before + 1 == reached.sum(marks => marks[graves[at]])
    expect after + 1 == graves.sum(grave => reached[at][grave])
  }
}
