test "a range holds the middle 90%, and the proposed position" {
  var tally = Tally(100, tail_of(100))
  for trial in 0..100 {
    tally.add(List.filled_by(100, grave => u32((grave + 99 - trial) % 100)))
  }

  middle = tally.bounds()[0]
  expect middle.joined(Span { first: 50, last: 50 }) == Span { first: 5, last: 94 }
  expect middle.joined(Span { first: 2, last: 2 }) == Span { first: 2, last: 94 }

  var single = Tally(5, tail_of(1))
  single.add([0, 1, 2, 4, 3])
  expect single.bounds()[4].joined(Span { first: 4, last: 4 }) == Span { first: 3, last: 4 }
}

expect tail_of(Int.max_value()) == Int.max_value() / 20
