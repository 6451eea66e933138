test "runs of weak gaps, thin gaps and a weak direction are listed" {
  weighed: List<Gap> = [:open, :styles(60, 5), :known, :styles(99, 1), :styles(99, 5), :open]
  expect barely_supported(Sequence { entries: [], gaps: weighed, direction: :backed(74) }) == [
    ("1-7", "the styles could run the other way"),
    ("1-3", "neighbors could easily change places"),
    ("6-7", "neighbors could easily change places"),
    ("4-5", "no more than one find ties the graves above to those below"),
  ]
}

test "a long sequence's bars are scaled down" {
  expect range_bar(Entry { grave: 0, first: 200, last: 239 }, 215, 240)
    == "|                    -o--|"
}
