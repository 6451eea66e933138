import ./samples

test "styles are sorted by where their finds lie, and counts line up" {
  expect Chart.of(samples.sketch("A:zzzx B:xyz C:yyy", helping: 4).graves)
    == Chart { styles: [2, 0, 1], heading: " 1 2  3", rows: ["12 4  .", " 4 4  4", " . . 12"] }
}
