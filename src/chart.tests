import ./samples

test "styles are sorted by where their finds lie, and counts line up" {
  graves = samples.sketch("A:zzzx B:xyz C:yyy", helping: 4).graves
  chart = Chart.of(graves, [0, 1, 2])
  expect chart.styles == [2, 0, 1] and chart.heading == " 1 2  3"
  for at, expected in ["12 4  .", " 4 4  4", " . . 12"] {
    var row = List<u8>()
    chart.add_row(graves[at], edit row)
    expect row.utf8() == expected
  }
}
