import ./samples

test "a style is shared by two graves, and not by many finds in one" {
  graves = samples.sketch("A:aab B:bc C:c").graves
  expect graves[0].finds.map(find => Sharing.among(graves).is_shared(find)) == [false, true]
  expect graves[1].finds.map(find => Sharing.among(graves[..2]).is_shared(find)) == [true, false]
}
