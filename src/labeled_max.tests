type Small = Int where 0 <= it <= 3

fn merged(values: [(Small, Small)]) -> LabeledMax {
  var highest = LabeledMax {}
  for (value, label) in values { highest.merge(LabeledMax { value, label }) }
  highest
}

test "any label can be left out, however the values were merged" (
  some_values: List<(Small, Small)>,
  others: List<(Small, Small)>,
  left_out: Small,
) {
  var highest = merged(some_values)
  highest.merge(merged(others))
  kept = (some_values + others).filter(((_, label)) => label != left_out)
  expect highest.apart_from(left_out) == (kept.map(((value, _)) => value).max() else 0)
}
