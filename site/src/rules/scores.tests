expect [4, 5, 6, 7].map(dips => Grade(dips, 4).star_row()) == ["★★★", "★★☆", "★★☆", "★☆☆"]

test "only a better score replaces one" {
  var scores = Scores {}
  for (number, dips) in [(1, 5), (2, 9), (1, 3), (1, 4)] { scores.record(number, dips) }
  expect scores.fewest_dips.get(1) == 3 and scores.fewest_dips.get(2) == 9
}
