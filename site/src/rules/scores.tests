expect [4, 5, 6, 7].map(dips => Grade(dips, 4, false).star_row()) == ["★★★", "★★☆", "★★☆", "★☆☆"]
expect [4, 5, 6, 7].map(dips => Grade(dips, 4, true).stars) == [2, 2, 2, 1]

test "the best is what one win earned, and not one's dips with another's lack of help" {
  expect Best { unaided: 5, helped: 4 }.grade(4) == some(:fine)
  expect Best { unaided: 9, helped: 4 }.grade(4) == some(:fine)
  expect Best { unaided: 4, helped: 9 }.grade(4) == some(:superb)
  expect Best { unaided: none, helped: none }.grade(4) is none
}

test "only a better score replaces one" {
  var scores = Scores {}
  for (number, dips) in [(1, 5), (2, 9), (1, 3), (1, 4)] { scores.record(number, dips) }
  expect scores.fewest_dips.get(1) == 3 and scores.fewest_dips.get(2) == 9
}
