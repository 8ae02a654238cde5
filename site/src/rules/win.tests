import ./album
import ./examples { attempt_after, dips_of, five_on_11, long_voyage, par_on_11, par_on_2 }

fn won(puzzle: Puzzle, dips: Str, is_helped: Bool = false) -> Win {
  attempt = attempt_after(puzzle, dips)
  if attempt.outcome() != :matched { panic("the dips don't win") }
  Win(attempt, is_helped)
}

// What's kept after these wins, in turn.
fn kept_after(wins: [Win]) -> Win? {
  var text: Text? = none
  for win in wins { text = text_to_keep(text, win) }
  read_win(wins[0].attempt.puzzle, text)
}

test "the text that's kept is the dips, and whether they were helped" {
  win = won(album.letters[1].puzzle, par_on_2, is_helped: true)
  text = `{"dips":[{"edge":"left","depth":1},{"edge":"bottom","depth":3}],"is_helped":true}`
  expect text_to_keep(none, win) == text and read_win(win.attempt.puzzle, text) == win
}

test "the shorter win is kept, whichever came first and whichever was helped" {
  short = won(long_voyage(), par_on_11, is_helped: each(false, true))
  long = won(long_voyage(), five_on_11, is_helped: each(false, true))
  expect kept_after([short, long]) == short and kept_after([long, short]) == short
}

test "among equals that are both helped or both unaided, the latest is kept" {
  is_helped = each(false, true)
  first = won(album.letters[1].puzzle, par_on_2, is_helped: is_helped)
  second = won(album.letters[1].puzzle, "bottom 3, left 1", is_helped: is_helped)
  expect kept_after([first, second]) == second and kept_after([second, first]) == first
}

test "among equals an unaided win is kept over a helped one, whichever came first" {
  unaided = won(album.letters[1].puzzle, par_on_2)
  helped = won(album.letters[1].puzzle, "bottom 3, left 1", is_helped: true)
  expect kept_after([unaided, helped]) == unaided and kept_after([helped, unaided]) == unaided
}

fn expect_to_count_as_none(text: Text) {
  expect read_win(long_voyage(), text) is none
  next = won(long_voyage(), five_on_11)
  expect read_win(long_voyage(), text_to_keep(text, next)) == next
}

test "damaged text counts as no win, and gives way to one of any length" {
  dips = json.encode(dips_of(par_on_11))
  expect_to_count_as_none(
    each(
      "",
      "null",
      `{}`,
      `{"dips":[],"is_helped":false}`,
      `{"dips":[{"edge":"top","depth":3},{"edge":"bott`,
      `{"dips":` + dips + `}`,
      `{"dips":` + dips + `,"is_helped":null}`,
    )
  )
}

test "so do dips that stop short, run the ink, aren't allowed, go on, or win another envelope" {
  dips = each(
    "top 3, bottom 3, left 3",
    "top 5, top 5",
    "top 3, left 0, bottom 3, left 3, top 1",
    "top 3, right 9223372036854775807",
    "{par_on_11}, left 3",
    par_on_2,
  )
  expect_to_count_as_none(json.encode(KeptWin { dips: dips_of(dips), is_helped: false }))
}
