import ./examples { attempt_after, dips_of, long_voyage, par_on_11 }

fn after(dips: Str) -> Attempt { attempt_after(long_voyage(), dips) }

fn text_of(dips: Str) -> Text { json.encode(Bookmark { dips: dips_of(dips) }) }

test "the text that's kept is the dips, in order" {
  text = `{"dips":[{"edge":"top","depth":3},{"edge":"bottom","depth":3}]}`
  expect bookmark_of(after("top 3, bottom 3")) == text
  expect resume(long_voyage(), text) == after("top 3, bottom 3")
}

test "damaged text opens a fresh envelope" {
  text = each(
    "",
    "null",
    `{}`,
    `{"dips":[{"edge":"top","depth":3},{"edge":"bott`,
    `{"dips":[{"edge":"top","depth":3},{"edge":"middle","depth":1}]}`,
    `{"dips":[{"edge":"top","depth":3},{"edge":"left"}]}`,
    `{"dips":[{"edge":"top","depth":1.5}]}`,
  )
  expect resume(long_voyage(), text) == Attempt(long_voyage())
}

test "dips that win, or that go on with one that isn't allowed, open a fresh envelope" {
  dips = each(
    "top 3, top 6",
    "top 3, left 0",
    "top 3, left -9223372036854775808",
    "top 3, right 9223372036854775807",
    "top 5, top 5, left 1",
    par_on_11,
    "{par_on_11}, left 3",
  )
  expect resume(long_voyage(), text_of(dips)) == Attempt(long_voyage())
}

test "an envelope comes back with its ink run" {
  expect resume(long_voyage(), bookmark_of(after("top 5, top 5"))).outcome() == :ruined
}
