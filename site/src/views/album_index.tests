import test_tabs { BrowserTab, css, wait }
import ../helpers {
  balloon_gold, dip, dips_made, is_near, make_dips, open_from_album, open_game, route_of, stamps_of,
  store_scores, tally_of, title_of,
}
import ../rules/album

with test_tabs

fn shows_balloon(tab: BrowserTab) -> Bool {
  thumbnail = css(".pages li:first-child canvas")
  square = tab.bounding_box(thumbnail).width / 6.0
  is_near(tab.color_at(thumbnail, 1.3 * square, 1.72 * square), balloon_gold)
}

test "a finished envelope gets its stamps and its best stars, even in another tab" {
  (watcher, player) = (open_game(), open_game())
  watcher.click("Album")
  expect watcher.texts(css("#stars")) == ["0 of 72 stars"] and not shows_balloon(watcher)
  dip(player, "Bottom", 2)
  player.click("Reset")
  dip(player, "Bottom", 1)
  dip(player, "Bottom", 2)
  wait(200ms)
  expect watcher.texts(css(".pages li"))[..2] == ["1. First Flight ★★★", "2. Any Side Up Par 2"]
  expect watcher.texts(css("#stars")) == ["3 of 72 stars"] and shows_balloon(watcher)
  expect title_of(watcher) == "First Flight"
}

test "a win keeps the scores that are saved, even those that this tab hasn't heard of" {
  tab = open_game()
  tab.store(:local, "scores", `{"fewest_dips":[[7,4],[1,3]]}`, is_heard: false)
  dip(tab, "Bottom", 2)
  expect tab.stored(:local, "scores") == `{"fewest_dips":[[7,4],[1,1]]}`
}

test "choosing another envelope opens it, and choosing the open one keeps its dips" {
  tab = open_game()
  dip(tab, "Bottom", 1)
  tab.click("Album")
  tab.click(css(".pages [aria-current]"))
  expect dips_made(tab) == 1
  open_from_album(tab, 21)
  expect title_of(tab) == "Invisible Ink" and tally_of(tab) == ["0", "6", "0"]
}

test "the album's last title and par are in sight at 1280 by 800" {
  tab = open_game()
  tab.resize(1280, 800)
  tab.click("Album")
  (sheet, last) = (tab.bounding_box(css(".album")), tab.bounding_box(css("li:last-child small")))
  expect last.y + last.height <= sheet.y + sheet.height
}

test "from 1280 by 800 up, all of the album shows without scrolling, with stars or without" {
  set_time_limit(120s)
  finished = each(0, 24)
  tab = open_game()
  tab.set_frame_rate(1)
  store_scores(tab, finished)
  tab.click("Album")
  expect tab.count(css(".pages button")) == 24 and tab.count(css(".pages .stars")) == finished
  for (width, height) in [(1280, 800), (1280, 860), (1280, 1024), (1440, 900), (2560, 800)] {
    tab.resize(width, height)
    sheet = tab.bounding_box(css(".album"))
    expect 0.0 <= sheet.y and sheet.y + sheet.height <= F64(height)

    // There's room for the sheet's margin too, or it would still scroll.
    for box in tab.bounding_boxes(css(".album header, .album button")) {
      expect sheet.y + 24.0 <= box.y and box.y + box.height <= sheet.y + sheet.height - 24.0
    }

    expect not tab.overflows_horizontally(css(".album"))
  }
}

test "the whole album can be played through, for every star" {
  set_time_limit(600s)
  tab = open_game()
  tab.set_reduced_motion(true)

  // Painting takes most of this test's time, so it has few frames and a small window.
  tab.set_frame_rate(1)
  tab.resize(700, 400)
  for i, letter in album.letters {
    if i > 0 { tab.click("Next envelope") }
    for step in letter.puzzle.route.dips { dip(tab, step.edge.label, step.depth) }
  }

  tab.click("Album")
  expect tab.texts(css("#stars")) == ["72 of 72 stars"]
}

test "today's post goes by the date, and its link gives a friend the same envelope" {
  tab = open_game()
  tab.click("Album")
  tab.click("Today's post")
  expect tab.address() == "/?post=20270301"
  friend = open_game(address: tab.address())
  expect stamps_of(friend) == stamps_of(tab) and title_of(friend).starts_with("For ")
}

// post.tests pins these too, but it doesn't run the page's JavaScript or read a link.
test "a link that was shared still opens the same envelope and picture" {
  (seed, stamps, picture) = each(
    (
      "-5",
      "Engine at column 1, row 5, 2 wide and 1 tall, needs 1 of 1. "
        + "Crown at column 7, row 5, 1 wide and 1 tall, needs 2 of 2. "
        + "Butterfly at column 7, row 1, 1 wide and 1 tall, needs 3 of 3. "
        + "Zeppelin at column 2, row 4, 3 wide and 1 tall, needs 1 of 1. "
        + "Balloon at column 1, row 2, 1 wide and 2 tall, needs 2 of 2.",
      "Engine at column 1, row 3. Crown at column 1, row 5. Butterfly at column 2, row 1. "
        + "Zeppelin at column 2, row 2. Balloon at column 1, row 1.",
    ),
    (
      "9223372036854775807",
      "Tulip at column 1, row 1, 1 wide and 2 tall, needs 1 of 1. "
        + "Volcano at column 5, row 1, 2 wide and 1 tall, needs 2 of 2. "
        + "Engine at column 3, row 4, 2 wide and 1 tall, needs 3 of 3. "
        + "Pear at column 6, row 5, 1 wide and 1 tall, needs 1 of 1. "
        + "Anchor at column 1, row 5, 1 wide and 1 tall, needs 2 of 2.",
      "Tulip at column 6, row 2. Volcano at column 6, row 1. Engine at column 6, row 4. "
        + "Pear at column 7, row 3. Anchor at column 1, row 4.",
    ),
  )
  tab = open_game(address: "/?post={seed}")
  expect stamps_of(tab) == stamps and tab.name_of(css(".leaf canvas")) == picture
}

test "a lucky dip can be solved, and leads to another without touching the album" {
  tab = open_game(address: "/?post=3")
  first = stamps_of(tab)
  make_dips(tab, route_of(:post(3)))
  tab.press("escape")
  tab.click("Lucky dip")
  expect stamps_of(tab) != first and dips_made(tab) == 0
  tab.click("Album")
  expect tab.texts(css("#stars")) == ["0 of 72 stars"]
}
