import clock { FakeClock }
import test_tabs { BrowserTab, css, wait }
import ./helpers {
  album_total, best_of, dip, dips_made, make_dips, open_game, open_small, route_of, slip_stars,
  status_of, tally_of, win,
}
import ./rules/source { Source }

with test_tabs

const todays_button = ".album .row button:first-child"

fn todays_stars(tab: BrowserTab) -> Text { tab.texts(css("{todays_button} .stars")).join("") }

test "a win from the post is kept by its number, apart from the album" {
  tab = open_game(address: "/?post=5")
  expect best_of(tab) == ""
  win(tab, "left 1, right 2, bottom 4, right 6")
  tab.reload()
  expect best_of(tab) == "★★★" and tab.stored(:local, "post_scores") == `{"fewest_dips":[[5,4]]}`
  tab.click("Album")
  expect tab.texts(css(".pages li"))[4] == "5. Caught Underneath Par 2"
  expect tab.texts(css("#stars")) == ["0 of 72 stars"] and todays_stars(tab) == ""
  tab.click(css(".pages li:nth-child(5) button"))
  expect best_of(tab) == ""
  tab.back()
  expect best_of(tab) == "★★★"
}

// A minute before the end of 9 January 2027.
fn late_evening() -> FakeClock { FakeClock { ms: 1_799_539_140_000 } }

test "the button for today's post has its best stars, until the next day"
    with Clock = late_evening() {
  set_time_limit(120s)
  tab = open_game()
  tab.set_frame_rate(1)
  tab.click("Album")
  in_five = "left 2, top 2, right 3, right 1, right 2"
  for (dips, stars) in [
    ("left 1, {in_five}", "★★☆"),
    (in_five, "★★★"),
    ("left 1, {in_five}", "★★★"),
  ] {
    tab.click(css(todays_button))
    expect tab.address() == "/?post=20270109" and tally_of(tab)[1] == "5"
    tab.press("r")
    win(tab, dips)
    tab.click("Album")
    expect todays_stars(tab) == stars and best_of(tab) == stars
  }

  wait(62s)
  expect todays_stars(tab) == ""
  tab.reload()
  expect best_of(tab) == "★★★"
  tab.click("Album")
  expect todays_stars(tab) == ""
}

test "the leaf has a score from before, and shows a better one only once its dip has been shown" {
  tab = open_game(address: "/?envelope=1")
  tab.store(:local, "scores", `{"fewest_dips":[[1,4]]}`)
  dip(tab, "Bottom", 2)
  wait(1s)
  expect best_of(tab) == "★☆☆"
  wait(2s)
  expect best_of(tab) == "★★★"
  tab.click("Next envelope")
  expect best_of(tab) == ""
}

test "posts whose numbers are long and nearly the same keep their own scores" {
  tab = open_game(address: "/?post=9223372036854775807")
  make_dips(tab, route_of(:post(Int.max_value())))
  tab.reload()
  expect best_of(tab) == "★★★"
  tab.visit("/?post=9223372036854775806")
  expect best_of(tab) == ""
}

test "tabs that play by turns keep every envelope's dips and score" {
  set_time_limit(120s)
  tabs =
    ["post=3", "post=5", "envelope=3", "envelope=5"].map(link => open_game(address: "/?{link}"))
  routes = [Source.post(3), :post(5), :album(3), :album(5)].map(route_of)
  for i, tab in tabs {
    tab.set_frame_rate(1)
    make_dips(tab, routes[i][..1])
  }

  for i, tab in tabs {
    tab.reload()
    expect dips_made(tab) == 1 and best_of(tab) == ""
    make_dips(tab, routes[i][1..])
  }

  for tab in tabs {
    tab.reload()
    expect dips_made(tab) == 0 and best_of(tab) == "★★★"
  }
}

test "a win from the post keeps the scores that this tab hasn't heard of" {
  tab = open_game(address: "/?post=5")
  tab.store(:local, "post_scores", `{"fewest_dips":[[-7,6],[5,9]]}`, is_heard: false)
  make_dips(tab, route_of(:post(5)))
  expect tab.stored(:local, "post_scores") == `{"fewest_dips":[[-7,6],[5,4]]}`
  expect tab.stored(:local, "scores") is none
}

test "the leaf, the album and today's post show the most stars that one win earned"
    with Clock = late_evening() {
  tab = open_game(address: "/?envelope=11")
  tab.store(:local, "scores", `{"fewest_dips":[[11,9],[12,4],[13,5]]}`)
  tab.store(:local, "helped_scores", `{"fewest_dips":[[1,4],[11,4],[12,4],[13,4]]}`)
  tab.store(:local, "helped_post_scores", `{"fewest_dips":[[20270109,5]]}`)
  tab.click("Album")
  expect best_of(tab) == "★★☆" and todays_stars(tab) == "★★☆"
  expect tab.texts(css(".pages .stars")) == ["★☆☆", "★★☆", "★★★", "★★☆"]
  expect tab.texts(css("#stars")) == ["8 of 72 stars"]
}

test "damaged scores count as none, and are set aside when a win starts them again" {
  tab = open_small(address: "/?envelope=1")
  win(tab, "bottom 2")
  damaged = `{"fewest_dips":[[1,1],[11,4`
  tab.store(:local, "scores", damaged)
  tab.store(:local, "helped_scores", `{"fewest_dips":[[12,4]]}`)
  tab.visit("/")
  expect album_total(tab) == "2 of 72 stars" and tab.count(css("[role=alert]")) == 0
  expect status_of(tab)
    == "Pull a drop in from any edge, and let go to dip. Redo retraces your win in 1 dip."
  tab.click("Redo")
  expect slip_stars(tab) == "★★★" and best_of(tab) == ""
  tab.click("Undo")
  win(tab, "bottom 2")
  expect album_total(tab) == "5 of 72 stars"
  expect tab.stored(:local, "scores") == `{"fewest_dips":[[1,1]]}`
  expect tab.stored(:local, "scores.unread") == damaged
}
