// What the page tests share.
import test_tabs { BrowserTab, TestColor, css, open_blank_tab, wait }
import ./art/engravings { color_of }
import ./rules/examples { dips_of }
import ./rules/grid { Dip }
import ./rules/source { Source }
import ./rules/stamp { Design }

// Every frame has to be drawn, so a low rate keeps the tests quick.
pub fn open_game(address: Str = "/") -> BrowserTab {
  tab = open_blank_tab()
  tab.set_frame_rate(10)
  tab.visit(address)
  wait(200ms)
  tab
}

// Painting takes most of a long game's time, so this has few frames and a small window.
pub fn open_small(address: Str = "/") -> BrowserTab {
  tab = open_game(address: address)
  tab.set_frame_rate(1)
  tab.resize(700, 400)
  tab
}

pub fn canvas() -> Text { css("#envelope") }

// The canvas's description of the stamps, without its first sentence.
pub fn stamps_of(tab: BrowserTab) -> Text { tab.name_of(canvas()).cut_text(". ").1 else "" }

// Where a point of an envelope that's `size` squares is on the canvas. The canvas is at least 1.7
// squares wider and 3.5 taller than the envelope, whose middle is 0.9 of a square above its own.
pub fn on_canvas(
  tab: BrowserTab,
  column: F64,
  row: F64,
  size: (F64, F64) = (6.0, 4.0),
) -> (F64, F64) {
  box = tab.bounding_box(canvas())
  square = min(box.width / (size.0 + 1.7), box.height / (size.1 + 3.5))
  (across, down) = (column - size.0 / 2.0, row - size.1 / 2.0 - 0.9)
  (box.width / 2.0 + across * square, box.height / 2.0 + down * square)
}

pub fn color_on_envelope(tab: BrowserTab, column: F64, row: F64) -> TestColor {
  wait(150ms)
  (x, y) = on_canvas(tab, column, row)
  tab.color_at(canvas(), x, y)
}

// The hatching on a stamp and the aging of the paper both shift a color a little.
pub fn is_near(color: TestColor, rgb: Int) -> Bool {
  gaps = [color.r - (rgb >> 16), color.g - ((rgb >> 8) & 255), color.b - (rgb & 255)]
  gaps.all(gap => gap.abs() <= 24)
}

pub fn rgb_of(design: Design) -> Int {
  color_of(design)[1..].parse_digits(16) else panic("not a color")
}

pub const bare_paper = 0xebd9b2
pub const balloon_gold = 0xc9900c

pub fn title_of(tab: BrowserTab) -> Text { tab.texts(css(".leaf h2")).join("") }

pub fn status_of(tab: BrowserTab) -> Text { tab.texts(css("#status")).join("") }

// A dip's result only comes once its showing is over, so this cuts that short.
pub fn result_of(tab: BrowserTab) -> Text {
  tab.press("escape")
  status_of(tab)
}

// The stars on the leaf, or "" if it has none.
pub fn best_of(tab: BrowserTab) -> Text { tab.texts(css(".leaf .stars")).join("") }

// The dips, the par and the address's wettings.
pub fn tally_of(tab: BrowserTab) -> List<Text> { tab.texts(css(".tally dd")) }

pub fn dips_made(tab: BrowserTab) -> Int { tally_of(tab)[0].to_int() else panic("not a number") }

// Presses keys such as "up up enter".
pub fn press_each(tab: BrowserTab, keys: Str) {
  for key in keys.words() { tab.press(key) }
}

pub fn aim(tab: BrowserTab, edge: Str, depth: Int) {
  for _ in 0..depth { tab.click(edge) }
}

pub fn dip(tab: BrowserTab, edge: Str, depth: Int) {
  aim(tab, edge, depth)
  tab.click("Dip {depth} deep")
}

pub fn make_dips(tab: BrowserTab, dips: [Dip]) {
  for next in dips { dip(tab, next.edge.label, next.depth) }
}

// Makes dips such as "left 2, top 3".
pub fn play(tab: BrowserTab, dips: Str) { make_dips(tab, dips_of(dips)) }

pub fn win(tab: BrowserTab, dips: Str) {
  play(tab, dips)
  expect result_of(tab).starts_with("That's the picture")
}

pub fn route_of(source: Source) -> List<Dip> { source.letter().puzzle.route.dips }

// Presses Hint, and gives its answer.
pub fn hint_of(tab: BrowserTab) -> Text {
  tab.click("Hint")
  wait(100ms)
  status_of(tab)
}

pub const warning = " Show me limits this win to two stars."

pub const opening_words = "Pull a drop in from any edge, and let go to dip."

pub fn offer(dips: Str) -> Text { "{opening_words} Redo retraces your win in {dips}." }

pub fn is_helped(tab: BrowserTab) -> Bool { tab.is_visible(css(".leaf p", text: "Helped")) }

pub fn show_me(tab: BrowserTab) -> Text {
  _ = hint_of(tab)
  tab.click("Show me")
  status_of(tab)
}

pub fn get_help(tab: BrowserTab) {
  expect show_me(tab).starts_with("Try this:")
  tab.press("escape")
}

pub fn slip_stars(tab: BrowserTab) -> Text { tab.texts(css(".postmark span")).join("") }

pub fn album_total(tab: BrowserTab) -> Text {
  tab.click("Album")
  total = tab.texts(css("#stars")).join("")
  tab.click("Close")
  total
}

// Saves a score of 8 dips on each of the album's first `count` envelopes.
pub fn store_scores(tab: BrowserTab, count: Int) {
  scores = List.filled_by(count, i => "[{i + 1},8]").join(",")
  tab.store(:local, "scores", "\{\"fewest_dips\":[{scores}]}")
}

pub fn open_from_album(tab: BrowserTab, number: Int) {
  tab.click("Album")
  tab.click(css(".pages li:nth-child({number}) button"))
}

pub fn point_at(tab: BrowserTab, column: F64, row: F64) {
  (x, y) = on_canvas(tab, column, row)
  tab.point_at(canvas(), x, y)
}

// Presses at one point of the envelope and moves to another, without letting go.
pub fn pull(tab: BrowserTab, from: (F64, F64), to: (F64, F64)) {
  point_at(tab, from.0, from.1)
  tab.pointer_down()
  point_at(tab, to.0, to.1)
}
