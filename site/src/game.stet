// The game that's being played.
import locale
import router
import extra/undo { History }
import ./bookmarks
import ./collection
import ./playback
import ./rules/attempt { Attempt, Hint }
import ./rules/grid { Dip, Edge }
import ./rules/source { Source }
import ./sound
import ./stage/plunge { Plunge }

// This is fixed when the page opens, so that finishing an envelope doesn't whisk it away.
var default_source = collection.first_unfinished()
live wanted = read_address() else @default_source

live is_link_damaged =
  read_address() is none and ["post", "envelope"].any(name => router.query(name) is not none)

// Whether the status is still saying that the link led nowhere.
pub var has_link_notice = @is_link_damaged

pub var source = @wanted
pub var letter = @source.letter()
pub var attempt = bookmarks.reopen(@source, @letter.puzzle)
pub var history = history_of(@attempt)

// Whether the player has changed the attempt since it was opened, and if the browser kept that.
pub type Changes = untouched | kept | refused
pub var changes = Changes.untouched

// The dip that the player is thinking of. It's always one that the attempt allows.
pub var aim: Dip? = none

// The hint that the player has just asked for.
pub var hint: Hint? = none

// The attempt is always at the puzzle that's pictured, and Undo can always get back to its start.
tested claim @attempt.puzzle == @letter.puzzle
tested claim @history.can_undo() == (@attempt.dip_count() > 0)
tested claim if @aim is some(aimed) { @attempt.allows(aimed) }

// Reset and the hints count on undoing every dip, so the history mustn't forget its oldest.
fn history_of(attempt: Attempt) -> History<Attempt> {
  var steps = History<Attempt>.new(max_steps: Size.largest()), earlier = Attempt(attempt.puzzle)
  for made in attempt.trail.dips {
    steps.record(earlier)
    earlier.dip(made)
  }

  steps
}

// This is only for a real change, since another tab may have played the same envelope further.
fn note_change() {
  @changes = if bookmarks.keep(@source, @attempt) { :kept } else { :refused }
  @has_link_notice = false
}

fn read_address() -> Source? {
  if router.query("post")?.to_int() is some(seed) { return :post(seed) }
  Source.numbered(try router.query("envelope")?.to_int())
}

// Everyone gets the same envelope on the same date.
pub fn todays_post() -> Source {
  today = locale.local_date(Clock.now()) else return lucky_dip()
  :post(Int(today.year) * 10_000 + Int(today.month) * 100 + Int(today.day))
}

pub fn lucky_dip() -> Source { :post(Random.below(1_000_000)) }

pub fn go_to(next: Source) {
  match next {
    :album(number) => router.push("?envelope={number}")
    :post(seed) => router.push("?post={seed}")
  }
}

task follow_address {
  restart on @wanted

  if @wanted == @source { return }
  @source = @wanted
  @letter = @source.letter()
  @attempt = bookmarks.reopen(@source, @letter.puzzle)
  @history = history_of(@attempt)
  @changes = :untouched
  aim_at(none)
}

task follow_link {
  restart on @is_link_damaged

  @has_link_notice = @is_link_damaged
}

// Everything that the player does comes through here, and none of it waits for an animation.
pub fn aim_at(dip: Dip?) {
  playback.cut_short()
  @hint = none
  @aim = if dip is some(chosen) and @attempt.allows(chosen) { chosen } else { none }
  if @aim is not none { @has_link_notice = false }
}

// Each call goes one square deeper, until one at the far side cancels the aim.
pub fn aim_deeper(edge: Edge) {
  depth = if @aim is some(aimed) and aimed.edge == edge { aimed.depth + 1 } else { 1 }
  aim_at(Dip { edge, depth })
}

pub fn dip() {
  aimed = @aim else return
  plunge = Plunge(@attempt.envelope(), aimed)
  @history.record(@attempt)
  @attempt.dip(aimed)
  note_change()
  aim_at(none)
  playback.show(plunge)
  sound.accompany(plunge, @attempt.outcome(), not playback.prefers_stillness())
  if @attempt.outcome() == :matched { collection.record(@source, @attempt) }
}

pub fn ask_for_hint() {
  found = @attempt.hint()
  aim_at(if found is some(:dip(next)) { next } else { none })
  @hint = found
  @has_link_notice = false
}

pub fn undo() {
  if @history.undo(edit @attempt) { note_change() }
  aim_at(none)
}

pub fn redo() {
  if @history.redo(edit @attempt) { note_change() }
  aim_at(none)
}

// This undoes every dip, so Redo can bring them back.
pub fn start_over() {
  if @history.can_undo() {
    while @history.can_undo() { @history.undo(edit @attempt) }
    note_change()
  }

  aim_at(none)
}
