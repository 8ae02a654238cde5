// The game that's being played.
import storage
import ./advice
import ./bookmarks
import ./collection
import ./links
import ./marks
import ./playback
import ./rules/attempt { Attempt }
import ./rules/grid { Dip, Edge }
import ./rules/hint { hint_for }
import ./rules/timeline { Timeline }
import ./rules/win { Win }
import ./sound
import ./stage/plunge { Plunge }
import ./wins

pub var source = links.wanted
pub live letter = @source.letter()
pub var timeline = open()
pub live attempt = @timeline.attempt

// Whether the player has changed the attempt since it was opened, and if the browser kept that.
pub type Changes = untouched | kept | refused
pub var changes = Changes.untouched

// The dip that the player is thinking of. It's always one that the attempt allows.
pub var aim: Dip? = none

// Whether that's the dip that Show me chose.
pub var is_aim_shown = false

// Whether the envelope is marked as helped, which any tab can change.
var is_marked = false
live other_tabs = storage.watch(marks.key_prefix, on.outside_change: read_mark())

// Whether this game has been played under the mark. No other tab can take that back.
pub var has_had_help = false

pub live is_helped = @is_marked or @has_had_help
pub live would_mark = not @is_helped and not @source.is_lesson()

// The attempt is always at the puzzle that's pictured, and Undo can always get back to its start.
tested claim @attempt.puzzle == @letter.puzzle
tested claim @timeline.can_undo() == (@attempt.dip_count() > 0)
tested claim if @aim is some(aimed) { @attempt.allows(aimed) }

// An answer is always about the position on show.
tested claim if advice.answer is some(hint) { hint == hint_for(@attempt) }

// Redo leads to the whole of a waiting win, and a game that has begun a helped one is helped.
tested claim if @timeline.waiting_win is some(win) {
  fully_redone(copy @timeline) == win.attempt
    and (@attempt.dip_count() == 0 or @has_had_help or not win.is_helped)
}

fn fully_redone(take steps: Timeline) -> Attempt {
  while steps.can_redo() { steps.redo() }
  steps.attempt
}

// An envelope comes back as it was left. If that's with no dips made, its kept win waits.
fn open() -> Timeline {
  left = bookmarks.reopen(@source, @letter.puzzle)
  waiting = if left.dip_count() == 0 { wins.shortest(@source, @letter.puzzle) } else { none }
  if waiting is some(win) { Timeline.retracing(win) } else { Timeline(left) }
}

// This also runs as the page starts, when the envelope that's wanted is already open.
task follow_address {
  restart on links.wanted

  if links.wanted != @source {
    @source = links.wanted
    @timeline = open()
  }

  @changes = :untouched
  take_up_mark()
  cancel()
}

// This is only for a real change, since another tab may have played the same envelope further.
fn note_change() {
  read_mark()
  @has_had_help = @is_helped
  if @has_had_help {
    set_mark(if @timeline.attempt.outcome() == :matched { :left_won } else { :helped })
  }

  @changes = if bookmarks.keep(@source, @timeline.attempt) { :kept } else { :refused }
  move_on()
}

fn read_mark() { @is_marked = marks.mark_of(@source) != :unmarked }

fn set_mark(mark: marks.Mark) {
  marks.keep(@source, mark)
  read_mark()
}

// This is for an envelope that has just been opened.
fn take_up_mark() {
  is_fresh = @attempt.dip_count() == 0
  if is_fresh and marks.mark_of(@source) == :left_won { set_mark(:unmarked) } else { read_mark() }
  @has_had_help = @is_marked and not is_fresh
}

// If another tab ends the mark, a dip that was shown under it mustn't be left to make for free.
task drop_shown_aim {
  run while @is_aim_shown and @would_mark

  cancel()
}

// Ends the showing, the hint and the aim. Every press does this, so none waits for an animation.
pub fn cancel() {
  playback.cut_short()
  advice.dismiss()
  @aim = none
  @is_aim_shown = false
}

// The player has aimed, asked for a hint or changed the attempt. Only that ends a link's notice.
fn move_on() {
  cancel()
  links.dismiss_notice()
}

pub fn aim_at(dip: Dip?) {
  if dip is some(chosen) and @attempt.allows(chosen) {
    move_on()
    @aim = chosen
  } else {
    cancel()
  }
}

// Each call goes one square deeper, until one at the far side cancels the aim.
pub fn aim_deeper(edge: Edge) {
  depth = if @aim is some(aimed) and aimed.edge == edge { aimed.depth + 1 } else { 1 }
  aim_at(Dip { edge, depth })
}

pub fn dip() {
  aimed = @aim else return
  plunge = Plunge(@attempt.envelope(), aimed)
  @timeline.dip(aimed)
  note_change()
  playback.show(plunge)
  sound.accompany(plunge, @timeline.attempt.outcome(), not playback.prefers_stillness())
  if @timeline.attempt.outcome() == :matched {
    win = Win(@timeline.attempt, @has_had_help)

    // If storage is nearly full, the score gets the room.
    collection.record(@source, @timeline.attempt, @has_had_help)
    wins.keep(@source, win)
  }
}

// The first press asks where the player stands, and the next acts on the answer.
pub fn press_hint() {
  if advice.is_thinking { return }
  hint = advice.answer else return ask_for_hint()
  if hint.finish is some(finish) { show(finish.first) } else { take_back(hint.undos) }
}

fn ask_for_hint() {
  move_on()
  read_mark()
  if @attempt.outcome() != :matched { advice.ask(@attempt) }
}

fn show(dip: Dip) {
  if not @source.is_lesson() { set_mark(:helped) }
  aim_at(dip)
  @is_aim_shown = true
}

pub fn undo() { take_back(1) }

pub fn start_over() { take_back(@attempt.dip_count()) }

fn take_back(count: Int) {
  if not @timeline.can_undo() { return cancel() }
  @timeline.undo(count)
  note_change()
}

pub fn redo() {
  if not @timeline.can_redo() { return cancel() }
  @timeline.redo()

  // A helped win's dips are help too, or a reload and Redo would give that win three stars.
  if @timeline.waiting_win is some(win) and win.is_helped { @has_had_help = true }
  note_change()
}

// This is for an envelope that has been won.
pub fn try_unaided() {
  @timeline = Timeline(Attempt(@letter.puzzle))
  @has_had_help = false
  set_mark(:unmarked)
  note_change()
}
