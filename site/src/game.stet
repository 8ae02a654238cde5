// The game that's being played.
import ./advice
import ./bookmarks
import ./collection
import ./links
import ./marks
import ./playback
import ./rules/aid { Event, costs_star }
import ./rules/attempt { Attempt }
import ./rules/grid { Dip, Edge }
import ./rules/hint { hint_for }
import ./rules/timeline { Timeline }
import ./rules/win { Win }
import ./sound
import ./stage/plunge { Plunge }
import ./wins

pub var source = links.wanted
pub live letter = @source.letter()
pub var timeline = open()
pub live attempt = @timeline.attempt

// Whether the player has changed the attempt since it was opened, and if the browser kept that.
pub type Changes = untouched | kept | refused
pub var changes = Changes.untouched

// The dip that the player is thinking of. It's always one that the attempt allows.
pub var aim: Dip? = none

// Whether that's the dip that Show me chose.
pub var is_aim_shown = false

// What Show me and Redo each mean for help. The status warns by the same events that they send.
live show_me_event = if @source.is_lesson() { Event.lesson_shown } else { :dip_shown }

live redo_event = if @timeline.waiting_win?.is_helped == true {
  Event.helped_redo
} else {
  :unaided_redo
}

pub live show_me_costs_star = costs_star(@show_me_event, marks.aid)
pub live redo_costs_star = costs_star(@redo_event, marks.aid)

// The attempt is always at the puzzle that's pictured, and Undo can always get back to its start.
tested claim @attempt.puzzle == @letter.puzzle
tested claim @timeline.can_undo() == (@attempt.dip_count() > 0)
tested claim if @aim is some(aimed) { @attempt.allows(aimed) }

// An answer is always about the position on show.
tested claim if advice.answer is some(hint) { hint == hint_for(@attempt) }

// Redo leads to the whole of a waiting win, and a game that has begun a helped one is helped.
tested claim if @timeline.waiting_win is some(win) {
  fully_redone(copy @timeline) == win.attempt
    and (@attempt.dip_count() == 0 or marks.aid == :game_helped or not win.is_helped)
}

fn fully_redone(take steps: Timeline) -> Attempt {
  while steps.can_redo() { steps.redo() }
  steps.attempt
}

// An envelope comes back as it was left. If that's with no dips made, its kept win waits.
fn open() -> Timeline {
  left = bookmarks.reopen(@source, @letter.puzzle)
  waiting = if left.dip_count() == 0 { wins.kept(@source, @letter.puzzle) } else { none }
  if waiting is some(win) { Timeline.retracing(win) } else { Timeline(left) }
}

// This also runs as the page starts, when the envelope that's wanted is already open.
task follow_address {
  restart on links.wanted

  if links.wanted != @source {
    @source = links.wanted
    @timeline = open()
  }

  @changes = :untouched
  marks.follow(if @attempt.dip_count() == 0 { :opened_fresh } else { :opened_half_played })
  cancel()
}

// If another tab ends the mark, a dip that was shown under it mustn't be left to make for free.
task drop_shown_aim {
  run while @is_aim_shown and @show_me_costs_star

  cancel()
}

// Ends the showing, the hint and the aim. Every press does this, so none waits for an animation.
pub fn cancel() {
  playback.cut_short()
  advice.dismiss()
  @aim = none
  @is_aim_shown = false
}

// The player has aimed, asked for a hint or changed the attempt. Only that ends a link's notice.
fn move_on() {
  cancel()
  links.dismiss_notice()
}

pub fn aim_at(dip: Dip?) {
  if dip is some(chosen) and @attempt.allows(chosen) {
    move_on()
    @aim = chosen
  } else {
    cancel()
  }
}

// Each call goes one square deeper, until one at the far side cancels the aim.
pub fn aim_deeper(edge: Edge) {
  depth = if @aim is some(aimed) and aimed.edge == edge { aimed.depth + 1 } else { 1 }
  aim_at(Dip { edge, depth })
}

// This is only for a real change, since another tab may have played the same envelope further.
fn commit_change() {
  marks.follow(if @timeline.attempt.outcome() == :matched { :won } else { :changed })
  @changes = if bookmarks.keep(@source, @timeline.attempt) { :kept } else { :refused }
  move_on()
}

pub fn dip() {
  aimed = @aim else return
  plunge = Plunge(@attempt.envelope(), aimed)
  @timeline.dip(aimed)
  commit_change()
  playback.show(plunge)
  sound.accompany(plunge, @timeline.attempt.outcome(), not playback.prefers_stillness())
  if @timeline.attempt.outcome() == :matched {
    is_helped = marks.aid == :game_helped
    win = Win(@timeline.attempt, is_helped)

    // If storage is nearly full, the score gets the room.
    collection.record(@source, @timeline.attempt, is_helped)
    wins.keep(@source, win)
  }
}

// The first press asks where the player stands, and the next acts on the answer.
pub fn press_hint() {
  if advice.is_thinking { return }
  hint = advice.answer else return ask_for_hint()
  if hint.finish is some(finish) { show(finish.first) } else { take_back(hint.undos) }
}

fn ask_for_hint() {
  move_on()
  marks.follow(:mark_checked)
  if @attempt.outcome() != :matched { advice.ask(@attempt) }
}

fn show(dip: Dip) {
  marks.follow(@show_me_event)
  aim_at(dip)
  @is_aim_shown = true
}

pub fn undo() { take_back(1) }

pub fn start_over() { take_back(@attempt.dip_count()) }

fn take_back(count: Int) {
  if not @timeline.can_undo() { return cancel() }
  @timeline.undo(count)
  commit_change()
}

pub fn redo() {
  if not @timeline.can_redo() { return cancel() }
  @timeline.redo()
  marks.follow(@redo_event)
  commit_change()
}

// This is for an envelope that has been won.
pub fn try_unaided() {
  @timeline = Timeline(Attempt(@letter.puzzle))
  marks.follow(:tried_unaided)
  commit_change()
}
