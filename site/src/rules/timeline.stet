// An attempt, with the steps that Undo and Redo can take from it.
import extra/undo { History }
import ./attempt { Attempt }
import ./grid { Dip }
import ./win { Win }

pub type Timeline {
  pub readonly attempt: Attempt,
  history: History<Attempt>,

  // The kept win, for as long as Redo leads to it.
  pub readonly waiting_win: Win? = none,
}

// Undo can take back all of the attempt's dips, and there's nothing to redo.
pub fn Timeline.new(attempt: Attempt) -> Timeline {
  // Reset and the hints count on undoing every dip, so the history mustn't forget its oldest.
  history = History<Attempt>.new(max_steps: Size.largest())
  var timeline = Timeline { attempt: Attempt(attempt.puzzle), history }
  for made in attempt.trail.dips { timeline.dip(made) }
  timeline
}

// A win waits as if it had just been made and then reset.
pub fn Timeline.retracing(win: Win) -> Timeline {
  var timeline = Timeline(win.attempt)
  timeline.undo(win.attempt.dip_count())
  timeline.waiting_win = win
  timeline
}

pub fn Timeline.can_undo(self) -> Bool { @history.can_undo() }

pub fn Timeline.can_redo(self) -> Bool { @history.can_redo() }

pub fn Timeline.dip(edit self, dip: Dip) {
  require @attempt.allows(dip)

  @history.record(@attempt)
  @attempt.dip(dip)
  @waiting_win = none
}

// This undoes the dips one by one, so Redo can bring them back.
pub fn Timeline.undo(edit self, count: Int) {
  for _ in 0..count { @history.undo(edit @attempt) }
}

pub fn Timeline.redo(edit self) { @history.redo(edit @attempt) }
