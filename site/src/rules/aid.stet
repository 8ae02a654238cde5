// Why a win is helped. An envelope is marked, in every tab, and one tab's game is helped once it
// has been played under that mark. A win is helped just when its game is.

// What the browser keeps of an envelope. One that was left won is marked until it next opens fresh.
pub type Mark = unmarked | marked | left_won

// How far help has reached in this tab. The leaf says "Helped" for the last two.
pub type Aid = unaided | envelope_marked | game_helped

// Each change to the attempt is `changed`, or `won` if it makes the picture. A redo comes before
// that, and is a `helped_redo` if it retraces a helped win.
pub type Event =
  | opened_fresh
  | opened_half_played
  | mark_checked
  | lesson_shown
  | dip_shown
  | unaided_redo
  | helped_redo
  | changed
  | won
  | tried_unaided

// The tab's aid after an event, and the mark to save, if there is one.
pub table aid_after(event: Event, aid: Aid, mark: Mark) -> (Aid, Mark?) {
  // An envelope that was left won loses its mark by Try it unaided, or when it opens fresh.
  :tried_unaided      | _                | _         => (:unaided, :unmarked)
  :opened_fresh       | _                | :left_won => (:unaided, :unmarked)

  // Otherwise it opens as it's marked, and any dips that come back count as made under that mark.
  :opened_fresh       | _                | :unmarked => (:unaided, none)
  :opened_fresh       | _                | _         => (:envelope_marked, none)
  :opened_half_played | _                | :unmarked => (:unaided, none)
  :opened_half_played | _                | _         => (:game_helped, none)

  // Another tab can make or end the mark, but can't take back this game's help.
  :mark_checked       | :game_helped     | _         => (:game_helped, none)
  :mark_checked       | _                | :unmarked => (:unaided, none)
  :mark_checked       | _                | _         => (:envelope_marked, none)

  // Show me marks the envelope, unless that's a lesson.
  :lesson_shown       | _                | _         => (aid, none)
  :dip_shown          | :game_helped     | _         => (:game_helped, :marked)
  :dip_shown          | _                | _         => (:envelope_marked, :marked)

  // A helped win's dips are help too, or a reload and Redo would give that win three stars.
  :helped_redo        | _                | _         => (:game_helped, none)
  :unaided_redo       | _                | _         => (aid, none)

  // Playing under the mark helps the game, and playing on in a helped game brings the mark back.
  :changed or :won    | :unaided         | :unmarked => (:unaided, none)
  :changed or :won    | :envelope_marked | :unmarked => (:unaided, none)
  :changed            | _                | _         => (:game_helped, :marked)
  :won                | _                | _         => (:game_helped, :left_won)
}

// Until its tab starts another, a helped game stays helped, whatever becomes of the mark.
claim every event: Event, mark: Mark {
  event is :opened_fresh | :opened_half_played | :tried_unaided
    or aid_after(event, :game_helped, mark).0 == :game_helped
}

// Nobody loses a star on an unmarked envelope, except by Show me or by redoing a helped win.
claim every event: Event {
  costs_star(event, :unaided) == (event is :dip_shown | :helped_redo)
}

// Whether this event would take away the chance of a third star, which the player still has.
pub fn costs_star(event: Event, aid: Aid) -> Bool {
  aid == :unaided and aid_after(event, aid, :unmarked).0 != :unaided
}
