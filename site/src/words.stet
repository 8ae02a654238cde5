// The game's state in words, for the status line and for anyone who can't see the canvas.
import ./advice
import ./game
import ./links
import ./playback
import ./rules/attempt { Attempt }
import ./rules/envelope { Envelope }
import ./rules/grid { Dip }
import ./rules/hint { Hint }
import ./rules/stamp { Stamp }

// Columns and rows count from 1, and are those of a stamp's top left square.
pub fn describe_picture(stamps: [Stamp]) -> Text {
  stamps.map(stamp => "{describe_place(stamp)}.").join(" ")
}

fn describe_place(stamp: Stamp) -> Text {
  "{stamp.design.title} at column {stamp.place.left + 1}, row {stamp.place.top + 1}"
}

fn describe_stamp(stamp: Stamp) -> Text {
  "{describe_place(stamp)}, {stamp.place.width()} wide and {stamp.place.height()} tall, "
    + "needs {stamp.soakings_left} of {stamp.glue}."
}

pub fn describe_envelope(envelope: Envelope) -> Text {
  (sheet, address) = (envelope.sheet, envelope.address)
  stamps = envelope.stamps.map(stamp => " {describe_stamp(stamp)}")
  "An envelope of {sheet.width()} by {sheet.height()} squares, addressed in columns "
    + "{address.left + 1} to {address.right} of row {address.top + 1}.{stamps.join("")}"
}

// The whole status line. The first of these that applies hides the rest.
pub fn status() -> Text {
  if advice.is_thinking { return "Thinking…" }
  if advice.answer is some(hint) { return standing(game.attempt, hint) + show_me_warning(hint) }
  if game.aim is some(dip) {
    lead = if game.is_aim_shown { "Try this: " } else { "" }
    return lead + forecast(game.attempt.envelope(), dip)
  }

  if playback.showing is not none { return "Soaking…" }
  if links.has_notice { return link_notice }
  progress(game.attempt) + offer_to_retrace() + storage_notice()
}

const link_notice = "That link doesn't lead to an envelope, so here is one from your album."

fn storage_notice() -> Text {
  if game.changes == :refused { " This browser won't keep your dips." } else { "" }
}

fn show_me_warning(hint: Hint) -> Text {
  if hint.finish is none or not game.show_me_costs_star { return "" }
  " Show me limits this win to two stars."
}

fn offer_to_retrace() -> Text {
  if game.attempt.dip_count() > 0 { return "" }
  win = game.timeline.waiting_win else return ""
  dips = win.attempt.dip_count().with_noun("dip", "dips")
  if not game.redo_costs_star { return " Redo retraces your win in {dips}." }
  " Redo retraces your helped win in {dips}, and limits this one to two stars."
}

// What a dip would do, for a player who hasn't made it yet.
fn forecast(envelope: Envelope, dip: Dip) -> Text {
  after = envelope.dipped(dip)
  water = envelope.sheet.submerged(dip)
  var moved = List<Str>(), caught = List<Str>(), softened = List<Str>()
  for i, stamp in envelope.stamps {
    if after.stamps[i].place != stamp.place {
      moved.push(stamp.design.title)
    } else if stamp.soaked(water).is_loose() {
      caught.push(stamp.design.title)
    } else if stamp.place.overlaps(water) {
      softened.push(stamp.design.title)
    }
  }

  stamps = will(moved, "float") + will(caught, "be caught") + will(softened, "soften")
  "{dip.edge.label} edge, {dip.depth} deep."
    + (if stamps.is_empty() { " No stamp will get wet." } else { stamps })
    + address_warning(envelope, after)
}

fn will(names: [Str], verb: Str) -> Text {
  last = names.last() else return ""
  others = names[..names.size - 1].join(", ")
  if others.is_empty() { " {last} will {verb}." } else { " {others} and {last} will {verb}." }
}

fn address_warning(before: Envelope, after: Envelope) -> Text {
  if after.has_run() { return " The ink will run!" }
  if after.wettings > before.wettings { " The address will get wet." } else { "" }
}

fn progress(attempt: Attempt) -> Text {
  if attempt.dip_count() == 0 { return "Pull a drop in from any edge, and let go to dip." }
  stamps = attempt.envelope().stamps
  in_place = stamps.count(stamp => attempt.puzzle.is_in_place(stamp))
  match attempt.outcome() {
    :open => "{in_place} of {stamps.size.with_noun("stamp", "stamps")} in place."
    :matched => "That's the picture, in {attempt.dip_count().with_noun("dip", "dips")}."
    :ruined => "The ink has run, and the address can't be read."
  }
}

fn standing(attempt: Attempt, hint: Hint) -> Text {
  par = attempt.puzzle.par()
  way_back = "Undo {hint.undos.with_noun("dip", "dips")} to get back on par."
  if attempt.outcome() == :ruined { return "The ink has run. {way_back}" }
  finish = hint.finish else return "The picture can't be made in {more_dips(par)}. {way_back}"
  if hint.undos == 0 {
    return "You're on par, with {finish.dips.with_noun("dip", "dips")} to go."
  }

  over = attempt.dip_count() + finish.dips - par
  "You can finish in {more_dips(finish.dips)}, {over.with_commas()} over par. {way_back}"
}

fn more_dips(count: Int) -> Text { count.with_noun("more dip", "more dips") }
