// Dipping with a mouse or a finger.
import ./art/drawing { square }
import ./game
import ./playback
import ./stage/pose { Pose }
import ./stage/pull { Point, Pull }

pub var pull: Pull? = none

// Enter or Back can change the envelope during a pull, and letting go mustn't then dip it.
task forget_stale_pull {
  restart on game.attempt

  forget_pull()
}

pub fn forget_pull() { @pull = none }

pub fn press(event: PointerEvent) {
  if event.button != 0 or (@pull is not none and not is_pulling(event)) { return }
  playback.cut_short()
  @pull = Pull(game.attempt.envelope().sheet, game.aim, event.id, locate(event))
}

pub fn move(event: PointerEvent) {
  if is_pulling(event) and edit @pull is some(pull) {
    dip = pull.move_to(locate(event))
    if pull.has_moved { game.aim_at(dip) }
  }
}

// A tap on a drop only aims, as that edge's button does, and a tap elsewhere cancels the aim.
pub fn release(event: PointerEvent) {
  if not is_pulling(event) { return }
  ended = @pull.take() else return
  if ended.has_moved {
    game.dip()
  } else if ended.edge is some(edge) {
    game.aim_deeper(edge)
  } else {
    game.aim_at(none)
  }
}

pub fn cancel() {
  forget_pull()
  game.aim_at(none)
}

fn is_pulling(event: PointerEvent) -> Bool { @pull?.pointer == event.id }

fn locate(event: PointerEvent) -> Point {
  resting = Pose.resting(game.attempt.envelope())
  view = resting.view(event.width, event.height)
  zoom = view.width / event.width
  Point {
    x: (view.x + event.x * zoom + resting.sheet.width / 2.0) / square,
    y: (view.y + event.y * zoom - resting.y + resting.sheet.height / 2.0) / square,
  }
}
