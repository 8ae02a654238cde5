// Dipping with a mouse or a finger.
import browser
import ./art/drawing { square }
import ./game
import ./playback
import ./stage/pose { Pose }
import ./stage/pull { Point, Pull }

pub var pull: Pull? = none

// Every finger that's on the basin, whether or not it's pulling.
var fingers = Set<Int>()

// Enter or Back can change the envelope during a pull, and letting go mustn't then dip it.
task ignore_stale_pull {
  restart on game.attempt

  ignore_rest_of_pull()
}

// Whatever is aimed stays aimed.
pub fn ignore_rest_of_pull() { @pull = none }

// A finger can only start a pull on an empty basin, so a pinch does nothing until it's all over.
pub fn press(event: PointerEvent) {
  if event.touch {
    // If the browser never reported a lift, that mustn't block every later touch.
    if is_first_on_screen(event) { @fingers = Set() }
    @fingers.add(event.id)
    if @fingers.size > 1 { return cancel_pull_and_aim() }
  }

  if event.button != 0 or (@pull is not none and not is_pulling(event)) { return }
  playback.cut_short()
  @pull = Pull(game.attempt.envelope().sheet, game.aim, event.id, locate(event))
}

pub fn move(event: PointerEvent) {
  if is_pulling(event) and edit @pull is some(pull) {
    dip = pull.move_to(locate(event))
    if pull.has_moved { game.aim_at(dip) }
  }
}

// A tap on a drop only aims, as that edge's button does, and a tap elsewhere cancels the aim.
pub fn release(event: PointerEvent) {
  _ = @fingers.swap_remove(event.id)
  if not is_pulling(event) { return }
  ended = @pull.take() else return
  if ended.has_moved {
    game.dip()
  } else if ended.edge is some(edge) {
    game.aim_deeper(edge)
  } else {
    game.cancel()
  }
}

pub fn cancel(event: PointerEvent) {
  _ = @fingers.swap_remove(event.id)
  cancel_pull_and_aim()
}

fn cancel_pull_and_aim() {
  ignore_rest_of_pull()
  game.cancel()
}

fn is_first_on_screen(event: PointerEvent) -> Bool {
  browser.event_of(event.handle)?.as<browser.PointerEvent>()?.is_primary == true
}

fn is_pulling(event: PointerEvent) -> Bool { @pull?.pointer == event.id }

fn locate(event: PointerEvent) -> Point {
  resting = Pose.resting(game.attempt.envelope())
  view = resting.view(event.width, event.height)
  zoom = view.width / event.width
  Point {
    x: (view.x + event.x * zoom + resting.sheet.width / 2.0) / square,
    y: (view.y + event.y * zoom - resting.y + resting.sheet.height / 2.0) / square,
  }
}
