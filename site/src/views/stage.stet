// The canvas on which the envelope is dipped.
import browser
import ../art/scene { Scene, draw_scene }
import ../game
import ../playback
import ../pointer
import ../stage/pose { Pose }
import ../words
import ./verdict { Verdict }

// A tap on the canvas can bring up the verdict, so the browser mustn't follow it with a click.
pub view Stage() {
  <div class="stage">
    <canvas
      id="envelope"
      role="img"
      tabindex="0"
      aria-label={words.describe_envelope(game.attempt.envelope())}
      class.pulling={pointer.pull is not none}
      on.mount={await animate(element)}
      on.keydown.enter.prevent={game.dip()}
      on.keydown.space.prevent={game.dip()}
      on.pointerdown={pointer.press(event)}
      on.pointermove={pointer.move(event)}
      on.pointerup={pointer.release(event)}
      on.pointercancel={pointer.cancel(event)}
      on.touchend={event.prevent_default()}
    ></canvas>
    if playback.showing is none { <Verdict/> }
  </div>
}

fn animate(canvas: HTMLCanvasElement) {
  pen = canvas.get_context("2d") else return
  loop {
    now = await Window.next_frame()
    match_screen(canvas)
    draw_scene(pen, game.letter, scene_at(now / 1000.0))
  }
}

fn scene_at(seconds: F64) -> Scene {
  envelope = game.attempt.envelope()
  Scene {
    envelope,
    pose: playback.showing?.pose_at(playback.seconds) else Pose.resting(envelope),
    aim: game.aim,
    has_drops: game.attempt.outcome() == :open and playback.showing is none,
    seconds: if playback.prefers_stillness() { 0.0 } else { seconds },
  }
}

// More than two of the canvas's pixels to each of the page's would cost more than it shows.
fn match_screen(canvas: HTMLCanvasElement) {
  ratio = min(window.device_pixel_ratio, 2.0)
  width = (F64(canvas.client_width) * ratio).round().to_int_clamped(low: 1)
  height = (F64(canvas.client_height) * ratio).round().to_int_clamped(low: 1)
  if canvas.width != width { canvas.width = width }
  if canvas.height != height { canvas.height = height }
}
