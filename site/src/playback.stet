// The dip that's being shown, if there is one.
import ./sound
import ./stage/plunge { Plunge }

pub var showing: Plunge? = none
pub var seconds = 0.0

pub fn prefers_stillness() -> Bool { Window.matches_media("(prefers-reduced-motion: reduce)") }

pub action show(plunge: Plunge) {
  restart if running

  (@showing, @seconds) = (plunge, 0.0)
  if not prefers_stillness() {
    started = await Window.next_frame()
    while @seconds < plunge.length() {
      now = await Window.next_frame()
      @seconds = (now - started) / 1000.0
    }
  }

  @showing = none
}

pub fn cut_short() {
  if show.running { sound.hush() }
  show.stop()
  @showing = none
}
