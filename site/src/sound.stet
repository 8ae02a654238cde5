// Every sound is a sine wave that slides and fades, which makes a fair bubble and a fair bell.
import browser
import storage
import ./rules/attempt { Outcome }
import ./stage/plunge { Plunge }

live muted = storage.slot("muted", false)
pub live is_on = not @muted.value

// A browser allows sound only after a click or a key press, so this is made for the first dip.
var audio: AudioContext? = none

// One dip's sounds are all scheduled at once, and go through this so that they can be cut off.
var output: GainNode? = none

data Tone { at: F64, from_hertz: F64, to_hertz: F64, seconds: F64 }

pub fn toggle() {
  @muted.set(@is_on)
  hush()
}

pub fn hush() {
  if @output.take() is some(node) { node.disconnect() }
}

pub fn accompany(plunge: Plunge, outcome: Outcome, is_animated: Bool) {
  if not @is_on { return }
  context = start_audio() else return
  volume = GainNode(context, gain: 0.13)
  volume.connect(context.destination)
  @output = volume
  tones = if is_animated {
    water(plunge) + ending(outcome, plunge.length())
  } else {
    ending(outcome, 0.0)
  }

  for tone in tones { play(context, volume, tone) }
}

// A browser may suspend or close the audio at any time.
fn start_audio() -> AudioContext? {
  if (@audio is none or @audio?.state == :closed) and window.supports("AudioContext") {
    @audio = AudioContext()
  }

  context = try @audio
  if context.state != :running {
    // The last dip's tones may still be waiting to play.
    hush()
    resume(context)
  }

  context
}

// If the browser refuses, the next dip asks again.
action resume(context: AudioContext) {
  restart if running

  await context.resume() catch _ {}
}

fn bubble(at: F64, hertz: F64) -> Tone {
  Tone { at, from_hertz: hertz, to_hertz: hertz * 2.4, seconds: 0.13 }
}

// A gurgle as it goes in, a bubble for each square of floating, and a drip as it comes out.
fn water(plunge: Plunge) -> List<Tone> {
  splash = plunge.start_of(:sinking) + 0.15
  var tones: List<Tone> = [
    bubble(splash, 170.0),
    bubble(splash + 0.07, 290.0),
    bubble(splash + 0.16, 220.0),
  ]
  for step in 0..plunge.steps() {
    tones.push(bubble(plunge.start_of(:floating) + 0.17 * F64(step), 380.0 + 60.0 * F64(step)))
  }

  tones.push(bubble(plunge.start_of(:returning), 760.0))
  tones
}

fn ending(outcome: Outcome, at: F64) -> List<Tone> {
  chord = [523.25, 659.25, 783.99, 1046.5]
  match outcome {
    :open => [bubble(at, 900.0)]
    :ruined => [Tone { at, from_hertz: 260.0, to_hertz: 130.0, seconds: 0.9 }]
    :matched => List.filled_by(chord.size, i => Tone {
      at: at + 0.11 * F64(i),
      from_hertz: chord[i],
      to_hertz: chord[i],
      seconds: 1.2,
    })
  }
}

fn play(context: AudioContext, volume: GainNode, tone: Tone) {
  start = context.current_time + tone.at
  end = start + tone.seconds
  (wave, fade) = (OscillatorNode(context), GainNode(context, gain: 0))
  wave.frequency.set_value_at_time(tone.from_hertz, start)
  wave.frequency.exponential_ramp_to_value_at_time(tone.to_hertz, end)
  fade.gain.set_value_at_time(0, start)
  fade.gain.linear_ramp_to_value_at_time(1, start + 0.01)
  fade.gain.exponential_ramp_to_value_at_time(0.001, end)
  wave.connect(fade)
  fade.connect(volume)
  wave.start(start)
  wave.stop(end)
}
