#!/usr/bin/env -S python3 -B
"""However a browser stops the page's audio, the next dip is heard, and only that dip."""
from chromium import open_tab

# A tone counts as heard while it leads to the speakers of audio that's running, so that no check
# depends on how fast the machine is.
WATCH_AUDIO = """
  const { connect, disconnect } = AudioNode.prototype, { start } = OscillatorNode.prototype;
  const outputs = new Map(), tones = new Map();
  AudioNode.prototype.connect = function (to) { outputs.set(this, to); return connect.call(this, to) };
  AudioNode.prototype.disconnect = function () { outputs.delete(this); disconnect.call(this) };
  OscillatorNode.prototype.start = function (at) {
    window.audio = this.context;
    tones.set(this, window.dips);
    start.call(this, at);
  };
  const isWired = node => node instanceof AudioDestinationNode || (!!node && isWired(outputs.get(node)));
  const isHeard = tone => tone.context.state == "running" && isWired(tone);
  window.dips = 0;
  window.dipsHeard = () => [...new Set([...tones].filter(([tone]) => isHeard(tone)).map(([, dip]) => dip))];
"""


def click(tab, *labels):
    for label in labels:
        tab.click(label)
        tab.let_frames_pass()


def dip(tab):
    tab.run("dips += 1")
    click(tab, "Bottom", "Bottom", "Dip 2 deep")


def expect_heard(tab, stop):
    tab.wait_until("dipsHeard().includes(dips)", f"the dip after {stop} was silent")
    assert tab.run("dipsHeard().length") == 1, f"an earlier dip was heard after {stop}"


with open_tab() as tab:
    tab.call("Page.addScriptToEvaluateOnNewDocument", source=WATCH_AUDIO)
    tab.visit("/?envelope=1")
    dip(tab)
    for stop in ["audio.suspend()", "audio.close()", "audio.suspend()"]:
        # Undo cuts this dip short.
        tab.run(stop)
        click(tab, "Undo")
        dip(tab)
        expect_heard(tab, stop)

        # This one is shown to its end, with its tones still waiting to play.
        tab.run(stop)
        tab.wait_until("!!document.querySelector('.verdict')", "the dip didn't end")
        click(tab, "Undo")
        dip(tab)
        expect_heard(tab, stop)

        tab.run(stop)
        click(tab, "Mute", "Undo")
        dip(tab)
        assert tab.run("audio.state") != "running", "a muted dip started the audio"
        click(tab, "Unmute", "Undo")
        dip(tab)
        expect_heard(tab, stop)
