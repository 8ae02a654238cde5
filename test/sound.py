#!/usr/bin/env -S python3 -B
"""A dip sends tones to the speakers, and Undo and Mute cut them off."""
from chromium import open_tab

# This follows the page's audio graph, so that no check depends on how fast the machine is.
WATCH_AUDIO = """
  const { connect, disconnect } = AudioNode.prototype, { start } = OscillatorNode.prototype;
  const outputs = new Map(), tones = [];
  AudioNode.prototype.connect = function (to) { outputs.set(this, to); return connect.call(this, to) };
  AudioNode.prototype.disconnect = function () { outputs.delete(this); disconnect.call(this) };
  OscillatorNode.prototype.start = function (at) { tones.push(this); start.call(this, at) };
  const isHeard = node => node instanceof AudioDestinationNode || (!!node && isHeard(outputs.get(node)));
  window.hasSound = () => tones.some(isHeard);

  // Frames' times stand still, so a dip's animation lasts until something cuts it short.
  const requestFrame = requestAnimationFrame;
  window.requestAnimationFrame = draw => requestFrame(() => draw(0));
"""
DIP = ["Top"] * 3 + ["Dip 3 deep"]

with open_tab() as tab:
    tab.call("Page.addScriptToEvaluateOnNewDocument", source=WATCH_AUDIO)
    tab.visit("/?envelope=11")
    for labels, has_sound in [
        (DIP, True),
        (["Undo"], False),
        (DIP, True),
        (["Mute"], False),
        (DIP, False),
        (["Unmute", *DIP], True),
    ]:
        for label in labels:
            tab.click(label)
            tab.let_frames_pass()
        assert tab.run("hasSound()") == has_sound, labels
