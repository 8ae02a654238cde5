#!/usr/bin/env -S python3 -B
"""A browser may stop a page's audio at any time, and the next dip has to be heard."""
from chromium import open_tab

WATCH_AUDIO = """
  const { start } = OscillatorNode.prototype;
  OscillatorNode.prototype.start = function (at) { window.audio = this.context; start.call(this, at) };
"""


def dip(tab):
    for label in ["Hint", "Dip 2 deep"]:
        tab.click(label)
        tab.let_frames_pass()


with open_tab() as tab:
    tab.call("Page.addScriptToEvaluateOnNewDocument", source=WATCH_AUDIO)
    tab.visit("/?envelope=1")
    dip(tab)
    tab.run("audio.suspend()")
    tab.click("Undo")
    tab.let_frames_pass()
    dip(tab)
    tab.wait_until("audio.state == 'running'", "the dip was silent")
