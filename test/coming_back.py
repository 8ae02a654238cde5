#!/usr/bin/env -S python3 -B
"""An envelope comes back with no animation or sound, even with its ink run or a long game or win."""
from chromium import open_tab

WATCH = """
  const { start } = OscillatorNode.prototype;
  OscillatorNode.prototype.start = function (at) { window.hadSound = true; start.call(this, at) };
  addEventListener("animationstart", () => window.hadAnimation = true);
"""
DIPS = "document.querySelector('.tally dd').textContent"
STATUS = "document.querySelector('#status').textContent"

with open_tab() as tab:
    tab.call("Page.addScriptToEvaluateOnNewDocument", source=WATCH)
    tab.visit("/?envelope=8")
    for label in ["Top"] * 4 + ["Dip 4 deep"]:
        tab.click(label)
        tab.let_frames_pass()
    tab.wait_until("window.hadSound && window.hadAnimation", "the dip had no sound, or no verdict")

    tab.visit("/?envelope=8&again")
    tab.let_frames_pass()
    assert tab.run(DIPS) == "1" and tab.run("!!document.querySelector('.verdict')")
    assert not tab.run("window.hadSound || window.hadAnimation")

    tab.run("""localStorage["dips/envelope/24"] =
      JSON.stringify({ dips: Array(3000).fill({ edge: "left", depth: 1 }) })""")
    tab.visit("/?envelope=24")
    assert tab.run(DIPS) == "3000"
    tab.click("Reset")
    tab.wait_until(f"{DIPS} == '0'", "Reset didn't take back every dip")

    # A long game that's won waits under Redo, whole. Its dips at the left touch nothing.
    tab.run("""localStorage["dips/envelope/1"] =
      JSON.stringify({ dips: Array(3000).fill({ edge: "left", depth: 1 }) })""")
    tab.visit("/?envelope=1")
    for label in ["Bottom", "Bottom", "Dip 2 deep"]:
        tab.click(label)
        tab.let_frames_pass()
    tab.visit("/?envelope=1&again")
    tab.let_frames_pass()
    assert tab.run(STATUS).endswith("Redo retraces your win in 3,001 dips."), tab.run(STATUS)
    assert tab.run(DIPS) == "0" and not tab.run("window.hadSound || window.hadAnimation")
    tab.click("Redo")
    tab.wait_until(f"{DIPS} == '1'", "Redo didn't make the win's first dip")
