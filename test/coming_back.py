#!/usr/bin/env -S python3 -B
"""An envelope comes back with no animation or sound, even with its ink run or a long game or win."""
from audio import WATCH_AUDIO
from chromium import DIPS, HAS_VERDICT, STATUS, open_tab

WATCH_ANIMATION = "addEventListener('animationstart', () => window.hadAnimation = true)"
WAS_QUIET = "tones.size == 0 && !window.hadAnimation"

with open_tab() as tab:
    tab.run_before_each_page(WATCH_AUDIO)
    tab.run_before_each_page(WATCH_ANIMATION)
    tab.visit("/?envelope=8")
    tab.click_each("Top", "Top", "Top", "Top", "Dip 4 deep")
    tab.wait_until("tones.size > 0 && window.hadAnimation", "the dip had no sound, or no verdict")

    tab.visit("/?envelope=8&again")
    tab.let_frames_pass()
    assert tab.run(DIPS) == "1" and tab.run(HAS_VERDICT)
    assert tab.run(WAS_QUIET)

    tab.keep_dips(24, ["left 1"] * 3000)
    tab.visit("/?envelope=24")
    assert tab.run(DIPS) == "3000"
    tab.click("Reset")
    tab.wait_until(f"{DIPS} == '0'", "Reset didn't take back every dip")

    # A long game that's won waits under Redo, whole. Its dips at the left touch nothing.
    tab.keep_dips(1, ["left 1"] * 3000)
    tab.visit("/?envelope=1")
    tab.click_each("Bottom", "Bottom", "Dip 2 deep")
    tab.visit("/?envelope=1&again")
    tab.let_frames_pass()
    assert tab.run(STATUS).endswith("Redo retraces your win in 3,001 dips."), tab.run(STATUS)
    assert tab.run(DIPS) == "0" and tab.run(WAS_QUIET)
    tab.click("Redo")
    tab.wait_until(f"{DIPS} == '1'", "Redo didn't make the win's first dip")
