#!/usr/bin/env -S python3 -B
"""A dip sends tones to the speakers, and Undo and Mute cut them off."""
from audio import WATCH_AUDIO
from chromium import open_tab

# Frames' times stand still, so a dip's animation lasts until something cuts it short.
STOP_TIME = """
  const requestFrame = requestAnimationFrame;
  window.requestAnimationFrame = draw => requestFrame(() => draw(0));
"""
DIP = ["Top"] * 3 + ["Dip 3 deep"]

with open_tab() as tab:
    tab.run_before_each_page(WATCH_AUDIO)
    tab.run_before_each_page(STOP_TIME)
    tab.visit("/?envelope=11")
    for labels, has_sound in [
        (DIP, True),
        (["Undo"], False),
        (DIP, True),
        (["Mute"], False),
        (DIP, False),
        (["Unmute", *DIP], True),
    ]:
        tab.click_each(*labels)
        assert tab.run("hasWiredTone()") == has_sound, labels
