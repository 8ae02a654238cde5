#!/usr/bin/env -S python3 -B
"""The costliest hints come within two seconds, while the page keeps moving."""
import time
from chromium import STATUS, open_tab


def open_after(tab, number, dips):
    tab.keep_dips(number, dips)
    tab.visit(f"/?envelope={number}")
    tab.let_frames_pass()


with open_tab() as tab:
    tab.visit("/")
    frames_while_thinking = 0
    for number, dips, answer in [
        (24, [], "You're on par, with 7 dips to go."),
        (24, ["left 1"], "The picture can't be made in 7 more dips."),
        (24, ["left 2"], "You can finish in 7 more dips, 1 over par."),
        (24, ["left 1"] * 3001, "The picture can't be made in 7 more dips. Undo 3,001 dips"),
        # No position within four dips of a start takes longer than this one.
        (23, ["right 1", "right 1", "right 2", "top 2"], "The picture can't be made in 7 more"),
    ]:
        open_after(tab, number, dips)
        frames_while_thinking += tab.expect_hint(answer)
    assert frames_while_thinking >= 3, "the page stood still while it was thinking"

    # Undo stops a search that's under way.
    open_after(tab, 24, ["left 2"])
    tab.click("Hint")
    tab.click("Undo")
    time.sleep(3)
    assert tab.run(STATUS).startswith("Pull a drop in")
