#!/usr/bin/env -S python3 -B
"""However a browser stops the page's audio, the next dip is heard, and only that dip."""
from audio import WATCH_AUDIO
from chromium import HAS_VERDICT, open_tab


def dip(tab):
    tab.run("dips += 1")
    tab.click_each("Bottom", "Bottom", "Dip 2 deep")


def expect_heard(tab, stop):
    tab.wait_until("dipsHeard().includes(dips)", f"the dip after {stop} was silent")
    assert tab.run("dipsHeard().length") == 1, f"an earlier dip was heard after {stop}"


with open_tab() as tab:
    tab.run_before_each_page(WATCH_AUDIO)
    tab.visit("/?envelope=1")
    dip(tab)
    for stop in ["audio.suspend()", "audio.close()", "audio.suspend()"]:
        # Undo cuts this dip short.
        tab.run(stop)
        tab.click_each("Undo")
        dip(tab)
        expect_heard(tab, stop)

        # This one is shown to its end, with its tones still waiting to play.
        tab.run(stop)
        tab.wait_until(HAS_VERDICT, "the dip didn't end")
        tab.click_each("Undo")
        dip(tab)
        expect_heard(tab, stop)

        tab.run(stop)
        tab.click_each("Mute", "Undo")
        dip(tab)
        assert tab.run("audio.state") != "running", "a muted dip started the audio"
        tab.click_each("Unmute", "Undo")
        dip(tab)
        expect_heard(tab, stop)
