#!/usr/bin/env -S python3 -B
"""Only the mouse's left button pulls a drop. A page test can't hold the others down."""
from chromium import DIPS, STATUS, open_tab


def pull_top_3(tab, button):
    """Returns the status after the press, after each move, and after letting go."""
    box = tab.run("document.querySelector('#envelope').getBoundingClientRect().toJSON()")

    # Envelope 11 is 7 by 5. The canvas is 3.5 squares taller, and has 0.85 of those above it.
    x, square = box["x"] + box["width"] / 2, box["height"] / 8.5
    moves = [("mouseMoved", depth) for depth in (1, 2, 3)]
    statuses = []
    for kind, row in [("mousePressed", -0.5), *moves, ("mouseReleased", 3)]:
        y = box["y"] + (0.85 + row) * square
        tab.call("Input.dispatchMouseEvent", type=kind, x=x, y=y, button=button, clickCount=1)
        tab.let_frames_pass()
        statuses.append(tab.run(STATUS))
    return statuses


with open_tab() as tab:
    tab.visit("/?envelope=11")
    at_rest = tab.run(STATUS)
    for button in ["right", "middle"]:
        assert set(pull_top_3(tab, button)) == {at_rest} and tab.run(DIPS) == "0", button

    assert pull_top_3(tab, "left")[-2].startswith("Top edge, 3 deep.") and tab.run(DIPS) == "1"
