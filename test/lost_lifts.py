#!/usr/bin/env -S python3 -B
"""A finger can still dip after a pinch whose end the page never heard of."""
from chromium import DIPS, open_tab


def swipe(tab, *fingers):
    """Each finger lands that many pixels from the basin's middle, and slides to the right."""
    box = tab.run("document.querySelector('#envelope').getBoundingClientRect().toJSON()")
    x, y = box["x"] + box["width"] / 2, box["y"] + box["height"] / 2
    for kind, slid in [("touchStart", 0), ("touchMove", 60)]:
        points = [{"id": i, "x": x + gap + slid, "y": y} for i, gap in enumerate(fingers)]
        tab.call("Input.dispatchTouchEvent", type=kind, touchPoints=points)
        tab.let_frames_pass()
    tab.call("Input.dispatchTouchEvent", type="touchEnd", touchPoints=[])
    tab.let_frames_pass()


with open_tab() as tab:
    tab.visit("/?envelope=11")
    tab.run("""window.swallow = event => event.stopPropagation();
      addEventListener("pointerup", swallow, true)""")
    swipe(tab, -100, 100)
    tab.run("""removeEventListener("pointerup", swallow, true)""")
    assert tab.run(DIPS) == "0"
    swipe(tab, -100)
    tab.wait_until(f"{DIPS} == '1'", "fingers that had left the basin still blocked it")
