#!/usr/bin/env -S python3 -B
"""When the GPU is reset, a browser wipes each canvas and sends it contextrestored."""
from chromium import open_tab

with open_tab() as tab:
    # With less motion the water is still, so every frame is the same.
    tab.reduce_motion()

    # Winning gives the album one thumbnail with stamps, among those without.
    tab.visit("/?envelope=1")
    tab.click_each("Bottom", "Bottom", "Dip 2 deep", "Next envelope", "Album")
    tab.run("""
      var canvases = [...document.querySelectorAll("canvas")];
      var before = canvases.map(canvas => canvas.toDataURL());
      for (const canvas of canvases) canvas.getContext("2d").reset();
      for (const canvas of canvases) canvas.dispatchEvent(new Event("contextrestored"));
    """)
    assert tab.run("canvases.length") == 26
    tab.wait_until(
        "canvases.every((canvas, i) => canvas.toDataURL() == before[i])",
        "a canvas didn't come back as it was",
    )
