#!/usr/bin/env -S python3 -B
"""When the GPU is reset, a browser wipes each canvas and sends it contextrestored."""
from chromium import open_tab

with open_tab() as tab:
    tab.visit("/?envelope=5")
    tab.run("""
      var picture = document.querySelector(".leaf canvas"), before = picture.toDataURL();
      picture.getContext("2d").reset();
      picture.dispatchEvent(new Event("contextrestored"));
    """)
    tab.wait_until("picture.toDataURL() == before", "the album's picture didn't come back")
