#!/usr/bin/env -S python3 -B
"""The costliest hints come within two seconds while the page keeps moving, or with no worker."""
import json, time
from chromium import open_tab

STATUS = "document.querySelector('#status').textContent"

# This gives the wait in milliseconds, and how many frames were drawn while the page was thinking.
TIME_HINT = f"""(async () => {{
  const started = performance.now(), button = document.querySelector("#hint");
  let frames = 0;
  button.click();
  while (button.textContent == "Hint" && performance.now() - started < 30000) {{
    await new Promise(requestAnimationFrame);
    if ({STATUS} == "Thinking…") frames += 1;
  }}
  return [performance.now() - started, frames];
}})()"""


def open_after(tab, number, dips):
    kept = [{"edge": edge, "depth": int(depth)} for edge, depth in map(str.split, dips)]
    tab.run(f"localStorage['dips/envelope/{number}'] = {json.dumps(json.dumps({'dips': kept}))}")
    tab.visit(f"/?envelope={number}")
    tab.let_frames_pass()


with open_tab() as tab:
    tab.visit("/")
    frames_while_thinking = 0
    for number, dips, answer in [
        (24, [], "You're on par, with 7 dips to go."),
        (24, ["left 1"], "The picture can't be made in 7 more dips."),
        (24, ["left 2"], "You can finish in 7 more dips, 1 over par."),
        (24, ["left 1"] * 3001, "The picture can't be made in 7 more dips. Undo 3,001 dips"),
        # No position within four dips of a start takes longer than this one.
        (23, ["right 1", "right 1", "right 2", "top 2"], "The picture can't be made in 7 more"),
    ]:
        open_after(tab, number, dips)
        wait, frames = tab.run(TIME_HINT)
        assert tab.run(STATUS).startswith(answer), tab.run(STATUS)
        assert wait < 2000, f"envelope {number} took {wait:.0f} ms after {len(dips)} dips"
        frames_while_thinking += frames
    assert frames_while_thinking >= 3, "the page stood still while it was thinking"

    # Undo stops a search that's under way.
    open_after(tab, 24, ["left 2"])
    tab.click("Hint")
    tab.click("Undo")
    time.sleep(3)
    assert tab.run(STATUS).startswith("Pull a drop in")

    # The network goes before the worker's script has been fetched.
    tab.call("Page.addScriptToEvaluateOnNewDocument", source="""
      window.Worker = class extends Worker { constructor(_, options) { super("/gone.js", options) } };
    """)
    open_after(tab, 24, ["left 2"])
    wait, _ = tab.run(TIME_HINT)
    assert wait < 2000 and tab.run(STATUS).startswith("You can finish in 7 more dips, 1 over par.")
