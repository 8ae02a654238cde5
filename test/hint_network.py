#!/usr/bin/env -S python3 -B
"""Once the page has loaded, a hint comes within two seconds, whatever the network does."""
import threading, time
from chromium import open_tab

STATUS = "document.querySelector('#status').textContent"
LABEL = "document.querySelector('#hint').textContent"
USUAL = "Pull a drop in from any edge, and let go to dip."

# This gives the wait in milliseconds.
TIME_HINT = f"""(async () => {{
  const started = performance.now();
  document.querySelector("#hint").click();
  while ({LABEL} == "Hint" && performance.now() - started < 5000) {{
    await new Promise(requestAnimationFrame);
  }}
  return performance.now() - started;
}})()"""


def expect_hint(tab, answer):
    wait = tab.run(TIME_HINT)
    assert wait < 2000, f"after {wait:.0f} ms, the status is {tab.run(STATUS)}"
    assert tab.run(STATUS).startswith(answer), tab.run(STATUS)


def press_escape(tab):
    for kind in ["keyDown", "keyUp"]:
        tab.call("Input.dispatchKeyEvent", type=kind, key="Escape", code="Escape")
    tab.let_frames_pass()


# Each network holds what it holds until this is set.
restored = threading.Event()


def hanging(request):
    restored.wait()
    request.serve()


with open_tab() as tab:
    tab.visit("/?envelope=24")
    tab.set_network(hanging)
    expect_hint(tab, "You're on par, with 7 dips to go.")
    press_escape(tab)
    for label in ["Left", "Left", "Dip 2 deep"]:
        tab.click(label)
        tab.let_frames_pass()
    expect_hint(tab, "You can finish in 7 more dips, 1 over par.")
    tab.click("Undo")
    restored.set()
    for _ in range(10):
        time.sleep(0.2)
        assert tab.run(STATUS) == USUAL and tab.run(LABEL) == "Hint", tab.run(STATUS)
