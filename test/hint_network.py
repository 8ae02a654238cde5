#!/usr/bin/env -S python3 -B
"""Once the page has loaded, a hint comes within two seconds, whatever the network does."""
import threading, time
from chromium import HINT_LABEL, STATUS, Handler, Tab, open_tab

USUAL = "Pull a drop in from any edge, and let go to dip."
ON_PAR = "You're on par, with 7 dips to go."


def press_escape(tab):
    for kind in ["keyDown", "keyUp"]:
        tab.call("Input.dispatchKeyEvent", type=kind, key="Escape", code="Escape")
    tab.let_frames_pass()


# Each network holds what it holds until this is set.
restored = threading.Event()


def hanging(request):
    restored.wait()
    request.serve()


def slow(seconds):
    def late(request):
        restored.wait(seconds)
        request.serve()

    return late


def stalling_halfway(request):
    request.wfile.write(b"HTTP/1.0 200 OK\r\nContent-Type: text/javascript\r\n\r\n(() => {")
    restored.wait()


def gone(request):
    pass


def not_found(request):
    request.send_error(404)


def sign_in_page(request):
    request.wfile.write(b"HTTP/1.0 200 OK\r\nContent-Type: text/html\r\n\r\n<h1>Sign in</h1>")


def failing_late(request):
    restored.wait(1.9)


def failing_then_hanging(request):
    request.server.network = hanging


NETWORKS = [hanging, stalling_halfway, gone, not_found, sign_in_page, failing_late]
NETWORKS += [failing_then_hanging] + [slow(seconds) for seconds in (0.25, 1, 1.9)]


# Aiming cancels the search while it's under way, which ends its worker.
def ask_and_cancel(tab):
    tab.run("""(async () => {
      document.querySelector("#hint").click();
      await new Promise(resolve => setTimeout(resolve, 40));
      document.querySelector(".segmented button").click();
    })()""")


with open_tab() as tab:
    # The scripts run side by side and paint in software, so a small window keeps the times true.
    size = {"width": 700, "height": 400, "deviceScaleFactor": 1, "mobile": False}
    tab.call("Emulation.setDeviceMetricsOverride", **size)
    tab.visit("/?envelope=24")
    tab.set_network(hanging)
    tab.expect_hint(ON_PAR)
    press_escape(tab)
    tab.click_each("Left", "Left", "Dip 2 deep")
    tab.expect_hint("You can finish in 7 more dips, 1 over par.")
    tab.click("Undo")
    restored.set()
    for _ in range(10):
        time.sleep(0.2)
        assert tab.run(STATUS) == USUAL and tab.run(HINT_LABEL) == "Hint", tab.run(STATUS)

    # The network goes bad before any hint, after one, or after one that was canceled.
    for number, network in enumerate(NETWORKS):
        for earlier in [None, Tab.ask_for_hint, ask_and_cancel]:
            print(f"network {number}, {network.__name__}, after {earlier and earlier.__name__}")
            tab.set_network(Handler.serve)
            tab.visit("/?envelope=24")
            if earlier:
                earlier(tab)
                press_escape(tab)
            restored.clear()
            tab.set_network(network)
            tab.expect_hint(ON_PAR)
            shown = tab.run(STATUS)
            restored.set()
            time.sleep(0.3)
            assert tab.run(STATUS) == shown and tab.run(HINT_LABEL) == "Show me", tab.run(STATUS)

    # A script that's too late for one hint is still taken, so the next needn't stand still.
    tab.set_network(Handler.serve)
    tab.visit("/?envelope=24")
    restored.clear()
    tab.set_network(slow(1))
    tab.expect_hint(ON_PAR)
    press_escape(tab)
    time.sleep(2)
    paths = []
    tab.set_network(lambda request: paths.append(request.path))
    tab.expect_hint(ON_PAR)
    assert not any(path.endswith(".js") for path in paths), "the late script was thrown away"
