"""Opens the built site in Chromium, for the few checks that a page test can't make."""
import contextlib, fcntl, functools, http.server, json, os, shutil, subprocess, sys, tempfile
import threading, time

# What the page shows, as scripts for `Tab.run` and `Tab.wait_until`.
STATUS = "document.querySelector('#status').textContent"
DIPS = "document.querySelector('.tally dd').textContent"
HINT_LABEL = "document.querySelector('#hint').textContent"
HAS_VERDICT = "!!document.querySelector('.verdict')"


class Handler(http.server.SimpleHTTPRequestHandler):
    def do_GET(self):
        # The browser may have given up on a request that was held.
        with contextlib.suppress(ConnectionError):
            self.server.network(self)

    def serve(self):
        super().do_GET()

    def end_headers(self):
        # A cached copy would hide what the network does.
        self.send_header("Cache-Control", "no-store")
        super().end_headers()

    def log_message(self, *_):
        pass


class Tab:
    def __init__(self, commands, replies, server):
        self.commands, self.replies, self.server = commands, replies, server
        self.origin = f"http://127.0.0.1:{server.server_port}"
        self.set_network(Handler.serve)
        self.session, self.sent, self.unread = {}, 0, b""
        target = self.call("Target.createTarget", url="about:blank")["targetId"]
        self.session = self.call("Target.attachToTarget", targetId=target, flatten=True)
        self.call("Page.enable")

    def call(self, method, **params):
        self.sent += 1
        message = {"id": self.sent, "method": method, "params": params, **self.session}
        os.write(self.commands, json.dumps(message).encode() + b"\0")
        while True:
            while b"\0" not in self.unread:
                self.unread += os.read(self.replies, 1 << 20) or sys.exit("Chromium has quit")
            text, self.unread = self.unread.split(b"\0", 1)
            reply = json.loads(text)
            if reply.get("id") == self.sent:
                return reply["result"] if "result" in reply else sys.exit(f"{method}: {reply}")

    def run(self, script):
        options = {"returnByValue": True, "userGesture": True, "awaitPromise": True}
        reply = self.call("Runtime.evaluate", expression=script, **options)
        assert "exceptionDetails" not in reply, reply
        return reply["result"].get("value")

    def wait_until(self, condition, complaint):
        deadline = time.monotonic() + 30
        while not self.run(condition):
            assert time.monotonic() < deadline, complaint
            time.sleep(0.1)

    def run_before_each_page(self, script):
        self.call("Page.addScriptToEvaluateOnNewDocument", source=script)

    def reduce_motion(self):
        still = [{"name": "prefers-reduced-motion", "value": "reduce"}]
        self.call("Emulation.setEmulatedMedia", features=still)

    def keep_dips(self, number, dips):
        """Saves dips such as ["left 2", "top 1"], as if that envelope had been left half played."""
        kept = [{"edge": edge, "depth": int(depth)} for edge, depth in map(str.split, dips)]
        text = json.dumps({"dips": kept})
        self.run(f"localStorage['dips/envelope/{number}'] = {json.dumps(text)}")

    def visit(self, address):
        self.call("Page.navigate", url=self.origin + address)
        self.wait_until("document.querySelector('#envelope')?.width > 300", "the page didn't start")

    def set_network(self, answer):
        """Each later request is given to `answer`, as a Handler."""
        self.server.network = answer

    def click(self, label):
        self.run(f"""[...document.querySelectorAll("button")]
          .find(button => (button.ariaLabel ?? button.textContent) == {json.dumps(label)}).click()""")

    def click_each(self, *labels):
        """Lets the page draw after each click, which `click` doesn't."""
        for label in labels:
            self.click(label)
            self.let_frames_pass()

    def ask_for_hint(self):
        self.click("Hint")
        self.wait_until(f"{HINT_LABEL} != 'Hint'", "no answer came")

    def expect_hint(self, answer):
        """The answer has to come within two seconds. Returns the frames drawn while thinking."""
        wait, frames = self.run(f"""(async () => {{
          const started = performance.now();
          let frames = 0;
          document.querySelector("#hint").click();
          while ({HINT_LABEL} == "Hint" && performance.now() - started < 5000) {{
            await new Promise(requestAnimationFrame);
            if ({STATUS} == "Thinking…") frames += 1;
          }}
          return [performance.now() - started, frames];
        }})()""")
        status = self.run(STATUS)
        assert wait < 2000 and status.startswith(answer), f"after {wait:.0f} ms: {status}"
        return frames

    def let_frames_pass(self):
        for _ in range(3):
            self.run("new Promise(requestAnimationFrame)")


@contextlib.contextmanager
def open_tab():
    program = os.environ.get("CHROME_PATH") or shutil.which("chromium") or sys.exit("no Chromium")
    handler = functools.partial(Handler, directory=os.environ["SITE"])
    server = http.server.ThreadingHTTPServer(("127.0.0.1", 0), handler)
    threading.Thread(target=server.serve_forever, daemon=True).start()

    # Chromium reads commands from descriptor 3, and writes its replies to 4.
    (its_commands, commands), (replies, its_replies) = os.pipe(), os.pipe()
    ends = [fcntl.fcntl(end, fcntl.F_DUPFD, 10) for end in (its_commands, its_replies)]
    with tempfile.TemporaryDirectory(ignore_cleanup_errors=True) as profile:
        flags = ["--headless", "--disable-gpu", "--remote-debugging-pipe", "--window-size=1280,800"]
        flags += [f"--user-data-dir={profile}"] + (["--no-sandbox"] if os.geteuid() == 0 else [])
        browser = subprocess.Popen(
            [program, *flags],
            preexec_fn=lambda: (os.dup2(ends[0], 3), os.dup2(ends[1], 4)),
            close_fds=False,
            stderr=subprocess.DEVNULL,
        )
        for end in (*ends, its_commands, its_replies):
            os.close(end)
        try:
            yield Tab(commands, replies, server)
        finally:
            browser.terminate()
            browser.wait()
