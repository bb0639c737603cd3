"""Opens the built page in Chromium, for the scripts beside this file."""
import contextlib, functools, http.server, json, os, select, shutil, subprocess, sys, tempfile
import threading

CHROMIUM = os.environ.get("CHROME_PATH") or os.environ.get("CHROME") or shutil.which("chromium")
FLAGS = "--headless --no-sandbox --remote-debugging-pipe --window-size=900,700".split()


class Files(http.server.SimpleHTTPRequestHandler):
    def log_message(self, *_):
        pass


class Tab:
    """Chromium's one tab, driven by the DevTools protocol."""

    def __init__(self, chromium):
        self.chromium, self.last_id, self.unread, self.session = chromium, 0, b"", {}
        target = self.call("Target.createTarget", url="about:blank")["targetId"]
        self.session = self.call("Target.attachToTarget", targetId=target, flatten=True)

    def call(self, method, **params):
        self.last_id += 1
        session = {} if method.startswith("Browser.") else self.session
        message = {"id": self.last_id, "method": method, "params": params, **session}
        self.chromium.stdin.write(json.dumps(message).encode() + b"\0")
        while True:
            while b"\0" not in self.unread:
                assert select.select([self.chromium.stdout], [], [], 120)[0], f"no reply to {params}"
                piece = self.chromium.stdout.read(1 << 20)
                assert piece, "Chromium has gone"
                self.unread += piece
            text, self.unread = self.unread.split(b"\0", 1)
            reply = json.loads(text)
            if reply.get("id") == self.last_id:
                assert "error" not in reply, reply
                return reply["result"]

    def run(self, script):
        reply = self.call("Runtime.evaluate", expression=script, awaitPromise=True)
        assert "exceptionDetails" not in reply, reply
        return reply["result"].get("value")

    def wait_for_frame(self):
        self.run("new Promise(requestAnimationFrame)")

    def wait_until(self, condition):
        for _ in range(3600):
            if self.run(condition):
                return
            self.wait_for_frame()
        raise AssertionError(f"this never came true: {condition}")

    def press(self, *keys):
        for key in keys:
            for step in ["keyDown", "keyUp"]:
                self.call("Input.dispatchKeyEvent", type=step, key=key)


@contextlib.contextmanager
def open_game(flags=()):
    site = functools.partial(Files, directory=os.environ["SITE"])
    server = http.server.ThreadingHTTPServer(("127.0.0.1", 0), site)
    threading.Thread(target=server.serve_forever, daemon=True).start()
    with tempfile.TemporaryDirectory(ignore_cleanup_errors=True) as profile:
        # Chromium reads commands from descriptor 3 and replies on 4. It ends when they're closed.
        command = ["sh", "-c", 'exec "$@" 3<&0 4>&1 </dev/null >/dev/null 2>&1', "sh", CHROMIUM]
        with subprocess.Popen(
            [*command, *FLAGS, *flags, f"--user-data-dir={profile}"],
            stdin=subprocess.PIPE, stdout=subprocess.PIPE, bufsize=0,
        ) as chromium:
            tab = Tab(chromium)
            tab.call("Page.navigate", url=f"http://127.0.0.1:{server.server_port}/")
            tab.wait_until("document.querySelector('#branch') != null")
            yield tab


def skip_without_chromium():
    if not CHROMIUM:
        with open(os.environ["SKIP_FILE"], "w") as reason:
            reason.write("there's no Chromium")
        sys.exit()
