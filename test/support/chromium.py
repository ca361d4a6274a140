"""Serves the built site on the loopback address, and drives Chromium through its DevTools pipe."""
import contextlib
import fcntl
import functools
import http.server
import json
import os
import shutil
import subprocess
import tempfile
import threading
import time

PATIENCE_SECONDS = 90


def wait_for(what, look):
    deadline = time.monotonic() + PATIENCE_SECONDS
    while not (found := look()):
        assert time.monotonic() < deadline, f"gave up waiting for {what}"
        time.sleep(0.05)
    return found


class Refused(Exception):
    """Chromium didn't carry out a command."""


class Tab:
    def __init__(self, commands, replies, server, downloads):
        self.commands, self.replies, self.server = commands, replies, server
        self.address, self.downloads = f"http://127.0.0.1:{server.server_port}", downloads
        self.unread, self.last_id, self.session = b"", 0, {}
        self.send("Browser.setDownloadBehavior", behavior="allow", downloadPath=downloads)
        target = self.send("Target.createTarget", url="about:blank")
        self.session = self.send("Target.attachToTarget", flatten=True, **target)
        self.send("Page.enable")

    def send(self, method, **params):
        self.last_id += 1
        command = {"id": self.last_id, "method": method, "params": params, **self.session}
        self.commands.write(json.dumps(command).encode() + b"\0")
        self.commands.flush()
        while True:
            while b"\0" not in self.unread:
                more = self.replies.read1(1 << 20)
                assert more, "Chromium has gone"
                self.unread += more
            message, self.unread = self.unread.split(b"\0", 1)
            reply = json.loads(message)
            if reply.get("id") == self.last_id:
                if "error" in reply:
                    raise Refused(reply)
                return reply["result"]

    def run(self, script):
        reply = self.send(
            "Runtime.evaluate", expression=script, awaitPromise=True, returnByValue=True
        )
        assert "exceptionDetails" not in reply, reply
        return reply["result"].get("value")

    def navigate(self, method, **params):
        """Waits for another document to show, whether it's loaded or the browser had kept it."""
        before = self.run("performance.timeOrigin")
        self.send(method, **params)
        shows = f"performance.timeOrigin != {before} && !!document.querySelector('button, pre')"

        def has_arrived():
            with contextlib.suppress(Refused):  # No document answers while one replaces another.
                return self.run(shows)

        wait_for("the page", has_arrived)

    def visit(self, path):
        self.navigate("Page.navigate", url=self.address + path)

    def visit_another_site(self):
        """To the browser, this server is a different site under a different name."""
        elsewhere = self.address.replace("127.0.0.1", "localhost")
        self.navigate("Page.navigate", url=f"{elsewhere}/licenses.txt")

    def reload(self):
        self.navigate("Page.reload")

    def go(self, steps):
        """Jumps through the history, where -1 is Back and 1 is Forward."""
        history = self.send("Page.getNavigationHistory")
        entry = history["entries"][history["currentIndex"] + steps]
        self.navigate("Page.navigateToHistoryEntry", entryId=entry["id"])

    def texts(self, selector):
        matches = f"[...document.querySelectorAll({json.dumps(selector)})]"
        return self.run(f"{matches}.map(it => it.textContent.trim())")

    def type(self, field, text):
        wait_for(f"the field {field}", lambda: self.texts(f"#{field}"))
        self.run(f"{{ const it = document.getElementById('{field}'); it.focus(); it.select() }}")
        self.send("Input.insertText", text=text)

    def click(self, label):
        """Uses the mouse, since a browser allows sound only after a real click."""
        x, y = wait_for(f"a button called {label}", lambda: self.run(f"""{{
          const button = [...document.querySelectorAll("button")]
            .find(it => (it.ariaLabel ?? it.textContent.trim()) == {json.dumps(label)})
          button?.scrollIntoView({{ block: "center", behavior: "instant" }})
          const box = button?.getBoundingClientRect()
          box && [box.x + box.width / 2, box.y + box.height / 2]
        }}"""))
        for kind in ["mousePressed", "mouseReleased"]:
            self.send("Input.dispatchMouseEvent", type=kind, x=x, y=y, button="left", clickCount=1)


class Server(http.server.ThreadingHTTPServer):
    def __init__(self, site):
        super().__init__(("127.0.0.1", 0), functools.partial(QuietHandler, directory=site))
        self.is_answering = threading.Event()
        self.is_answering.set()

    @contextlib.contextmanager
    def stalled(self):
        """Holds back each request until the block ends, or for 30 seconds."""
        self.is_answering.clear()
        try:
            yield
        finally:
            self.is_answering.set()


class QuietHandler(http.server.SimpleHTTPRequestHandler):
    def do_GET(self):
        self.server.is_answering.wait(30)
        with contextlib.suppress(ConnectionError):  # The page may have given up.
            super().do_GET()

    def end_headers(self):
        self.send_header("Cache-Control", "no-cache")  # Or the browser guesses from a file's age.
        super().end_headers()

    def log_message(self, *_):
        pass


def start_chromium(profile):
    """Returns the process, and the pipes that it reads commands from and writes replies to."""
    names = [os.environ.get("CHROME_PATH", ""), "chromium", "chromium-browser", "google-chrome"]
    program = next(filter(None, map(shutil.which, names)), None)
    assert program, "Chromium isn't on PATH"
    flags = [
        "--headless",
        "--remote-debugging-pipe",
        "--mute-audio",
        "--autoplay-policy=document-user-activation-required",
        "--disable-background-networking",
        "--window-size=1280,900",
        f"--user-data-dir={profile}",
    ]
    if os.geteuid() == 0:
        flags.append("--no-sandbox")  # Chromium has no sandbox for root.

    (its_commands, commands), (replies, its_replies) = os.pipe(), os.pipe()

    def use_descriptors_3_and_4():
        ends = [fcntl.fcntl(end, fcntl.F_DUPFD_CLOEXEC, 10) for end in (its_commands, its_replies)]
        os.dup2(ends[0], 3)
        os.dup2(ends[1], 4)

    process = subprocess.Popen(
        [program, *flags],
        preexec_fn=use_descriptors_3_and_4,
        close_fds=False,
        stderr=subprocess.DEVNULL,
    )
    os.close(its_commands)
    os.close(its_replies)
    return process, open(commands, "wb"), open(replies, "rb")


@contextlib.contextmanager
def open_tab():
    server = Server(os.environ["SITE"])
    threading.Thread(target=server.serve_forever, daemon=True).start()
    with tempfile.TemporaryDirectory(ignore_cleanup_errors=True) as folder:
        process, commands, replies = start_chromium(f"{folder}/profile")
        try:
            yield Tab(commands, replies, server, folder)
        finally:
            commands.close()  # Chromium ends when its pipe does.
            with contextlib.suppress(subprocess.TimeoutExpired):
                process.wait(10)
            process.kill()
            server.shutdown()


def run_cases(cases, prepare):
    """Gives each case a new browser, so that none depends on those before it."""
    for case in cases:
        with open_tab() as tab:
            prepare(tab)
            case(tab)
