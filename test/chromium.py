"""Drives the built page in Chromium, for the scripts beside this file.

Stet's page tests can neither read the accessibility tree nor change the browser's text size.
"""
import collections
import fcntl
import functools
import http.server
import json
import os
import shutil
import subprocess
import tempfile
import threading
import time

Node = collections.namedtuple("Node", "role name description")


class QuietFiles(http.server.SimpleHTTPRequestHandler):
    def log_message(self, *_):
        pass


class Browser:
    """A browser with one tab and nothing saved, and a server for the site in $SITE."""

    def __enter__(self):
        files = functools.partial(QuietFiles, directory=os.environ["SITE"])
        self.server = http.server.ThreadingHTTPServer(("127.0.0.1", 0), files)
        threading.Thread(target=self.server.serve_forever, daemon=True).start()
        self.address = f"http://127.0.0.1:{self.server.server_port}/"
        self.profile = tempfile.TemporaryDirectory(ignore_cleanup_errors=True)
        self.start_chromium()
        self.session = None
        target = self.send("Target.createTarget", url="about:blank")
        self.session = self.send("Target.attachToTarget", flatten=True, **target)["sessionId"]
        stillness = {"name": "prefers-reduced-motion", "value": "reduce"}
        self.send("Emulation.setEmulatedMedia", features=[stillness])
        return self

    def __exit__(self, *_):
        # Chromium quits when its pipe closes.
        self.commands.close()
        self.process.wait(30)
        self.server.shutdown()
        self.profile.cleanup()

    def start_chromium(self):
        (commands_in, commands_out), (replies_in, replies_out) = os.pipe(), os.pipe()

        # Chromium reads its commands from descriptor 3, and replies on 4.
        def connect():
            ends = [fcntl.fcntl(end, fcntl.F_DUPFD, 5) for end in (commands_in, replies_out)]
            os.dup2(ends[0], 3)
            os.dup2(ends[1], 4)

        names = [os.environ.get("CHROME_PATH", ""), "chromium", "chromium-browser", "google-chrome"]
        program = next(filter(None, map(shutil.which, names)))
        flags = ["--headless", "--hide-scrollbars", "--remote-debugging-pipe"]
        flags.append(f"--user-data-dir={self.profile.name}")
        if os.geteuid() == 0:
            flags.append("--no-sandbox")  # It won't start as root otherwise.
        self.process = subprocess.Popen(
            [program, *flags], preexec_fn=connect, close_fds=False, stderr=subprocess.DEVNULL
        )
        os.close(commands_in)
        os.close(replies_out)
        self.commands, self.replies = open(commands_out, "wb", 0), open(replies_in, "rb", 0)
        self.unread, self.sent = b"", 0

    def send(self, method, **params):
        self.sent += 1
        command = {"id": self.sent, "method": method, "params": params}
        if self.session:
            command["sessionId"] = self.session
        self.commands.write(json.dumps(command).encode() + b"\0")
        while True:
            while b"\0" not in self.unread:
                more = self.replies.read(1 << 20)
                assert more, "Chromium has gone"
                self.unread += more
            message, self.unread = self.unread.split(b"\0", 1)
            reply = json.loads(message)
            if reply.get("id") == self.sent:
                assert "result" in reply, reply
                return reply["result"]

    def run(self, function, *arguments):
        """Calls a JavaScript function in the page, and gives its result."""
        call = f"({function})(...{json.dumps(arguments)})"
        reply = self.send("Runtime.evaluate", expression=call, returnByValue=True, awaitPromise=True)
        assert "exceptionDetails" not in reply, reply
        return reply["result"].get("value")

    def settle(self):
        self.run("() => new Promise(done => requestAnimationFrame(() => setTimeout(done)))")

    def load(self):
        self.run("() => { window.isLeaving = true }")
        self.send("Page.navigate", url=self.address)
        deadline = time.monotonic() + 60
        while not self.run("() => !window.isLeaving && !!document.querySelector('main h1')"):
            assert time.monotonic() < deadline, "the page didn't load"
            time.sleep(0.02)
        self.settle()

    def start_from(self, save):
        """Opens the page with nothing saved but this text, if any."""
        self.load()
        self.run("() => localStorage.clear()")
        if save is not None:
            self.run("save => localStorage.setItem('mistaken-for-the-admiral', save)", save)
        self.load()

    def resize(self, width, height):
        self.send(
            "Emulation.setDeviceMetricsOverride",
            width=width,
            height=height,
            deviceScaleFactor=1,
            mobile=False,
        )

    def set_text_size(self, pixels):
        """Changes the browser's own setting, which a media query's rem follows too."""
        self.send("Page.setFontSizes", fontSizes={"standard": pixels})

    def press(self, *labels):
        """Presses each control in turn, by its whole label, or a tab by its place's name."""
        for label in labels:
            self.run(
                """label => [...document.querySelectorAll("button, input, .place-name")]
                  .findLast(it => (it.ariaLabel ?? it.textContent.trim()) == label).click()""",
                label,
            )
            self.settle()

    def tree(self):
        """The accessibility tree's nodes, in reading order. A picture is told by its name alone."""
        nodes = self.send("Accessibility.getFullAXTree")["nodes"]
        by_id = {node["nodeId"]: node for node in nodes}

        def walk(node):
            role, name, description = (
                node.get(part, {}).get("value", "") for part in ("role", "name", "description")
            )
            if not node["ignored"]:
                yield Node(role, name, description)
            if role not in ("image", "StaticText"):
                for child in node.get("childIds", []):
                    yield from walk(by_id[child])

        return list(walk(nodes[0]))

    def heard(self):
        """All that a screen reader reads, from the top of the page or the open dialog."""
        pieces = [node.name for node in self.tree() if node.role in ("image", "StaticText")]
        return " ".join(" ".join(pieces).split())
