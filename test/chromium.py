"""Opens the built site in Chromium, for what a page test has no step for."""
import contextlib
import functools
import http.server
import json
import os
import shutil
import socket
import subprocess
import tempfile
import threading
import time

MODIFIERS = {"ctrl": 2, "meta": 4, "shift": 8}
KEY_CODES = {"Backspace": 8}


class Tab:
    def __init__(self, connection):
        self.pipe = connection.makefile("rwb")
        self.calls = 0
        self.session = {}
        target = self.call("Target.createTarget", url="about:blank")
        self.session = self.call("Target.attachToTarget", flatten=True, **target)

    def call(self, method, **params):
        self.calls += 1
        request = {"id": self.calls, "method": method, "params": params, **self.session}
        self.pipe.write(json.dumps(request).encode() + b"\0")
        self.pipe.flush()
        while True:
            reply = json.loads(b"".join(iter(self.read_byte, b"\0")))
            if reply.get("id") == self.calls:
                assert "error" not in reply, reply
                return reply["result"]

    def read_byte(self):
        byte = self.pipe.read(1)
        assert byte, "Chromium has stopped"
        return byte

    def run(self, script):
        """Returns the script's value, once the page has drawn what came before it."""
        drawn = "new Promise(done => requestAnimationFrame(() => setTimeout(done)))"
        for expression in [drawn, script]:
            reply = self.call(
                "Runtime.evaluate", expression=expression, awaitPromise=True, returnByValue=True
            )
            assert "exceptionDetails" not in reply, reply
        return reply["result"].get("value")

    def on(self, selector, script):
        """Runs a script in which `it` is the element."""
        return self.run(f"(it => {script})(document.querySelector({json.dumps(selector)}))")

    def visit(self, address):
        self.call("Page.navigate", url=address)
        for _ in range(600):
            with contextlib.suppress(AssertionError):
                if self.on(".desk", "it != null"):
                    return
            time.sleep(0.1)
        raise AssertionError("the page didn't open")

    def click(self, selector):
        self.on(selector, "it.scrollIntoView({ block: 'center', behavior: 'instant' })")
        box = self.on(selector, "it.getBoundingClientRect().toJSON()")
        middle = {"x": box["x"] + box["width"] / 2, "y": box["y"] + box["height"] / 2}
        for event in ["mousePressed", "mouseReleased"]:
            self.call("Input.dispatchMouseEvent", type=event, button="left", clickCount=1, **middle)

    def select(self, selector):
        self.on(selector, "{ it.focus(); it.select() }")

    def press(self, keys, commands=()):
        """Presses keys such as "ctrl+z". `commands` are the browser's own, as its menus give them."""
        *held, key = keys.split("+")
        for event in ["rawKeyDown", "keyUp"]:
            self.call(
                "Input.dispatchKeyEvent",
                type=event,
                key=key,
                windowsVirtualKeyCode=KEY_CODES.get(key) or (ord(key.upper()) if key else 0),
                modifiers=sum(MODIFIERS[name] for name in held),
                commands=list(commands) if event == "rawKeyDown" else [],
            )

    def type(self, text):
        for letter in text:
            self.call("Input.insertText", text=letter)

    def paste(self, text):
        self.run(f"navigator.clipboard.writeText({json.dumps(text)})")
        self.press("ctrl+v")


class QuietHandler(http.server.SimpleHTTPRequestHandler):
    def log_message(self, *_):
        pass


@contextlib.contextmanager
def open_tab():
    """Gives a tab at a first visit to the site that SITE names."""
    program = os.environ.get("CHROME_PATH") or shutil.which("chromium") or "google-chrome"
    handler = functools.partial(QuietHandler, directory=os.environ["SITE"])
    ours, theirs = socket.socketpair()
    ours.settimeout(120)
    with (
        http.server.ThreadingHTTPServer(("127.0.0.1", 0), handler) as server,
        tempfile.TemporaryDirectory(ignore_cleanup_errors=True) as profile,
    ):
        threading.Thread(target=server.serve_forever, daemon=True).start()
        # Chromium reads its commands from descriptor 3, and answers on 4. Root gets no sandbox.
        command = ["sh", "-c", 'exec "$@" 3<&0 4<&0', "sh", program, "--remote-debugging-pipe"]
        command += ["--headless", "--window-size=1280,1200", f"--user-data-dir={profile}"]
        command += ["--no-sandbox"] if os.geteuid() == 0 else []
        browser = subprocess.Popen(
            command, stdin=theirs, stdout=subprocess.DEVNULL, stderr=subprocess.DEVNULL
        )
        theirs.close()
        try:
            tab = Tab(ours)
            tab.call("Emulation.setFocusEmulationEnabled", enabled=True)
            clipboard = ["clipboardReadWrite", "clipboardSanitizedWrite"]
            tab.call("Browser.grantPermissions", permissions=clipboard)
            tab.visit(f"http://127.0.0.1:{server.server_port}/")
            yield tab
        finally:
            browser.terminate()
            browser.wait()
            server.shutdown()
