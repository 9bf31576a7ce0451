"""Opens the built site in a headless Chromium, and drives it through the DevTools pipe."""
import functools
import http.server
import json
import os
import select
import shutil
import subprocess
import tempfile
import threading
import time

PATIENCE_SECONDS = 120


class QuietFiles(http.server.SimpleHTTPRequestHandler):
    def log_message(self, *_):
        pass


def find_program():
    names = [os.environ.get("CHROME_PATH"), "chromium", "chromium-browser", "google-chrome"]
    for name in filter(None, names):
        if shutil.which(name):
            return shutil.which(name)
    raise RuntimeError("Chromium isn't on PATH")


class Chromium:
    def __init__(self, site):
        program = find_program()
        files = functools.partial(QuietFiles, directory=site)
        self.server = http.server.ThreadingHTTPServer(("127.0.0.1", 0), files)
        threading.Thread(target=self.server.serve_forever, daemon=True).start()

        self.profile = tempfile.mkdtemp()
        flags = ["--headless", "--mute-audio", "--remote-debugging-pipe", "--window-size=1280,900"]
        flags += ["--disable-background-networking", f"--user-data-dir={self.profile}"]
        if os.environ.get("STET_NO_BROWSER_SANDBOX") == "1":
            flags.append("--no-sandbox")

        # Chromium takes commands on descriptor 3 and answers on 4. It quits when they're closed.
        self.process = subprocess.Popen(
            ["sh", "-c", 'exec "$@" 3<&0 4>&1 </dev/null >/dev/null 2>&1', "sh", program, *flags],
            stdin=subprocess.PIPE,
            stdout=subprocess.PIPE,
            bufsize=0,
        )
        self.unread = b""
        self.last_id = 0

    def close(self):
        self.process.stdin.close()
        try:
            self.process.wait(10)
        except subprocess.TimeoutExpired:
            self.process.kill()
            self.process.wait()
        self.process.stdout.close()
        self.server.shutdown()
        self.server.server_close()
        shutil.rmtree(self.profile, ignore_errors=True)

    def call(self, method, session=None, **params):
        self.last_id += 1
        command = {"id": self.last_id, "method": method, "params": params}
        if session:
            command["sessionId"] = session
        self.process.stdin.write(json.dumps(command).encode() + b"\0")
        while (reply := self.next_message()).get("id") != self.last_id:
            pass
        if "error" in reply:
            raise RuntimeError(f"{method}: {reply['error']}")
        return reply["result"]

    def next_message(self):
        while b"\0" not in self.unread:
            is_ready = select.select([self.process.stdout], [], [], PATIENCE_SECONDS)[0]
            more = is_ready and self.process.stdout.read(1 << 20)
            if not more:
                raise RuntimeError("Chromium stopped answering")
            self.unread += more
        message, self.unread = self.unread.split(b"\0", 1)
        return json.loads(message)


class Tab:
    """The page, where `first_script` has run before any of its own code.

    Its storage is empty, unless it's `beside` another tab, and shares that one's.
    """

    def __init__(self, browser, first_script="", beside=None):
        self.browser = browser
        self.profile = beside.profile if beside else browser.call("Target.createBrowserContext")
        target = browser.call("Target.createTarget", url="about:blank", **self.profile)
        self.session = browser.call("Target.attachToTarget", flatten=True, **target)["sessionId"]
        self.call("Page.enable")
        self.call("Page.addScriptToEvaluateOnNewDocument", source=first_script)
        self.call("Page.navigate", url=f"http://127.0.0.1:{browser.server.server_port}/")
        if not self.becomes_true("document.querySelector('.stage') != null"):
            raise RuntimeError("the page didn't load")

    def close(self):
        self.browser.call("Target.disposeBrowserContext", **self.profile)

    def call(self, method, **params):
        return self.browser.call(method, self.session, **params)

    def run(self, code):
        reply = self.call("Runtime.evaluate", expression=code, awaitPromise=True, returnByValue=True)
        if "exceptionDetails" in reply:
            raise RuntimeError(f"{code}: {reply['result'].get('description')}")
        return reply["result"].get("value")

    def becomes_true(self, code):
        deadline = time.monotonic() + PATIENCE_SECONDS / 4
        while not self.run(code):
            if time.monotonic() > deadline:
                return False
            time.sleep(0.02)
        return True

    def press(self, key, released_as=None):
        code = f"Key{key.upper()}"
        self.call("Input.dispatchKeyEvent", type="keyDown", code=code, key=key)
        self.call("Input.dispatchKeyEvent", type="keyUp", code=code, key=released_as or key)

    def type(self, text):
        for letter in text:
            self.call("Input.dispatchKeyEvent", type="keyDown", key=letter, text=letter)
            self.call("Input.dispatchKeyEvent", type="keyUp", key=letter)

    def click(self, label):
        box = self.run(f"{labeled(label)}.getBoundingClientRect().toJSON()")
        middle = {"x": box["x"] + box["width"] / 2, "y": box["y"] + box["height"] / 2}
        for kind in ["mousePressed", "mouseReleased"]:
            self.call("Input.dispatchMouseEvent", type=kind, button="left", clickCount=1, **middle)

    def slide(self, label, value):
        self.run(f"{labeled(label)}.value = {value}")
        self.run(f"{labeled(label)}.dispatchEvent(new Event('input', {{ bubbles: true }}))")


def labeled(label):
    return f"""[...document.querySelectorAll('button, input, [role=button]')]
        .find(each => (each.ariaLabel ?? each.textContent) == {json.dumps(label)})"""
