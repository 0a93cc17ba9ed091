"""Drives the built site in a Chromium that can be killed, which a page test can't do."""
import functools
import http.server
import json
import os
import shutil
import signal
import subprocess
import threading
import time

PROGRAM = os.environ.get("CHROME_PATH") or os.environ.get("CHROME") or shutil.which("chromium")


class QuietHandler(http.server.SimpleHTTPRequestHandler):
    def log_message(self, *_):
        pass


def serve(folder):
    """Serves the folder until the script ends, and returns its address."""
    handler = functools.partial(QuietHandler, directory=folder)
    server = http.server.ThreadingHTTPServer(("127.0.0.1", 0), handler)
    threading.Thread(target=server.serve_forever, daemon=True).start()
    return f"http://127.0.0.1:{server.server_port}/"


class Browser:
    """Leaving its `with` block kills it, unless it has quit."""

    def __init__(self, profile):
        # The DevTools protocol is spoken on descriptors 3 and 4.
        shell = ["sh", "-c", 'exec "$@" 3<&0 4>&1 </dev/null >/dev/null 2>&1', "sh"]
        flags = ["--headless", "--no-sandbox", "--remote-debugging-pipe"]
        self.process = subprocess.Popen(
            [*shell, PROGRAM, *flags, f"--user-data-dir={profile}"],
            stdin=subprocess.PIPE,
            stdout=subprocess.PIPE,
            start_new_session=True,
        )
        self.unread = b""
        self.calls = 0

    def __enter__(self):
        return self

    def __exit__(self, *_):
        if self.process.poll() is None:
            os.killpg(self.process.pid, signal.SIGKILL)
            self.process.wait()

    def quit(self):
        self.call("Browser.close")
        self.process.wait()

    def call(self, method, session=None, **params):
        self.calls += 1
        request = {"id": self.calls, "method": method, "params": params}
        if session:
            request["sessionId"] = session
        self.process.stdin.write(json.dumps(request).encode() + b"\0")
        self.process.stdin.flush()
        while True:
            while b"\0" not in self.unread:
                more = self.process.stdout.read1()
                assert more, "Chromium has stopped"
                self.unread += more
            message, self.unread = self.unread.split(b"\0", 1)
            reply = json.loads(message)
            if reply.get("id") == self.calls:
                return reply.get("result", {})

    def open(self, address):
        target = self.call("Target.createTarget", url="about:blank")["targetId"]
        attached = self.call("Target.attachToTarget", targetId=target, flatten=True)
        tab = Tab(self, attached["sessionId"])
        self.call("Page.navigate", tab.session, url=address)
        tab.wait_for(f"location.href == {json.dumps(address)}")
        return tab


class Tab:
    def __init__(self, browser, session):
        self.browser, self.session = browser, session

    def run(self, script):
        options = {"awaitPromise": True, "returnByValue": True}
        reply = self.browser.call("Runtime.evaluate", self.session, expression=script, **options)
        assert "exceptionDetails" not in reply, reply["exceptionDetails"]
        return reply.get("result", {}).get("value")

    def wait_for(self, script):
        deadline = time.monotonic() + 60
        while not (answer := self.run(script)):
            assert time.monotonic() < deadline, (script, self.run("document.body.innerText"))
            time.sleep(0.02)
        return answer

    def click(self, *labels):
        for label in labels:
            control = f"""[...document.querySelectorAll("a, button:enabled")].find(it =>
                [it.ariaLabel, ...it.innerText.split("\\n")].includes({json.dumps(label)}))"""
            self.wait_for(f"!!{control}")
            self.run(f"{control}.click()")

    def type(self, selector, text):
        field = f"document.querySelector({json.dumps(selector)})"
        self.wait_for(f"!!{field}")
        self.run(f"{field}.focus()")
        self.browser.call("Input.insertText", self.session, text=text)

    def texts(self, selector):
        """Waits until there's a match, and reads each one."""
        matches = f"[...document.querySelectorAll({json.dumps(selector)})]"
        return self.wait_for(f"{matches}.map(it => it.innerText.trim())")

    def wait_to_see(self, words):
        self.wait_for(f"document.body.innerText.includes({json.dumps(words)})")
