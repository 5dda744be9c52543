"""Drives Chromium through its debugging pipe, for what a page test can't do."""
import base64
import functools
import http.server
import json
import os
import shutil
import signal
import subprocess
import threading
import time

TICKS = "document.querySelectorAll('.entry input:checked').length"
TICK_NEXT = "document.querySelector('.entry input:not(:checked)').click()"


class Site(http.server.SimpleHTTPRequestHandler):
    def log_message(self, *args):
        pass


class Browser:
    """Shows a page in Chromium, and kills that at the end of the `with`."""

    def __init__(self, profile, address, size=None):
        program = os.environ.get("CHROME_PATH") or shutil.which("chromium")
        sandbox = ["--no-sandbox"] if os.environ.get("STET_NO_BROWSER_SANDBOX") else []
        flags = ["--headless", *sandbox, "--disable-background-networking",
                 "--remote-debugging-pipe", f"--user-data-dir={profile}"]
        self.process = subprocess.Popen(
            ["sh", "-c", 'exec "$@" 3<&0 4>&1 >/dev/null 2>&1', "sh", program, *flags],
            stdin=subprocess.PIPE, stdout=subprocess.PIPE, start_new_session=True,
        )
        self.session, self.last_id = {}, 0
        target = self.call("Target.createTarget", url="about:blank")
        self.session = self.call("Target.attachToTarget", flatten=True, **target)
        if size:
            self.call("Emulation.setDeviceMetricsOverride",
                      width=size[0], height=size[1], deviceScaleFactor=1, mobile=False)
        self.call("Page.navigate", url=address)

    def __enter__(self):
        return self

    def __exit__(self, *problem):
        os.killpg(self.process.pid, signal.SIGKILL)
        self.process.wait()

    def send(self, method, **params):
        self.last_id += 1
        request = {"id": self.last_id, "method": method, "params": params, **self.session}
        self.process.stdin.write(json.dumps(request).encode() + b"\0")
        self.process.stdin.flush()

    def call(self, method, **params):
        self.send(method, **params)
        while (message := self.next_message()).get("id") != self.last_id:
            pass
        return message.get("result", {})

    def next_message(self):
        message = b""
        while (byte := self.process.stdout.read(1)) != b"\0":
            assert byte, "Chromium has quit"
            message += byte
        return json.loads(message)

    def run(self, code):
        """Gives None while the page is still loading."""
        answer = self.call("Runtime.evaluate", expression=code, userGesture=True)
        return answer.get("result", {}).get("value")

    def wait_for(self, condition):
        poll(lambda: self.run(f"Boolean({condition})"), lambda: f"never true: {condition}")

    def expect_ticks(self, count):
        poll(lambda: self.run(TICKS) == count,
             lambda: f"{self.run(TICKS)} tasks are ticked, and not {count}")

    def set_style(self, style):
        """Lays these rules over the page's own, in place of any that were set before."""
        self.run(f"document.adoptedStyleSheets = [new CSSStyleSheet()];"
                 f"document.adoptedStyleSheets[0].replaceSync({json.dumps(style)})")

    def screenshot(self):
        """Gives the bytes of a PNG."""
        return base64.b64decode(self.call("Page.captureScreenshot")["data"])


def poll(find, describe_problem):
    """Calls `find` until it gives something, and returns that. It fails after 30 seconds."""
    deadline = time.monotonic() + 30
    while not (found := find()):
        assert time.monotonic() < deadline, describe_problem()
        time.sleep(0.1)
    return found


def serve_site():
    """Serves the built site until the script ends, and returns its address."""
    site = functools.partial(Site, directory=os.environ["SITE"])
    server = http.server.ThreadingHTTPServer(("127.0.0.1", 0), site)
    threading.Thread(target=server.serve_forever, daemon=True).start()
    return f"http://127.0.0.1:{server.server_port}/"
