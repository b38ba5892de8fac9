"""Drives the built page in a real Chromium, for what a page test can't do, such as killing it."""
import contextlib
import functools
import http.server
import json
import os
import select
import shutil
import signal
import subprocess
import threading
import time


class Files(http.server.SimpleHTTPRequestHandler):
    def log_message(self, *_):
        pass


def serve(site):
    """Serves a folder until this script ends, and returns its address."""
    server = http.server.ThreadingHTTPServer(("127.0.0.1", 0), functools.partial(Files, directory=site))
    threading.Thread(target=server.serve_forever, daemon=True).start()
    return f"http://127.0.0.1:{server.server_port}/"


def wait_until(is_true, complaint):
    deadline = time.monotonic() + 20
    while not is_true():
        assert time.monotonic() < deadline, complaint
        time.sleep(0.05)


class Browser:
    """A browser with one tab. It's killed, as in a crash, at the end of its `with`."""

    def __init__(self, profile):
        program = os.environ.get("CHROME_PATH") or os.environ.get("CHROME") or shutil.which("chromium")
        # Chromium takes DevTools' commands on descriptor 3, and answers on 4.
        self.process = subprocess.Popen(
            ["sh", "-c", 'exec "$@" 3<&0 4>&1 >/dev/null 2>&1', "sh", program, "--headless",
             "--no-sandbox", "--remote-debugging-pipe", f"--user-data-dir={profile}", "about:blank"],
            stdin=subprocess.PIPE, stdout=subprocess.PIPE, bufsize=0, start_new_session=True)
        self.unread, self.last_id, self.session = b"", 0, {}

    def __enter__(self):
        self.target = self.send("Target.createTarget", url="about:blank")["targetId"]
        self.session = self.send("Target.attachToTarget", targetId=self.target, flatten=True)
        self.send("Page.enable")
        return self

    def __exit__(self, *_):
        with contextlib.suppress(ProcessLookupError):
            os.killpg(self.process.pid, signal.SIGKILL)
        self.process.wait()

    def quit(self):
        """Closes the browser properly, so that all its storage is on the disk."""
        self.session = {}
        self.send("Browser.close")
        self.process.wait(60)

    def send(self, method, **params):
        self.last_id += 1
        command = {"id": self.last_id, "method": method, "params": params, **self.session}
        self.process.stdin.write(json.dumps(command).encode() + b"\0")
        while True:
            while b"\0" not in self.unread:
                assert select.select([self.process.stdout], [], [], 60)[0], f"{method} had no answer"
                piece = self.process.stdout.read(1 << 16)
                assert piece, "Chromium has ended"
                self.unread += piece
            text, self.unread = self.unread.split(b"\0", 1)
            answer = json.loads(text)
            if answer.get("id") == self.last_id:
                assert "result" in answer, answer
                return answer["result"]

    def run(self, script):
        answer = self.send("Runtime.evaluate", expression=script, returnByValue=True, awaitPromise=True)
        assert "exceptionDetails" not in answer, answer
        return answer["result"].get("value")

    def wait_for(self, condition):
        wait_until(lambda: self.run(f"!!({condition})"), f"The page never had {condition}")

    def visit(self, address):
        self.send("Page.navigate", url=address)
        self.wait_for(f"location.href == {json.dumps(address)} && document.readyState == 'complete'")

    def texts(self, selector):
        found = self.run(f"[...document.querySelectorAll({json.dumps(selector)})].map(it => it.innerText)")
        return [" ".join(text.split()) for text in found]

    def click(self, label):
        """Clicks the last button whose label begins with this, once there is one, and lets the page draw."""
        button = f"""[...document.querySelectorAll("button:enabled")].findLast(it =>
            (it.ariaLabel ?? it.innerText).trim().startsWith({json.dumps(label)}))"""
        self.wait_for(button)
        self.run(f"{button}.click(); new Promise(requestAnimationFrame)")
