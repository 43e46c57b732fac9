"""Serves the built site, and drives real tabs of it through Chromium's debugging pipe."""
import fcntl
import http.server
import json
import os
import shutil
import subprocess
import tempfile
import threading
import time


class Browser:
    """A Chromium with nothing saved. The page's script takes `delay` seconds to arrive."""

    def __init__(self, site, delay=0):
        class Files(http.server.SimpleHTTPRequestHandler):
            def do_GET(self):
                if self.path.endswith(".js"):
                    time.sleep(delay)
                super().do_GET()

            def log_message(self, *_):
                pass

        self.server = http.server.ThreadingHTTPServer(
            ("127.0.0.1", 0), lambda *args: Files(*args, directory=site)
        )
        threading.Thread(target=self.server.serve_forever, daemon=True).start()
        self.profile = tempfile.mkdtemp()
        (its_input, commands), (replies, its_output) = os.pipe(), os.pipe()

        def connect():
            ends = [fcntl.fcntl(end, fcntl.F_DUPFD, 100) for end in (its_input, its_output)]
            os.dup2(ends[0], 3)
            os.dup2(ends[1], 4)

        flags = ["--headless", "--remote-debugging-pipe", f"--user-data-dir={self.profile}"]
        self.process = subprocess.Popen(
            [os.environ.get("CHROME_PATH", "chromium"), "--window-size=1280,1000", *flags]
            + (["--no-sandbox"] if os.getuid() == 0 else []),
            preexec_fn=connect,
            close_fds=False,
            stderr=subprocess.DEVNULL,
        )
        os.close(its_input)
        os.close(its_output)
        self.commands, self.replies = open(commands, "wb", 0), open(replies, "rb", 0)
        self.unread, self.count, self.tabs = b"", 0, []

    def __enter__(self):
        return self

    def __exit__(self, *_):
        self.send("Browser.close")
        self.process.wait()
        self.server.shutdown()
        shutil.rmtree(self.profile, ignore_errors=True)

    def send(self, method, session=None, **params):
        self.count += 1
        message = {"id": self.count, "method": method, "params": params}
        if session:
            message["sessionId"] = session
        self.commands.write(json.dumps(message).encode() + b"\0")

    def call(self, method, session=None, **params):
        self.send(method, session, **params)
        while True:
            while b"\0" not in self.unread:
                more = self.replies.read(1 << 16)
                assert more, "Chromium has gone"
                self.unread += more
            text, self.unread = self.unread.split(b"\0", 1)
            reply = json.loads(text)
            if reply.get("id") == self.count:
                assert "error" not in reply, reply
                return reply["result"]

    def open(self, address="/"):
        return Tab(self).start(address).loaded()

    def next_visit(self):
        time.sleep(0.5)
        for tab in list(self.tabs):
            tab.close()
        return self.open()


class Tab:
    def __init__(self, browser):
        self.browser = browser
        self.id = browser.call("Target.createTarget", url="about:blank", newWindow=True)["targetId"]
        attached = browser.call("Target.attachToTarget", targetId=self.id, flatten=True)
        self.session = attached["sessionId"]
        browser.tabs.append(self)

    def call(self, method, **params):
        return self.browser.call(method, self.session, **params)

    def start(self, address):
        url = f"http://127.0.0.1:{self.browser.server.server_port}{address}"
        self.call("Page.navigate", url=url)
        return self

    def loaded(self):
        is_drawn = "location.search != '' && !!document.querySelector('.rack')"
        for _ in range(600):
            if self.run(f"!window.isLeaving && {is_drawn}"):
                return self
            time.sleep(0.05)
        raise AssertionError("the page didn't load")

    def reload(self):
        self.run("window.isLeaving = true")
        self.call("Page.reload")
        time.sleep(0.3)
        self.loaded()

    def close(self):
        self.browser.call("Target.closeTarget", targetId=self.id)
        self.browser.tabs.remove(self)

    def run(self, script):
        reply = self.call("Runtime.evaluate", expression=script, returnByValue=True)
        assert "exceptionDetails" not in reply, (script, reply)
        return reply["result"].get("value")

    def texts(self, selector):
        return self.run(f"[...document.querySelectorAll({selector!r})].map(it => it.textContent)")

    def button(self, label):
        return (
            "[...document.querySelectorAll('button, [role=tab]')].find(it =>"
            f" (it.ariaLabel ?? it.textContent).replace(' beaten', '') == {label!r})"
        )

    def click(self, *labels):
        for label in labels:
            self.run(f"{self.button(label)}.click()")

    def enter(self, selector, text, event):
        self.run(
            f"{{ const it = document.querySelector({selector!r}); it.value = {text!r};"
            f" it.dispatchEvent(new Event({event!r}, {{ bubbles: true }})) }}"
        )
