"""What the scripts use to drive Chromium, for what a page test can't do."""
import contextlib, json, shutil, subprocess, tempfile
from built_server import URL, wait_for


class Tab:
    def __init__(self, browser):
        self.browser, self.count, self.unread, self.session = browser, 0, b"", {}
        target = self.send("Target.createTarget", url="about:blank")
        self.session = self.send("Target.attachToTarget", **target, flatten=True)
        self.send("Network.enable")
        self.send("Emulation.setDeviceMetricsOverride", width=1280, height=800, deviceScaleFactor=1, mobile=False)

    def send(self, method, **params):
        self.count += 1
        command = {"id": self.count, "method": method, "params": params} | self.session
        self.browser.stdin.write(json.dumps(command).encode() + b"\0")
        while True:
            while b"\0" not in self.unread:
                more = self.browser.stdout.read(1 << 16)
                assert more, "Chromium has stopped"
                self.unread += more
            message, self.unread = self.unread.split(b"\0", 1)
            if (reply := json.loads(message)).get("id") == self.count:
                assert "result" in reply, reply
                return reply["result"]

    def run(self, script):
        reply = self.send("Runtime.evaluate", expression=script, returnByValue=True)
        assert "exceptionDetails" not in reply, reply
        return reply["result"].get("value")

    def visit(self, client, path):
        """Opens a screen as that client, and waits until its script is following changes."""
        # An open page would reload itself on seeing another account's cookie.
        self.send("Page.navigate", url="about:blank")
        wait_for("a blank tab", lambda: self.run("location.href") == "about:blank")
        for cookie in client.cookies:
            self.send("Network.setCookie", name=cookie.name, value=cookie.value, url=URL, secure=cookie.secure)
        self.send("Page.navigate", url=URL + path)
        fetched = "performance.getEntriesByType('resource').map(it => it.name)"
        wait_for(path, lambda: f"{URL}/_calls/live" in self.run(fetched))

    def wait_to_see(self, words):
        wait_for(words, lambda: words in self.run("document.body?.innerText ?? ''"))

    def box(self, selector):
        element = f"document.querySelector({json.dumps(selector)})"
        return self.run(f"{element}.scrollIntoView({{block: 'nearest'}}), {element}.getBoundingClientRect().toJSON()")

    def mouse(self, kind, x, y, **more):
        self.send("Input.dispatchMouseEvent", type=f"mouse{kind}", x=x, y=y, **more)

    def hover(self, selector):
        box = self.box(selector)
        middle = box["x"] + box["width"] / 2, box["y"] + box["height"] / 2
        self.mouse("Moved", *middle)
        return middle

    def click(self, selector):
        middle = self.hover(selector)
        for kind in ["Pressed", "Released"]:
            self.mouse(kind, *middle, button="left", clickCount=1)


@contextlib.contextmanager
def open_tab():
    program = shutil.which("chromium") or shutil.which("google-chrome")
    assert program, "this needs chromium or google-chrome on the PATH"
    with tempfile.TemporaryDirectory(ignore_cleanup_errors=True) as profile:
        # It only opens this app, and can't have its sandbox as root or in most containers.
        flags = ["--headless", "--no-sandbox", "--no-proxy-server", "--disable-background-networking"]
        flags += ["--remote-debugging-pipe", f"--user-data-dir={profile}"]
        # It takes commands on descriptor 3, and replies on 4.
        command = ["sh", "-c", 'exec "$@" 3<&0 4>&1 </dev/null >/dev/null 2>&1', "sh", program, *flags]
        with subprocess.Popen(command, stdin=subprocess.PIPE, stdout=subprocess.PIPE, bufsize=0) as browser:
            yield Tab(browser)  # It stops when its pipes are closed.
