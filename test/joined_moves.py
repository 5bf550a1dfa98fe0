#!/usr/bin/env python3
"""Drags Remove around three sensors within one frame, on the built page.

A browser joins a frame's moves into one event. A page test's moves are never joined, so this drives
Chromium itself.
"""
import functools, http.server, json, os, shutil, signal, subprocess, tempfile, threading, time

ROW = {
    "land": {"stations": [{"x": 100 * k, "y": 0} for k in range(6)], "hills": [], "range": 170},
    "sharing": "one_each",
    "interval": 14,
    "origin": {"scene": "empty", "seed": 1, "is_upright": False, "is_touched": True},
}

# Drawing in software is slow, and nothing here looks at the picture.
SETUP = f"""
localStorage.setItem("layout", {json.dumps(json.dumps(ROW))});
GPUQueue.prototype.submit = () => {{}};
var mostJoined = 0;
addEventListener("pointermove", e => mostJoined = Math.max(mostJoined, e.getCoalescedEvents().length));
"""


class Site(http.server.SimpleHTTPRequestHandler):
    def log_message(self, *_):
        pass


class Tab:
    def __init__(self, profile):
        program = os.environ.get("CHROME_PATH") or os.environ.get("CHROME") or shutil.which("chromium")
        flags = ["--headless", "--no-sandbox", "--remote-debugging-pipe", f"--user-data-dir={profile}",
                 "--enable-unsafe-webgpu", "--use-webgpu-adapter=swiftshader", "--use-angle=swiftshader",
                 "--enable-features=Vulkan", "--use-vulkan=swiftshader"]
        self.browser = subprocess.Popen(
            ["sh", "-c", 'exec "$@" 3<&0 4>&1 </dev/null >/dev/null 2>&1', "sh", program, *flags],
            stdin=subprocess.PIPE, stdout=subprocess.PIPE, start_new_session=True)
        self.sent, self.session = 0, {}
        target = self.call("Target.createTarget", url="about:blank")
        self.session = self.call("Target.attachToTarget", flatten=True, **target)

    def send(self, method, **params):
        self.sent += 1
        message = {"id": self.sent, "method": method, "params": params, **self.session}
        self.browser.stdin.write(json.dumps(message).encode() + b"\0")
        self.browser.stdin.flush()

    def call(self, method, **params):
        self.send(method, **params)
        while True:
            message = b""
            while (byte := self.browser.stdout.read(1)) != b"\0":
                assert byte, "Chromium has quit"
                message += byte
            if (reply := json.loads(message)).get("id") == self.sent:
                return reply["result"]

    def value(self, expression):
        return self.call("Runtime.evaluate", expression=expression, returnByValue=True)["result"].get("value")

    def wait_until(self, expression):
        while not self.value(expression):
            time.sleep(0.1)

    # At 780 by 640, a meter is half a pixel.
    def mouse(self, kind, east, south, waits=True):
        (self.call if waits else self.send)(
            "Input.dispatchMouseEvent", type=kind, x=390 + east / 2, y=300 + south / 2,
            button="left", buttons=int(kind != "mouseReleased"), clickCount=1)


def drag_around(tab, address):
    tab.call("Page.enable")
    tab.call("Emulation.setDeviceMetricsOverride", width=780, height=640, deviceScaleFactor=1, mobile=False)
    tab.call("Page.addScriptToEvaluateOnNewDocument", source=SETUP)
    tab.call("Page.navigate", url=address)
    tab.wait_until("document.querySelector('#sensors')?.textContent == '5'")
    tab.value("document.querySelector('[aria-label=Remove]').click()")
    tab.mouse("mousePressed", 100, -14)
    tab.wait_until("document.querySelector('#sensors').textContent == '4'")

    # The moves pile up while the page is kept busy.
    tab.send("Runtime.evaluate", expression="for (const end = Date.now() + 3000; Date.now() < end;);")
    time.sleep(0.5)
    for east, south in [(100, 96), (500, 96), (500, -14)]:
        tab.mouse("mouseMoved", east, south, waits=False)
    tab.wait_until("mostJoined > 0")
    tab.mouse("mouseReleased", 500, -14)

    left = [spot["x"] for spot in json.loads(tab.value("localStorage.layout"))["land"]["stations"]]
    assert tab.value("mostJoined") > 1, "the moves weren't joined, so this tested nothing"
    assert sorted(left) == [0, 200, 300, 400], left


signal.signal(signal.SIGALRM, signal.default_int_handler)
signal.alarm(180)
server = http.server.ThreadingHTTPServer(("127.0.0.1", 0), functools.partial(Site, directory=os.environ["SITE"]))
threading.Thread(target=server.serve_forever, daemon=True).start()
with tempfile.TemporaryDirectory(ignore_cleanup_errors=True) as profile:
    tab = Tab(profile)
    try:
        drag_around(tab, f"http://127.0.0.1:{server.server_port}/")
    finally:
        os.killpg(tab.browser.pid, signal.SIGKILL)
        tab.browser.wait()
