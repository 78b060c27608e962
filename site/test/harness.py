"""Opens the built page in Chromium, for the scripts beside this file, which do what Stet's test tabs
can't. `stet test --scripts` runs each file that begins with #!, with the site's folder in SITE."""
import functools
import http.server
import json
import os
import shutil
import signal
import subprocess
import tempfile
import threading
import time
import unittest

# The sheet is 6400 units high, with its baseline at 3500, and the first nib's dot is 448.
HEIGHT, BASELINE, DOT = 6400, 3500, 448

# Where the pen is seen, a dot apart, in an alif that starts at (0, -5).
ALIF = [(0.08, -4), (0.16, -3), (0.2, -2), (0.23, -1), (0.25, 0)]


class Chromium:
    """One tab, driven by the DevTools protocol over a pipe."""

    def __init__(self, program, profile):
        # Chromium keeps its sandbox unless Stet's own page tests have been told to do without.
        sandbox = ["--no-sandbox"] if os.environ.get("STET_NO_BROWSER_SANDBOX") == "1" else []

        # Chromium reads descriptor 3 and writes 4.
        self.process = subprocess.Popen(
            ["sh", "-c", 'exec "$@" 3<&0 4>&1 </dev/null >/dev/null 2>&1', "sh", program]
            + ["--headless", *sandbox, "--disable-background-networking"]
            + ["--remote-debugging-pipe", "--window-size=1280,1000", f"--user-data-dir={profile}"],
            stdin=subprocess.PIPE,
            stdout=subprocess.PIPE,
        )
        self.calls, self.session = 0, {}
        target = self.call("Target.createTarget", url="about:blank")
        self.session = self.call("Target.attachToTarget", flatten=True, **target)

    def call(self, method, **params):
        self.calls += 1
        request = {"id": self.calls, "method": method, "params": params, **self.session}
        self.process.stdin.write(json.dumps(request).encode() + b"\0")
        self.process.stdin.flush()
        while (reply := self.receive()).get("id") != self.calls:
            pass
        assert "error" not in reply, reply
        return reply["result"]

    def receive(self):
        message = bytearray()
        while (byte := self.process.stdout.read(1)) != b"\0":
            assert byte, "Chromium has gone"
            message += byte
        return json.loads(message)

    def evaluate(self, expression):
        reply = self.call(
            "Runtime.evaluate", expression=expression, returnByValue=True, awaitPromise=True
        )
        assert "exceptionDetails" not in reply, reply
        return reply["result"].get("value")

    def wait_for(self, expression):
        deadline = time.monotonic() + 30
        while not (value := self.evaluate(expression)):
            assert time.monotonic() < deadline, f"gave up waiting for {expression}"
            time.sleep(0.05)
        return value

    def close(self):
        self.process.terminate()
        self.process.communicate()


class QuietHandler(http.server.SimpleHTTPRequestHandler):
    def log_message(self, *_):
        pass


def find_chromium():
    names = [os.environ.get("CHROME"), os.environ.get("CHROME_PATH")]
    names += ["chromium", "chromium-browser", "google-chrome"]
    found = [path for name in names if name and (path := shutil.which(name))]
    assert found, "Chromium isn't on PATH, and CHROME_PATH doesn't name it"
    return found[0]


class PageTest(unittest.TestCase):
    """Each test gets the page in a new browser, with nothing saved."""

    def setUp(self):
        handler = functools.partial(QuietHandler, directory=os.environ["SITE"])
        server = http.server.ThreadingHTTPServer(("127.0.0.1", 0), handler)
        threading.Thread(target=server.serve_forever, daemon=True).start()
        self.addCleanup(server.server_close)
        self.addCleanup(server.shutdown)
        profile = tempfile.mkdtemp()
        self.addCleanup(shutil.rmtree, profile, ignore_errors=True)
        self.tab = Chromium(find_chromium(), profile)
        self.addCleanup(self.tab.close)
        self.tab.call("Page.navigate", url=f"http://127.0.0.1:{server.server_port}/")
        self.wait_for_script()

    def wait_for_script(self):
        # The first screen comes as HTML. The reed follows the mouse once the script has started.
        self.tab.wait_for("""
            document.querySelector('#sheet')
              ?.dispatchEvent(new PointerEvent('pointermove', {bubbles: true, pointerType: 'mouse'}));
            !!document.querySelector('#sheet .reed')""")

    def reload(self):
        self.tab.evaluate("window.isOldPage = true")
        self.tab.call("Page.reload")
        self.tab.wait_for("!window.isOldPage")
        self.wait_for_script()

    def pixels(self, places):
        """Takes places in dots from the middle of the baseline."""
        box = self.tab.evaluate("document.querySelector('#sheet').getBoundingClientRect().toJSON()")
        scale = box["height"] / HEIGHT
        middle = box["x"] + box["width"] / 2
        return [
            {"x": middle + x * DOT * scale, "y": box["y"] + (BASELINE + y * DOT) * scale}
            for x, y in places
        ]

    def point(self, kind, place, device="mouse"):
        self.tab.call(
            "Input.dispatchMouseEvent",
            type=kind,
            button="left",
            buttons=0 if kind == "mouseReleased" else 1,
            clickCount=1,
            pointerType=device,
            **self.pixels([place])[0],
        )

    def write_in_frames(self, start, frames, keeps_positions=True):
        """Sends one move for each frame. Chromium's own batches depend on timing, so these are
        made by hand, as it would make them."""
        self.point("mousePressed", start)
        for frame in frames:
            self.tab.evaluate("""{
                const move = ({x, y}, coalescedEvents) => new PointerEvent('pointermove', {
                  bubbles: true, pointerId: 1, pointerType: 'mouse', isPrimary: true, buttons: 1,
                  clientX: x, clientY: y, coalescedEvents});
                const [pixels, keeps] = %s;
                const between = keeps ? pixels.map(pixel => move(pixel, [])) : [];
                document.querySelector('#sheet').dispatchEvent(move(pixels.at(-1), between));
            }""" % json.dumps([self.pixels(frame), keeps_positions]))
        self.point("mouseReleased", frames[-1][-1])

    def texts(self, selector):
        return self.tab.evaluate(
            f"[...document.querySelectorAll('{selector}')].map(found => found.textContent.trim())"
        )

    def click(self, label):
        button = f"""[...document.querySelectorAll('button:enabled')]
            .find(button => (button.ariaLabel ?? button.textContent.trim()) == '{label}')"""
        self.tab.wait_for(f"!!{button}")
        self.tab.evaluate(f"{button}.click()")

    def hand_in(self):
        """Checks the letter, and returns its measurements."""
        self.click("Check my letter")
        self.tab.wait_for("!!document.querySelector('.verdict')")
        return self.texts("tbody tr > :last-child")

    def pale_marks(self):
        """The strokes and then the dots that the sheet shows to be traced."""
        return self.tab.evaluate("""{
            const sheet = document.querySelector('#sheet');
            const all = selector => [...sheet.querySelectorAll(selector)];
            const place = (mark, x, y) => {
              const toSheet = sheet.getScreenCTM().inverse().multiply(mark.getScreenCTM());
              const point = new DOMPoint(x, y).matrixTransform(toSheet);
              return [point.x / %d, point.y / %d];
            };
            const along = path => path.getAttribute('d').slice(1).split('L')
              .map(pair => place(path, ...pair.split(' ').map(Number)));
            const middle = (dot, box) => place(dot, box.x + box.width / 2, box.y + box.height / 2);
            [...all('.path').map(along), ...all('.pale .dot').map(dot => [middle(dot, dot.getBBox())])];
        }""" % (DOT, DOT))


def main():
    # Chromium ends when its pipe closes, so nothing outlives a script that's stuck.
    signal.alarm(300)
    unittest.main()
