#!/usr/bin/env python3
"""Writes on the built page in ways that Stet's test tabs can't: with several positions in one
pointer event, with a stylus, and with an Arabic keyboard. It also traces all 100 forms, prints
them, fills the browser's storage, and has Chromium darken the page. `stet test --scripts` runs it,
with the site's folder in SITE."""
import base64
import functools
import http.server
import json
import math
import os
import re
import shutil
import signal
import subprocess
import tempfile
import threading
import time
import unittest
import zlib

# The sheet is 6400 units high, with its baseline at 3500, and the first nib's dot is 448.
HEIGHT, BASELINE, DOT = 6400, 3500, 448

# Where the pen is seen, a dot apart, in an alif that starts at (0, -5).
ALIF = [(0.08, -4), (0.16, -3), (0.2, -2), (0.23, -1), (0.25, 0)]


class Chromium:
    """One tab, driven by the DevTools protocol over a pipe."""

    def __init__(self, program, profile):
        # Chromium keeps its sandbox unless Stet's own page tests have been told to do without.
        sandbox = ["--no-sandbox"] if os.environ.get("STET_NO_BROWSER_SANDBOX") == "1" else []

        # Chromium reads descriptor 3 and writes 4.
        self.process = subprocess.Popen(
            ["sh", "-c", 'exec "$@" 3<&0 4>&1 </dev/null >/dev/null 2>&1', "sh", program]
            + ["--headless", *sandbox, "--disable-background-networking"]
            + ["--remote-debugging-pipe", "--window-size=1280,1000", f"--user-data-dir={profile}"],
            stdin=subprocess.PIPE,
            stdout=subprocess.PIPE,
        )
        self.calls, self.session = 0, {}
        target = self.call("Target.createTarget", url="about:blank")
        self.session = self.call("Target.attachToTarget", flatten=True, **target)

    def call(self, method, **params):
        self.calls += 1
        request = {"id": self.calls, "method": method, "params": params, **self.session}
        self.process.stdin.write(json.dumps(request).encode() + b"\0")
        self.process.stdin.flush()
        while (reply := self.receive()).get("id") != self.calls:
            pass
        assert "error" not in reply, reply
        return reply["result"]

    def receive(self):
        message = bytearray()
        while (byte := self.process.stdout.read(1)) != b"\0":
            assert byte, "Chromium has gone"
            message += byte
        return json.loads(message)

    def evaluate(self, expression):
        reply = self.call(
            "Runtime.evaluate", expression=expression, returnByValue=True, awaitPromise=True
        )
        assert "exceptionDetails" not in reply, reply
        return reply["result"].get("value")

    def wait_for(self, expression):
        deadline = time.monotonic() + 30
        while not (value := self.evaluate(expression)):
            assert time.monotonic() < deadline, f"gave up waiting for {expression}"
            time.sleep(0.05)
        return value

    def close(self):
        self.process.terminate()
        self.process.communicate()


class QuietHandler(http.server.SimpleHTTPRequestHandler):
    def log_message(self, *_):
        pass


def find_chromium():
    names = [os.environ.get("CHROME"), os.environ.get("CHROME_PATH")]
    names += ["chromium", "chromium-browser", "google-chrome"]
    found = [path for name in names if name and (path := shutil.which(name))]
    assert found, "Chromium isn't on PATH, and CHROME_PATH doesn't name it"
    return found[0]


def reds_in_streams(pdf):
    """The pure reds that each of a PDF's streams fills with. Each page is drawn by one stream."""
    for stream in re.findall(rb"FlateDecode[^>]*>> stream\n(.*?)\nendstream", pdf, re.DOTALL):
        reds = re.findall(rb"\s(\.\d+) 0 0 rg", zlib.decompress(stream))
        yield {round(float(red) * 255) for red in reds}


class PointerTests(unittest.TestCase):
    def setUp(self):
        handler = functools.partial(QuietHandler, directory=os.environ["SITE"])
        server = http.server.ThreadingHTTPServer(("127.0.0.1", 0), handler)
        threading.Thread(target=server.serve_forever, daemon=True).start()
        self.addCleanup(server.server_close)
        self.addCleanup(server.shutdown)
        profile = tempfile.mkdtemp()
        self.addCleanup(shutil.rmtree, profile, ignore_errors=True)
        self.tab = Chromium(find_chromium(), profile)
        self.addCleanup(self.tab.close)
        self.tab.call("Page.navigate", url=f"http://127.0.0.1:{server.server_port}/")
        self.wait_for_script()

    def wait_for_script(self):
        # The first screen comes as HTML. The reed follows the mouse once the script has started.
        self.tab.wait_for("""
            document.querySelector('#sheet')
              ?.dispatchEvent(new PointerEvent('pointermove', {bubbles: true, pointerType: 'mouse'}));
            !!document.querySelector('#sheet .reed')""")

    def reload(self):
        self.tab.evaluate("window.isOldPage = true")
        self.tab.call("Page.reload")
        self.tab.wait_for("!window.isOldPage")
        self.wait_for_script()

    def pixels(self, places):
        """Takes places in dots from the middle of the baseline."""
        box = self.tab.evaluate("document.querySelector('#sheet').getBoundingClientRect().toJSON()")
        scale = box["height"] / HEIGHT
        middle = box["x"] + box["width"] / 2
        return [
            {"x": middle + x * DOT * scale, "y": box["y"] + (BASELINE + y * DOT) * scale}
            for x, y in places
        ]

    def point(self, kind, place, device="mouse"):
        self.tab.call(
            "Input.dispatchMouseEvent",
            type=kind,
            button="left",
            buttons=0 if kind == "mouseReleased" else 1,
            clickCount=1,
            pointerType=device,
            **self.pixels([place])[0],
        )

    def touch(self, kind, *places):
        self.tab.call("Input.dispatchTouchEvent", type=kind, touchPoints=self.pixels(places))

    def write_in_frames(self, start, frames, keeps_positions=True):
        """Sends one move for each frame. Chromium's own batches depend on timing, so these are
        made by hand, as it would make them."""
        self.point("mousePressed", start)
        for frame in frames:
            self.tab.evaluate("""{
                const move = ({x, y}, coalescedEvents) => new PointerEvent('pointermove', {
                  bubbles: true, pointerId: 1, pointerType: 'mouse', isPrimary: true, buttons: 1,
                  clientX: x, clientY: y, coalescedEvents});
                const [pixels, keeps] = %s;
                const between = keeps ? pixels.map(pixel => move(pixel, [])) : [];
                document.querySelector('#sheet').dispatchEvent(move(pixels.at(-1), between));
            }""" % json.dumps([self.pixels(frame), keeps_positions]))
        self.point("mouseReleased", frames[-1][-1])

    def texts(self, selector):
        return self.tab.evaluate(
            f"[...document.querySelectorAll('{selector}')].map(found => found.textContent.trim())"
        )

    def click(self, label):
        button = f"""[...document.querySelectorAll('button:enabled')]
            .find(button => (button.ariaLabel ?? button.textContent.trim()) == '{label}')"""
        self.tab.wait_for(f"!!{button}")
        self.tab.evaluate(f"{button}.click()")

    def hand_in(self):
        """Checks the letter, and returns its measurements."""
        self.click("Check my letter")
        self.tab.wait_for("!!document.querySelector('.verdict')")
        return self.texts("tbody tr > :last-child")

    def write_bowl(self, positions_in_a_frame, keeps_positions=True):
        """A nun's bowl, 3 dots deep and 3½ wide."""
        self.click("Nūn")
        self.tab.wait_for("document.querySelector('.model h2').textContent.startsWith('Nūn')")
        angles = [math.pi * step / 24 for step in range(25)]
        bowl = [(1.75 * math.cos(angle), 3 * math.sin(angle) - 1.5) for angle in angles]
        frames = [bowl[at : at + positions_in_a_frame] for at in range(1, 25, positions_in_a_frame)]
        self.write_in_frames(bowl[0], frames, keeps_positions)

    def test_a_bowl_written_in_three_frames_is_the_same_as_a_slow_one(self):
        ink = "document.querySelector('#sheet .ink:not(.wet) .line')?.getAttribute('d')"
        self.write_bowl(1)
        slow = self.tab.wait_for(ink)
        self.click("Clear")
        self.tab.wait_for("!document.querySelector('#sheet .ink .line')")
        self.write_bowl(8)
        self.assertEqual(self.hand_in(), ["3", "3½"])
        self.assertEqual(self.tab.evaluate(ink), slow)

    def test_a_browser_that_keeps_no_positions_can_still_write(self):
        self.tab.evaluate("delete PointerEvent.prototype.getCoalescedEvents")
        self.write_bowl(1, keeps_positions=False)
        self.assertEqual(self.hand_in(), ["3", "3½"])

    def test_one_long_step_is_found_after_a_minute_of_slow_scribbling(self):
        """A stylus is seen 240 times a second. The last step is 2 dots."""
        circles = [(2 * math.cos(at / 40), 2 * math.sin(at / 40) - 2) for at in range(14400)]
        frames = [circles[at : at + 1200] for at in range(0, len(circles), 1200)]
        self.write_in_frames(circles[0], frames + [[(0, -2)]])
        self.click("Check my letter")
        self.tab.wait_for("!!document.querySelector('#sheet .hurried')")
        self.assertEqual(self.texts(".notes h2"), ["Too quick to read"])

    def test_a_stylus_takes_over_from_a_resting_palm(self):
        self.touch("touchStart", (3, 2))
        self.tab.wait_for("!!document.querySelector('#sheet .wet')")
        self.point("mousePressed", (0, -5), "pen")
        for place in ALIF[:-1]:
            self.point("mouseMoved", place, "pen")
        self.touch("touchMove", (5, 3))
        self.point("mouseReleased", (0.25, 0), "pen")
        self.touch("touchEnd")
        self.assertEqual(self.hand_in(), ["5", "¼"])
        self.assertEqual(self.texts(".verdict > :first-child"), ["Excellent"])

    def ink(self):
        return self.tab.evaluate(
            "[...document.querySelectorAll('#sheet .ink path')].map(mark => mark.getAttribute('d'))"
        )

    def test_a_minute_of_scribbling_comes_back(self):
        circles = [(2 * math.cos(at / 40), 2 * math.sin(at / 40) - 2) for at in range(14400)]
        self.write_in_frames(circles[0], [circles[at : at + 1200] for at in range(0, 14400, 1200)])
        self.tab.wait_for("!!document.querySelector('#sheet .ink:not(.wet) .line')")
        written = self.ink()
        self.reload()
        self.assertEqual(self.ink(), written)

    def test_each_of_120_dots_that_come_back_can_be_undone(self):
        for at in range(120):
            for kind in ["mousePressed", "mouseReleased"]:
                self.point(kind, (at % 12 - 6, at // 12 - 6))
        self.tab.wait_for("document.querySelectorAll('#sheet .ink .dot').length == 120")
        written = self.ink()
        self.reload()
        self.assertEqual(self.ink(), written)
        for left in range(119, -1, -1):
            self.click("Undo")
            self.tab.wait_for(f"document.querySelectorAll('#sheet .ink path').length == {left}")
            self.assertEqual(self.ink(), written[:left])

    def fill_storage(self):
        """Takes all the room that's left, as another page of the same site might."""
        self.tab.evaluate("""
            for (let size = 1 << 23, filler = ''; size; size >>= 1) {
              try {
                localStorage.setItem('filler', filler + 'x'.repeat(size));
                filler += 'x'.repeat(size);
              } catch {}
            }""")

    def test_the_kept_ink_gives_up_its_room_to_the_progress_and_the_album(self):
        self.click("From memory")
        self.write_in_frames((0, -5), [[(at / 800, at / 40 - 5) for at in range(201)]])
        self.tab.wait_for("localStorage.sheet?.includes('stroke')")
        self.fill_storage()
        self.hand_in()
        self.reload()
        self.assertEqual(self.texts(".tally"), ["1 of 28 from memory"])
        self.assertEqual(self.texts("[role=tab][aria-selected=true]"), ["Alone", "From memory"])
        self.assertEqual(self.ink(), [])
        self.click("My alphabet")
        self.tab.wait_for("document.querySelectorAll('.own').length == 1")

    def pale_marks(self):
        """The strokes and then the dots that the sheet shows to be traced."""
        return self.tab.evaluate("""{
            const sheet = document.querySelector('#sheet');
            const all = selector => [...sheet.querySelectorAll(selector)];
            const place = (mark, x, y) => {
              const toSheet = sheet.getScreenCTM().inverse().multiply(mark.getScreenCTM());
              const point = new DOMPoint(x, y).matrixTransform(toSheet);
              return [point.x / %d, point.y / %d];
            };
            const along = path => path.getAttribute('d').slice(1).split('L')
              .map(pair => place(path, ...pair.split(' ').map(Number)));
            const middle = (dot, box) => place(dot, box.x + box.width / 2, box.y + box.height / 2);
            [...all('.path').map(along), ...all('.pale .dot').map(dot => [middle(dot, dot.getBBox())])];
        }""" % (DOT, DOT))

    def trace_every_form(self, nib):
        self.tab.evaluate(f"""{{
            const slider = document.querySelector('#width');
            slider.value = {nib};
            slider.dispatchEvent(new Event('input', {{bubbles: true}}));
        }}""")
        self.tab.wait_for(f"document.querySelector('#width').ariaValueText == '{nib / 100} mm'")
        verdicts = {}
        for letter in self.tab.evaluate("[...document.querySelectorAll('nav button')].map(it => it.ariaLabel)"):
            self.click(letter)
            self.tab.wait_for(f"document.querySelector('.model h2').textContent.startsWith('{letter} ')")
            for form in self.texts(".forms [role=tab]"):
                title = letter if form == "Alone" else f"{form} {letter}"
                self.click(form)
                self.tab.wait_for(f"document.querySelector('.notes h2').textContent == 'How to write {title}'")
                for mark in self.pale_marks():
                    self.write_in_frames(mark[0], [mark])
                self.hand_in()
                verdicts[title] = self.texts(".verdict > :first-child")[0]
        self.assertEqual(len(verdicts), 100)
        self.assertEqual([title for title in verdicts if verdicts[title] != "Excellent"], [])

    def test_every_form_is_excellent_when_traced_with_the_finest_nib(self):
        self.trace_every_form(160)

    def test_a_full_alphabet_prints_with_no_letter_split_between_pages(self):
        self.trace_every_form(320)
        self.click("My alphabet")
        self.tab.wait_for("document.querySelectorAll('.own').length == 100")

        # Each letter's box gets a red of its own, by which it can be found on the pages.
        self.tab.evaluate("""document.querySelectorAll('.letter-forms')
            .forEach((box, i) => box.style.background = `rgb(${100 + i} 0 0)`)""")
        for width, height in [(8.27, 11.69), (11, 8.5)]:
            printed = self.tab.call(
                "Page.printToPDF", paperWidth=width, paperHeight=height, printBackground=True
            )
            pages = [page for page in reds_in_streams(base64.b64decode(printed["data"])) if page]
            self.assertGreater(len(pages), 1)
            self.assertEqual(sorted(red for page in pages for red in page), list(range(100, 128)))

    def contrast(self, selector):
        """How much an element stands out from what's behind it, as WCAG's ratio, where that's most."""
        mark = f"document.querySelector('{selector}')"
        box = self.tab.wait_for(f"{mark}?.getBoundingClientRect().toJSON()")
        clip = {side: box[side] for side in ["x", "y", "width", "height"]}
        pictures = []
        for visibility in ["hidden", ""]:
            self.tab.evaluate(f"{mark}.style.visibility = '{visibility}'")
            self.tab.evaluate("document.getAnimations().forEach(animation => animation.finish())")
            pictures.append(self.tab.call("Page.captureScreenshot", clip={**clip, "scale": 1})["data"])
        return self.tab.evaluate("""Promise.all(%s.map(async picture => {
              const bytes = Uint8Array.from(atob(picture), byte => byte.charCodeAt(0));
              const image = await createImageBitmap(new Blob([bytes]));
              const canvas = new OffscreenCanvas(image.width, image.height).getContext('2d');
              canvas.drawImage(image, 0, 0);
              const levels = canvas.getImageData(0, 0, image.width, image.height).data;
              const light = at => ((levels[at] / 255 + 0.055) / 1.055) ** 2.4;
              return Array.from({length: levels.length / 4}, (_, i) =>
                0.2126 * light(4 * i) + 0.7152 * light(4 * i + 1) + 0.0722 * light(4 * i + 2) + 0.05);
            })).then(([behind, shown]) =>
              shown.reduce((most, light, i) => Math.max(most, light / behind[i], behind[i] / light), 1))
        """ % json.dumps(pictures))

    def faded_when_darkened(self, *selectors):
        """The marks that lose over a twentieth of their contrast in Chromium's automatic dark mode,
        which works one way on a device that's in light mode and another on one that's in dark."""
        self.tab.call("Emulation.setAutoDarkModeOverride", enabled=False)
        plain = {selector: self.contrast(selector) for selector in selectors}
        self.assertGreater(min(plain.values()), 1.2)
        self.tab.call("Emulation.setAutoDarkModeOverride", enabled=True)
        faded = []
        for device in ["dark", "light"]:
            scheme = {"name": "prefers-color-scheme", "value": device}
            self.tab.call("Emulation.setEmulatedMedia", features=[scheme])
            for selector in selectors:
                if (darkened := self.contrast(selector)) < 0.95 * plain[selector]:
                    faded.append(f"{selector}, {device}: {plain[selector]:.1f} to {darkened:.1f}")
        return faded

    def test_the_ink_the_model_and_the_corrections_stand_out_when_pages_are_darkened(self):
        self.click("Nūn")
        self.tab.wait_for("document.querySelector('.model h2').textContent.startsWith('Nūn')")
        bowl = self.pale_marks()[0]
        self.write_in_frames(bowl[0], [bowl])
        self.hand_in()
        self.assertEqual(self.faded_when_darkened("#sheet .ink", ".plate .line", ".red .outline"), [])

    def test_every_other_picture_stands_out_when_pages_are_darkened(self):
        guides = [".pale", ".arrow", ".start circle", ".instruction"]
        small = ["nav [aria-pressed=true] .line", ".forms [aria-selected=false] .line", ".pen-case path"]
        faded = self.faded_when_darkened(*guides, *small)
        self.write_in_frames((0, -5), [ALIF])
        self.hand_in()
        self.click("My alphabet")
        self.assertEqual(faded + self.faded_when_darkened(".own .line"), [])

    def press(self, key, code, modifiers=0):
        for kind in ["keyDown", "keyUp"]:
            self.tab.call("Input.dispatchKeyEvent", type=kind, key=key, code=code, modifiers=modifiers)

    def test_every_key_in_the_help_works_on_an_arabic_keyboard(self):
        control, shift = 2, 8
        self.write_in_frames((0, -5), [ALIF])
        for key, code, modifiers, shown in [
            ("ئ", "KeyZ", control, "#sheet:not(:has(.ink .line))"),
            ("~", "KeyZ", control + shift, "#sheet .ink .line"),
            ("ؤ", "KeyC", 0, ".verdict"),
            ("س", "KeyS", 0, ".demonstration"),
            ("؟", "Slash", shift, "#help-title"),
        ]:
            self.press(key, code, modifiers)
            self.tab.wait_for(f"!!document.querySelector('{shown}')")


if __name__ == "__main__":
    # Chromium ends when its pipe closes, so nothing outlives a script that's stuck.
    signal.alarm(300)
    unittest.main()
