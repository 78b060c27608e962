#!/usr/bin/env python3
"""Writes with several positions in one pointer event, and with a stylus."""
import math

from harness import ALIF, PageTest, main


class PointerTests(PageTest):
    def touch(self, kind, *places):
        self.tab.call("Input.dispatchTouchEvent", type=kind, touchPoints=self.pixels(places))

    def write_bowl(self, positions_in_a_frame, keeps_positions=True):
        """A nun's bowl, 3 dots deep and 3½ wide."""
        self.click("Nūn")
        self.tab.wait_for("document.querySelector('.model h2').textContent.startsWith('Nūn')")
        angles = [math.pi * step / 24 for step in range(25)]
        bowl = [(1.75 * math.cos(angle), 3 * math.sin(angle) - 1.5) for angle in angles]
        frames = [bowl[at : at + positions_in_a_frame] for at in range(1, 25, positions_in_a_frame)]
        self.write_in_frames(bowl[0], frames, keeps_positions)

    def test_a_bowl_written_in_three_frames_is_the_same_as_a_slow_one(self):
        ink = "document.querySelector('#sheet .ink:not(.wet) .line')?.getAttribute('d')"
        self.write_bowl(1)
        slow = self.tab.wait_for(ink)
        self.click("Clear")
        self.tab.wait_for("!document.querySelector('#sheet .ink .line')")
        self.write_bowl(8)
        self.assertEqual(self.hand_in(), ["3", "3½"])
        self.assertEqual(self.tab.evaluate(ink), slow)

    def test_a_browser_that_keeps_no_positions_can_still_write(self):
        self.tab.evaluate("delete PointerEvent.prototype.getCoalescedEvents")
        self.write_bowl(1, keeps_positions=False)
        self.assertEqual(self.hand_in(), ["3", "3½"])

    def test_one_long_step_is_found_after_a_minute_of_slow_scribbling(self):
        """A stylus is seen 240 times a second. The last step is 2 dots."""
        circles = [(2 * math.cos(at / 40), 2 * math.sin(at / 40) - 2) for at in range(14400)]
        frames = [circles[at : at + 1200] for at in range(0, len(circles), 1200)]
        self.write_in_frames(circles[0], frames + [[(0, -2)]])
        self.click("Check my letter")
        self.tab.wait_for("!!document.querySelector('#sheet .hurried')")
        self.assertEqual(self.texts(".notes h2"), ["Too quick to read"])

    def test_a_stylus_takes_over_from_a_resting_palm(self):
        self.touch("touchStart", (3, 2))
        self.tab.wait_for("!!document.querySelector('#sheet .wet')")
        self.point("mousePressed", (0, -5), "pen")
        for place in ALIF[:-1]:
            self.point("mouseMoved", place, "pen")
        self.touch("touchMove", (5, 3))
        self.point("mouseReleased", (0.25, 0), "pen")
        self.touch("touchEnd")
        self.assertEqual(self.hand_in(), ["5", "¼"])
        self.assertEqual(self.texts(".verdict > :first-child"), ["Excellent"])


if __name__ == "__main__":
    main()
