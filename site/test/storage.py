#!/usr/bin/env python3
"""Reloads the page with a lot of ink, and with the browser's storage full."""
import math

from harness import PageTest, main


class StorageTests(PageTest):
    def ink(self):
        return self.tab.evaluate(
            "[...document.querySelectorAll('#sheet .ink path')].map(mark => mark.getAttribute('d'))"
        )

    def fill_storage(self):
        """Takes all the room that's left, as another page of the same site might."""
        self.tab.evaluate("""
            for (let size = 1 << 23, filler = ''; size; size >>= 1) {
              try {
                localStorage.setItem('filler', filler + 'x'.repeat(size));
                filler += 'x'.repeat(size);
              } catch {}
            }""")

    def test_a_minute_of_scribbling_comes_back(self):
        circles = [(2 * math.cos(at / 40), 2 * math.sin(at / 40) - 2) for at in range(14400)]
        self.write_in_frames(circles[0], [circles[at : at + 1200] for at in range(0, 14400, 1200)])
        self.tab.wait_for("!!document.querySelector('#sheet .ink:not(.wet) .line')")
        written = self.ink()
        self.reload()
        self.assertEqual(self.ink(), written)

    def test_each_of_120_dots_that_come_back_can_be_undone(self):
        for at in range(120):
            for kind in ["mousePressed", "mouseReleased"]:
                self.point(kind, (at % 12 - 6, at // 12 - 6))
        self.tab.wait_for("document.querySelectorAll('#sheet .ink .dot').length == 120")
        written = self.ink()
        self.reload()
        self.assertEqual(self.ink(), written)
        for left in range(119, -1, -1):
            self.click("Undo")
            self.tab.wait_for(f"document.querySelectorAll('#sheet .ink path').length == {left}")
            self.assertEqual(self.ink(), written[:left])

    def test_the_kept_ink_gives_up_its_room_to_the_progress_and_the_album(self):
        self.click("From memory")
        self.write_in_frames((0, -5), [[(at / 800, at / 40 - 5) for at in range(201)]])
        self.tab.wait_for("localStorage.sheet?.includes('stroke')")
        self.fill_storage()
        self.hand_in()
        self.reload()
        self.assertEqual(self.texts(".tally"), ["1 of 28 from memory"])
        self.assertEqual(self.texts("[role=tab][aria-selected=true]"), ["Alone", "From memory"])
        self.assertEqual(self.ink(), [])
        self.click("My alphabet")
        self.tab.wait_for("document.querySelectorAll('.own').length == 1")


if __name__ == "__main__":
    main()
