#!/usr/bin/env python3
"""Presses the shortcuts on an Arabic keyboard."""

from harness import ALIF, PageTest, main


class KeyTests(PageTest):
    def press(self, key, code, modifiers=0):
        for kind in ["keyDown", "keyUp"]:
            self.tab.call("Input.dispatchKeyEvent", type=kind, key=key, code=code, modifiers=modifiers)

    def test_every_key_in_the_help_works_on_an_arabic_keyboard(self):
        control, shift = 2, 8
        self.write_in_frames((0, -5), [ALIF])
        for key, code, modifiers, shown in [
            ("ئ", "KeyZ", control, "#sheet:not(:has(.ink .line))"),
            ("~", "KeyZ", control + shift, "#sheet .ink .line"),
            ("ؤ", "KeyC", 0, ".verdict"),
            ("س", "KeyS", 0, ".demonstration"),
            ("؟", "Slash", shift, "#help-title"),
        ]:
            self.press(key, code, modifiers)
            self.tab.wait_for(f"!!document.querySelector('{shown}')")


if __name__ == "__main__":
    main()
