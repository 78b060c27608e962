#!/usr/bin/env python3
"""Measures each picture's contrast, with Chromium's automatic dark mode off and on."""
import json

from harness import ALIF, PageTest, main


class DarkModeTests(PageTest):
    def contrast(self, selector):
        """How much an element stands out from what's behind it, as WCAG's ratio, where that's most."""
        mark = f"document.querySelector('{selector}')"
        box = self.tab.wait_for(f"{mark}?.getBoundingClientRect().toJSON()")
        clip = {side: box[side] for side in ["x", "y", "width", "height"]}
        pictures = []
        for visibility in ["hidden", ""]:
            self.tab.evaluate(f"{mark}.style.visibility = '{visibility}'")
            self.tab.evaluate("document.getAnimations().forEach(animation => animation.finish())")
            pictures.append(self.tab.call("Page.captureScreenshot", clip={**clip, "scale": 1})["data"])
        return self.tab.evaluate("""Promise.all(%s.map(async picture => {
              const bytes = Uint8Array.from(atob(picture), byte => byte.charCodeAt(0));
              const image = await createImageBitmap(new Blob([bytes]));
              const canvas = new OffscreenCanvas(image.width, image.height).getContext('2d');
              canvas.drawImage(image, 0, 0);
              const levels = canvas.getImageData(0, 0, image.width, image.height).data;
              const light = at => ((levels[at] / 255 + 0.055) / 1.055) ** 2.4;
              return Array.from({length: levels.length / 4}, (_, i) =>
                0.2126 * light(4 * i) + 0.7152 * light(4 * i + 1) + 0.0722 * light(4 * i + 2) + 0.05);
            })).then(([behind, shown]) =>
              shown.reduce((most, light, i) => Math.max(most, light / behind[i], behind[i] / light), 1))
        """ % json.dumps(pictures))

    def faded_when_darkened(self, *selectors):
        """The marks that lose over a twentieth of their contrast in Chromium's automatic dark mode,
        which works one way on a device that's in light mode and another on one that's in dark."""
        self.tab.call("Emulation.setAutoDarkModeOverride", enabled=False)
        plain = {selector: self.contrast(selector) for selector in selectors}
        self.assertGreater(min(plain.values()), 1.2)
        self.tab.call("Emulation.setAutoDarkModeOverride", enabled=True)
        faded = []
        for device in ["dark", "light"]:
            scheme = {"name": "prefers-color-scheme", "value": device}
            self.tab.call("Emulation.setEmulatedMedia", features=[scheme])
            for selector in selectors:
                if (darkened := self.contrast(selector)) < 0.95 * plain[selector]:
                    faded.append(f"{selector}, {device}: {plain[selector]:.1f} to {darkened:.1f}")
        return faded

    def test_the_ink_the_model_and_the_corrections_stand_out_when_pages_are_darkened(self):
        self.click("Nūn")
        self.tab.wait_for("document.querySelector('.model h2').textContent.startsWith('Nūn')")
        bowl = self.pale_marks()[0]
        self.write_in_frames(bowl[0], [bowl])
        self.hand_in()
        self.assertEqual(self.faded_when_darkened("#sheet .ink", ".plate .line", ".red .outline"), [])

    def test_every_other_picture_stands_out_when_pages_are_darkened(self):
        guides = [".pale", ".arrow", ".start circle", ".instruction"]
        small = ["nav [aria-pressed=true] .line", ".forms [aria-selected=false] .line", ".pen-case path"]
        faded = self.faded_when_darkened(*guides, *small)
        self.write_in_frames((0, -5), [ALIF])
        self.hand_in()
        self.click("My alphabet")
        self.assertEqual(faded + self.faded_when_darkened(".own .line"), [])


if __name__ == "__main__":
    main()
