#!/usr/bin/env python3
"""Traces all 100 forms, and prints them."""
import base64
import re
import zlib

from harness import PageTest, main


def reds_in_streams(pdf):
    """The pure reds that each of a PDF's streams fills with. Each page is drawn by one stream."""
    for stream in re.findall(rb"FlateDecode[^>]*>> stream\n(.*?)\nendstream", pdf, re.DOTALL):
        reds = re.findall(rb"\s(\.\d+) 0 0 rg", zlib.decompress(stream))
        yield {round(float(red) * 255) for red in reds}


class AlphabetTests(PageTest):
    def trace_every_form(self, nib):
        self.tab.evaluate(f"""{{
            const slider = document.querySelector('#width');
            slider.value = {nib};
            slider.dispatchEvent(new Event('input', {{bubbles: true}}));
        }}""")
        self.tab.wait_for(f"document.querySelector('#width').ariaValueText == '{nib / 100} mm'")
        verdicts = {}
        for letter in self.tab.evaluate("[...document.querySelectorAll('nav button')].map(it => it.ariaLabel)"):
            self.click(letter)
            self.tab.wait_for(f"document.querySelector('.model h2').textContent.startsWith('{letter} ')")
            for form in self.texts(".forms [role=tab]"):
                title = letter if form == "Alone" else f"{form} {letter}"
                self.click(form)
                self.tab.wait_for(f"document.querySelector('.notes h2').textContent == 'How to write {title}'")
                for mark in self.pale_marks():
                    self.write_in_frames(mark[0], [mark])
                self.hand_in()
                verdicts[title] = self.texts(".verdict > :first-child")[0]
        self.assertEqual(len(verdicts), 100)
        self.assertEqual([title for title in verdicts if verdicts[title] != "Excellent"], [])

    def test_every_form_is_excellent_when_traced_with_the_finest_nib(self):
        self.trace_every_form(160)

    def test_a_full_alphabet_prints_with_no_letter_split_between_pages(self):
        self.trace_every_form(320)
        self.click("My alphabet")
        self.tab.wait_for("document.querySelectorAll('.own').length == 100")

        # Each letter's box gets a red of its own, by which it can be found on the pages.
        self.tab.evaluate("""document.querySelectorAll('.letter-forms')
            .forEach((box, i) => box.style.background = `rgb(${100 + i} 0 0)`)""")
        for width, height in [(8.27, 11.69), (11, 8.5)]:
            printed = self.tab.call(
                "Page.printToPDF", paperWidth=width, paperHeight=height, printBackground=True
            )
            pages = [page for page in reds_in_streams(base64.b64decode(printed["data"])) if page]
            self.assertGreater(len(pages), 1)
            self.assertEqual(sorted(red for page in pages for red in page), list(range(100, 128)))


if __name__ == "__main__":
    main()
