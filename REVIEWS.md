# Reviews

## 2027-01-08, at 146894e

Tried on the built page in Chromium, with mouse and touch, at desktop and phone sizes: double clicks, keys behind a dialog, strokes that leave the sheet, a trembling or resting pen, two tabs, Back, a slow script, and storage that's full or cut short. Tried through the teacher, on all 100 forms: resized, sheared and wobbly models, each model handed in as its lookalikes, cut corners, hooks, slips, lifts, five paces, dots put on the red outline, and 10,000 random sets of dots. Nothing panicked, no wrong dots passed, and no proved rule failed. No real phone or stylus was tried, nor a tab of the page from before there were forms.

Places below are in dots from the middle of the baseline, with y downward. The nib is 3.2 mm.

### Bugs

1. **Speed alone turns Excellent into Not yet.**
   - Input: Kāf, Alone. Write the pale model at 98% of its size. Do it once with the pen seen every 0.1 dots. Then do it with the pen seen at each stroke's start, 0.7 dots along it, every 1.2 dots after that, and at its end.
   - Right answer: a pass both times, or else "Too quick to read". SPEC.md says that speed doesn't affect the judgment, and README.md allowed it one grade, on the edge of one.
   - Seen: Excellent, and then Not yet, with "The small kaf is missing a turn."
   - Through the teacher, with all forms at 90% to 114% of their size, Excellent became Not yet in 108 of 13,000 tries at steps of 1.2 dots, in 6 at 1.1, and in none at 0.7, 0.9 or 1. Medial jīm at 96% did so in 4 of 10, with "The brow is 3¼ dots wide". Final kāf's own model did too, with its first step 1.08 dots and the rest 1.2, though README.md said that no model is refused at that pace.
2. **Medial ghayn passes as medial fāʾ, and the other way round.**
   - Input: Fāʾ, Medial, From memory. Write medial ghayn's model, with its dot, at 85% of its width and its full height. Or choose medial ghayn, and write medial fāʾ's model at 120% of its width.
   - Right answer: Not yet. Both have one dot above, so all that tells them apart is ghayn's flat-topped triangle and fāʾ's round loop, and those are plain in this ink. A teacher wouldn't pass one for the other, though each measure is within README.md's half dot.
   - Seen: Accepted, with "Well written", and it counts toward "N of 72 joined". Each of the two inks is accepted as both letters. No other pair in the same form did this, at 75% to 125% each way.
3. **A slip back of under a dot is refused.**
   - Input: Alif. Write slowly from (0, −5) to (0.25, 0), and flick back up to (0.25, −0.8) before lifting. Or go through (0, −5), (0.2, −2), (0.14, −2.9), (0.2, −2) and (0.25, 0).
   - Right answer: a pass. README.md says "A short hook passes. Without a lift, the pen may slip back by up to a dot."
   - Seen: Not yet, with "The stem goes up and down more often than the model's." A flick of 0.6 is Excellent. Through the teacher, a slip of 0.9 is refused somewhere on most forms, and at 10 of 12 places on alif. Near a join it can get a false measure instead, such as "The left join is 2¾ dots long" on initial bāʾ.

### For the owner to decide

Each was tried, and all but the last two are limits that README.md gives.

- **Speed can still decide a pass.** At a sample for each dot, 2% of the tries above crossed between a pass and Not yet, and 5% at 1.2 dots.
- **Reloading one of two tabs can lose its ink.** Trace alif in one, choose dāl in the other, and reload the first. It opens on an empty dāl, and the alif is gone. A phone may do that reload by itself.
- **With storage full, ink is dropped with no warning.** It's on the sheet until the reload, and then gone. A grade that can't be saved does get a warning.
- **If the kept sheet is damaged, graded ink can earn From memory** in a second tab that already holds it.
- **Alone mīm's slip back is wider than the three dots that were settled.** One of 3.2 dots was Excellent.
- **Ink can be out of sight and still count.** On a phone on its side, tap at (8.3, −2). Turn it upright, reload, and write a good alif. The note is "Alif has no dots, and you made 1", and that dot is beyond the sheet's edge.
- **Damaged progress reads as none, with no warning.** With its saved text cut short, the page says "0 of 28", and the next pass starts a new record. The old text stays in the browser, but the page offers no way back to it.
