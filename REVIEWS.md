# Reviews

## 2027-01-08, at 146894e

Tried on the built page in Chromium, with mouse and touch, at desktop and phone sizes: double clicks, keys behind a dialog, strokes that leave the sheet, a trembling or resting pen, two tabs, Back, a slow script, and storage that's full or cut short. Tried through the teacher, on all 100 forms: resized, sheared and wobbly models, each model handed in as its lookalikes, cut corners, hooks, slips, lifts, five paces, dots put on the red outline, and 10,000 random sets of dots. Nothing panicked, no wrong dots passed, and no proved rule failed. No real phone or stylus was tried, nor a tab of the page from before there were forms.

Places below are in dots from the middle of the baseline, with y downward. The nib is 3.2 mm.

### Bugs

1. **Speed alone turns Excellent into Not yet.**
   - Input: Kāf, Alone. Write the pale model at 98% of its size. Do it once with the pen seen every 0.1 dots. Then do it with the pen seen at each stroke's start, 0.7 dots along it, every 1.2 dots after that, and at its end.
   - Right answer: a pass both times, or else "Too quick to read". SPEC.md says that speed doesn't affect the judgment, and README.md allowed it one grade, on the edge of one.
   - Seen: Excellent, and then Not yet, with "The small kaf is missing a turn."
   - Through the teacher, with all forms at 90% to 114% of their size, Excellent became Not yet in 108 of 13,000 tries at steps of 1.2 dots, in 6 at 1.1, and in none at 0.7, 0.9 or 1. Medial jīm at 96% did so in 4 of 10, with "The brow is 3¼ dots wide". Final kāf's own model did too, with its first step 1.08 dots and the rest 1.2, though README.md said that no model is refused at that pace.
2. **Medial ghayn passes as medial fāʾ, and the other way round.**
   - Input: Fāʾ, Medial, From memory. Write medial ghayn's model, with its dot, at 85% of its width and its full height. Or choose medial ghayn, and write medial fāʾ's model at 120% of its width.
   - Right answer: Not yet. Both have one dot above, so all that tells them apart is ghayn's flat-topped triangle and fāʾ's round loop, and those are plain in this ink. A teacher wouldn't pass one for the other, though each measure is within README.md's half dot.
   - Seen: Accepted, with "Well written", and it counts toward "N of 72 joined". Each of the two inks is accepted as both letters. No other pair in the same form did this, at 75% to 125% each way.
3. **A slip back of under a dot is refused.**
   - Input: Alif. Write slowly from (0, −5) to (0.25, 0), and flick back up to (0.25, −0.8) before lifting. Or go through (0, −5), (0.2, −2), (0.14, −2.9), (0.2, −2) and (0.25, 0).
   - Right answer: a pass. README.md says "A short hook passes. Without a lift, the pen may slip back by up to a dot."
   - Seen: Not yet, with "The stem goes up and down more often than the model's." A flick of 0.6 is Excellent. Through the teacher, a slip of 0.9 is refused somewhere on most forms, and at 10 of 12 places on alif. Near a join it can get a false measure instead, such as "The left join is 2¾ dots long" on initial bāʾ.

### For the owner to decide

Each was tried, and all but the last two are limits that README.md gives.

- **Speed can still decide a pass.** At a sample for each dot, 2% of the tries above crossed between a pass and Not yet, and 5% at 1.2 dots.
- **Reloading one of two tabs can lose its ink.** Trace alif in one, choose dāl in the other, and reload the first. It opens on an empty dāl, and the alif is gone. A phone may do that reload by itself.
- **With storage full, ink is dropped with no warning.** It's on the sheet until the reload, and then gone. A grade that can't be saved does get a warning.
- **If the kept sheet is damaged, graded ink can earn From memory** in a second tab that already holds it.
- **Alone mīm's slip back is wider than the three dots that were settled.** One of 3.2 dots was Excellent.
- **Ink can be out of sight and still count.** On a phone on its side, tap at (8.3, −2). Turn it upright, reload, and write a good alif. The note is "Alif has no dots, and you made 1", and that dot is beyond the sheet's edge.
- **Damaged progress reads as none, with no warning.** With its saved text cut short, the page says "0 of 28", and the next pass starts a new record. The old text stays in the browser, but the page offers no way back to it.

## 2027-01-08, a second look, at 96360ff

This looked where the review above didn't. The code is the same, so its three bugs stand.

Tried through the teacher, with its notes and red ink: lifts where the pen is put back behind, ahead or to one side, one part stretched at a time, leaning stems, stretches cut out of each model, one letter's body fitted to another's size, a phone's coarse pixels, and 30,000 mangled letters. Tried on the built page in Chromium: a tab from before there were forms, a killed browser, blocked storage, a nib that's changed in another tab, double taps, nine screen sizes, dark and high-contrast modes, and the print layout. Nothing panicked, and the sheet never moved under the pen. No real phone or stylus was tried.

Places are given as above. Each input is written slowly with the 3.2 mm nib, and was seen on the page.

### Bugs

1. **A right dot is refused if the pen was lifted just over or under it.**
   - Input: Bāʾ, Alone, Trace. Follow the pale line, lift the pen at (0, 0), put it back at (−0.2, 0), and finish the line. Tap the pale dot, at (−0.1, 1.4).
   - Right answer: Excellent, which the same lift gets from (0.5, −0.07) to (0.3, −0.05). README.md lets the pen be put back within 0.6 dots, and the dot is just where the model has it.
   - Seen: Not yet. The only note is "The dot belongs below the dish, clear of its ink", and the red outline is drawn on the student's own dot. Nothing says that the lift mattered.
   - Through the teacher, a gap of 0.2 dots does this on 30 of the 56 dotted forms, including bāʾ, tāʾ, thāʾ, jīm, dhāl, zāy, shīn, qāf, nūn and yāʾ alone.
2. **After an allowed lift, a join of the right length gets a false measure, and the letter is refused.**
   - Input: Ḥāʾ, Initial, Trace. Follow the pale line as far as (1, −0.3) on the foot, and lift the pen. Put it back at (1, 0.1), and go straight to the join's end, at (−3, 0).
   - Right answer: a pass, with a join of 2. The pen is put back within 0.6 dots, both pieces go the model's way, the ink is never more than 0.4 dots from the model, and it ends where the model does. Putting it back at (1, −0.1) is Excellent.
   - Seen: Not yet, with "The left join is 4 dots long. Make it 2" and "The foot strays 1 dot from the model's curve". Taking two dots off would leave no join at all.
   - Through the teacher, with lifts near the baseline on each joined shape, a join was faulted in none of about 1,800 tries with the pen put back 0.3 dots higher or lower, in 23 at 0.4, and in 192 at 0.5. Those were on 28 shapes, and most often on jīm's.

### For the owner to decide

README.md gives the rule or the limit behind the first five.

- **A tab from before there were forms erases every joined form, for good and with no warning.** With the page of 42b25aa still open in one tab, pass medial bāʾ From memory in another, and then trace alif in the old one. "1 of 72 joined" becomes 0, and the try is gone from My alphabet. Only README.md tells anyone to close such a tab, and students won't see it.
- **A killed browser can let corrected ink earn From memory.** Write nūn without its dot, wait 12 seconds, check it, and kill the browser 2 seconds later. The line comes back as fresh, and adding the dot gives "1 of 28 from memory". A pass just before a kill was lost, too.
- **A bowl that's too deep is also told that the whole letter is too low.** Trace ḥāʾ with its brow on the model and its bowl a dot deeper. The notes are "The bowl is 6 dots deep. Make it 5" and "The letter sits 1 dot too low". A student who shortens the bowl from below and also raises the letter is then "1 dot too high". The other way round, a lām that's 1.05 dots too high is accepted if its bowl is half a dot too deep.
- **A second stroke that's a whole dot adrift is still Excellent.** Initial kāf is, with its bar raised a dot above the top of its back.
- **A head can lose more than half of its width and pass.** Final wāw is accepted with a thin triangle in place of its round head, about ¾ of a dot wide where the model has 1¾. The teacher accepts the same on wāw, qāf and fāʾ alone. Those heads are measured only for height, and half a dot on each side allows it.
- **Changing the nib in one tab changes it in all of them.** Write a good alif From memory, set 2.0 mm in another tab, come back and check. It's "The stem is 8 dots tall", and that ink is now graded.
- **When Chromium is set to darken every page, the ink can hardly be seen.** The paper turns nearly black, and the ink stays black. The device's ordinary dark mode is fine.
