import widgets/dialog

// The children are the list of keys.
pub view Help(children: view(), on.close) {
  <dialog.Dialog class="help" aria-labelledby="help-title" on.close={on.close()}>
    <h2 id="help-title" tabindex="-1" autofocus>"How your letters are judged"</h2>
    <p>
      <b>"The dot is the ruler. "</b>
      "Pull a broad nib its own width and it leaves a diamond. An alif is five of those tall, whatever the pen. Letters are measured along the middle of the nib, to the nearest quarter of a dot, and may be half a dot out."
    </p>
    <p>
      <b>"Red is the teacher's ink. "</b>
      "Dots beside a part show the size that it should be, and the thin line through them shows yours. Dots that start on your ink lead to where it belongs. The dashed line is the model."
    </p>
    <p>
      <b>"Identifying dots must be right. "</b>
      "Tap once for each. A letter with too many, too few or misplaced dots is never accepted."
    </p>
    <p>
      <b>"A letter changes its form in a word. "</b>
      "Besides Alone, it has an Initial form, joined on its left, a Medial one, joined on both sides, and a Final one, joined on its right. Alif, dāl, dhāl, rāʾ, zāy and wāw have only Alone and Final. Choose a form on the model's card. Each has its own three stages."
    </p>
    <p>
      <b>"A join ends on the baseline. "</b>
      "It's the line that leads to the neighboring letter, and it's two dots long. Its free end must be within half a dot of the baseline, or a quarter for Excellent, even if the letter sits a little high or low."
    </p>
    <p>
      <b>"Take your time. "</b>
      "The page follows your pen in small steps. If any step is more than 1¼ dots, even along a straight stem, the line is too quick to read. It's picked out in blue for you to write again, and nothing is graded."
    </p>
    <p>
      <b>"The nib's angle doesn't count. "</b>
      "It sets where the line is thick and thin. These models look best near 60°."
    </p>
    <p>
      <b>"From memory means afresh. "</b>
      "If any of a letter's ink has been graded before, it counts as a Copy, even after a reload."
    </p>
    <p>
      <b>"Your sheet is kept. "</b>
      "The page opens on the letter, form and stage where you left it, with your ink but no corrections. With several tabs, that's the sheet that you changed last. Choosing another letter, form or stage starts a new sheet. This browser also keeps your progress, My alphabet and your nib."
    </p>
    children()
    <footer><button class="primary" on.click={on.close()}>"Back to the sheet"</button></footer>
  </dialog.Dialog>
}
