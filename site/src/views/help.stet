import widgets/dialog

// The children are the list of keys.
pub view Help(children: view(), on.close) {
  <dialog.Dialog class="help" aria-labelledby="help-title" on.close={on.close()}>
    <h2 id="help-title" tabindex="-1" autofocus>"How your letters are judged"</h2>
    <p>
      <b>"The dot is the ruler. "</b>
      "Pull a broad nib its own width and it leaves a diamond. An alif is five of those tall, whatever the pen. Letters are measured along the middle of the nib, to the nearest quarter of a dot, and may be half a dot out."
    </p>
    <p>
      <b>"Red is the teacher's ink. "</b>
      "Dots beside a part show the size that it should be, and the thin line through them shows yours. Dots that start on your ink lead to where it belongs. The dashed line is the model."
    </p>
    <p>
      <b>"Identifying dots must be right. "</b>
      "Tap once for each. A letter with too many, too few or misplaced dots is never accepted."
    </p>
    <p>
      <b>"Take your time. "</b>
      "The page follows your pen in small steps. If any step is more than 1¼ dots, even along a straight stem, the line is too quick to read. It's picked out in blue for you to write again, and nothing is graded."
    </p>
    <p>
      <b>"The nib's angle doesn't count. "</b>
      "It sets where the line is thick and thin. These models look best near 60°."
    </p>
    <p>
      <b>"From memory means afresh. "</b>
      "If any of a letter's ink has been graded before, it counts as a Copy."
    </p>
    children()
    <footer><button class="primary" on.click={on.close()}>"Back to the sheet"</button></footer>
  </dialog.Dialog>
}
