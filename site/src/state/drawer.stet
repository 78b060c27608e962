// Where the sheet is kept between visits. All tabs share it, but one that's open never takes up
// another's sheet, so this isn't a slot, which would follow them. saving.stet says what goes in.
import ../rules/keeping { Kept, Sheet }

const key = "sheet"

pub var at_opening = look()

pub fn look() -> Kept? { keeping.from_text(try Storage.get(:local, key)) }

// If there's no room for the ink, the rest is kept without it. An older sheet is never left behind,
// since it would come back with ink that's gone, or as fresh when it has been graded.
pub fn put(kept: Kept) {
  if store(keeping.to_text(kept)) { return }
  blank = Kept { ..kept, sheet: Sheet { ..kept.sheet, marks: [] } }
  if not store(keeping.to_text(blank)) { _ = store(none) }
}

// Frees the drawer's share of the browser's storage, until the next `put`.
pub fn take_out() -> Kept? {
  kept = look()
  _ = store(none)
  kept
}

// Returns false if the browser has no room.
fn store(text: Str?) -> Bool {
  // The progress and the album have keys of their own.
  claim before Storage.set(_, written, _) { written == "sheet" }

  Storage.set(:local, key, text)
}
