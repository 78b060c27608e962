// Where the sheet is kept between visits. All tabs share it, but one that's open never takes up
// another's sheet, so this isn't a slot, which would follow them.
import ../rules/keeping { Kept }

const key = "sheet"

pub var at_opening = look()

pub fn look() -> Kept? { keeping.from_text(try Storage.get(:local, key)) }

pub fn put(kept: Kept) {
  // The progress and the album have keys of their own.
  claim before Storage.set(_, written, _) { written == "sheet" }

  _ = Storage.set(:local, key, keeping.to_text(kept))
}
