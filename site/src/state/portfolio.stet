// What the student has achieved, which the browser remembers.
import storage
import ../rules/album { Album, Sample }
import ../rules/forms { Glyph }
import ../rules/progress { Progress }

live saved_progress = storage.slot("progress", Progress())
live saved_album = storage.slot("album", Album())

pub live record = @saved_progress.value
pub live best_tries = @saved_album.value

pub fn add(glyph: Glyph, sample: Sample) {
  @saved_progress.change(it => it.note(glyph, sample.stage, sample.verdict))
  @saved_album.change(it => it.offer(glyph, sample))
}

pub fn erase() {
  @saved_progress.set(Progress())
  @saved_album.set(Album())
}
