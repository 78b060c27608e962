// What the student has achieved, which the browser remembers.
import storage
import ../rules/album { Album, Sample }
import ../rules/alphabet { Letter }
import ../rules/progress { Progress }

live saved_progress = storage.slot("progress", Progress())
live saved_album = storage.slot("album", Album())

pub live record = @saved_progress.value
pub live samples = @saved_album.value.samples

pub fn add(letter: Letter, sample: Sample) {
  @saved_progress.change(it => it.note(letter, sample.stage, sample.verdict))
  @saved_album.change(it => it.offer(letter, sample))
}

pub fn erase() {
  @saved_progress.set(Progress())
  @saved_album.set(Album())
}
