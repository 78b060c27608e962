// The alphabet in the student's own hand: the best accepted example of each letter.
import json { Json }
import ../drawing/nib { Angle }
import ./alphabet { Letter }
import ./curves
import ./progress { Stage }
import ./teacher { Verdict }
import ./writing { Writing }

pub data Sample { written: Writing, angle: Angle, stage: Stage, verdict: Verdict }

pub type Album { pub readonly samples: Map<Letter, Sample> = Map() }
  claim every _, sample in @samples { sample.verdict != :again }

pub Album is Json

pub fn Album.new() -> Album { Album {} }

// A harder stage counts for more than a better verdict, and a tie goes to the newer sample.
fn Sample.merit(self) -> (Int, Int) { (Int(@stage), Int(@verdict)) }

pub fn Album.offer(edit self, letter: Letter, sample: Sample) {
  claim if sample.verdict != :again { @samples.has(letter) }

  // Nothing is lost, unless to a try at the same letter from a harder stage, or one that's as good.
  claim every other, kept in old @samples {
    @samples.get(other) is some(now)
      and (now == kept
        or (other == letter
          and (Int(now.stage) > Int(kept.stage)
            or (now.stage == kept.stage and Int(now.verdict) >= Int(kept.verdict)))))
  }

  if sample.verdict == :again { return }
  if @samples.get(letter) is some(kept) and kept.merit() > sample.merit() { return }
  @samples[letter] = Sample { ..sample, written: compacted(sample.written) }
}

// A slow stylus leaves thousands of points, and a browser's storage is small.
fn compacted(written: Writing) -> Writing {
  steadied = written.lines.map(line => curves.steadied(curves.from_line(line)))
  Writing { lines: steadied.map(curves.to_line), dots: written.dots }
}
