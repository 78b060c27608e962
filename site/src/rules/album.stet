// The alphabet in the student's own hand: the best accepted example of each form.
import json { Json }
import ../drawing/nib { Angle }
import ./alphabet { Letter }
import ./curves
import ./forms { Glyph }
import ./progress { Stage }
import ./teacher { Verdict }
import ./writing { Writing }

pub data Sample { written: Writing, angle: Angle, stage: Stage, verdict: Verdict }

// The samples of Alone are in `samples`, where they were saved before there were other forms.
pub type Album { samples: Map<Letter, Sample> = Map(), joined_samples: Map<Glyph, Sample> = Map() }
  claim every _, sample in @samples { sample.verdict != :again }
  claim every _, sample in @joined_samples { sample.verdict != :again }

pub Album is Json

pub fn Album.new() -> Album { Album {} }

pub fn Album.sample(self, glyph: Glyph) -> Sample? {
  claim every letter, kept in @samples {
    if glyph == forms.alone(letter) { result == kept }
  }

  if glyph.form == :alone { @samples.get(glyph.letter) } else { @joined_samples.get(glyph) }
}

pub fn Album.count(self, among: [Glyph]) -> Int { among.count(glyph => @sample(glyph) is not none) }

// A harder stage counts for more than a better verdict, and a tie goes to the newer sample.
fn Sample.merit(self) -> (Int, Int) { (Int(@stage), Int(@verdict)) }

pub fn Album.offer(edit self, glyph: Glyph, sample: Sample) {
  claim if sample.verdict != :again { @sample(glyph) is not none }
  claim every other: Glyph { other == glyph or @sample(other) == (old self).sample(other) }

  // Nothing is lost, unless to a try at the same form from a harder stage, or one that's as good.
  claim if (old self).sample(glyph) is some(kept) {
    @sample(glyph) is some(now)
      and (now == kept
        or Int(now.stage) > Int(kept.stage)
        or (now.stage == kept.stage and Int(now.verdict) >= Int(kept.verdict)))
  }

  if sample.verdict == :again { return }
  if @sample(glyph) is some(kept) and kept.merit() > sample.merit() { return }
  compact = Sample { ..sample, written: compacted(sample.written) }
  if glyph.form == :alone {
    @samples[glyph.letter] = compact
  } else {
    @joined_samples[glyph] = compact
  }
}

// A slow stylus leaves thousands of points, and a browser's storage is small.
fn compacted(written: Writing) -> Writing {
  steadied = written.lines.map(line => curves.steadied(curves.from_line(line)))
  Writing { lines: steadied.map(curves.to_line), dots: written.dots }
}
