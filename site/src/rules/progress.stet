import json { Json }
import ./alphabet { Letter }
import ./forms { Glyph }
import ./teacher { Verdict }

// Each form is learned in three stages, with less help at each.
pub table Stage | title: Str    | instruction: Str {
  trace         | "Trace"       | "Follow the pale letter, starting at the 1."
  imitate       | "Copy"        | "Look at the model, and write it on the line."
  recall        | "From memory" | "The model is covered. Write it unaided."
}

pub Stage is Json

// The best verdict that the student has had for each exercise. Those for Alone are in `passes`,
// where they were saved before there were other forms.
pub type Progress {
  passes: Map<(Letter, Stage), Verdict> = Map(),
  joined_passes: Map<(Glyph, Stage), Verdict> = Map(),
}

pub Progress is Json

pub fn Progress.new() -> Progress { Progress {} }

pub fn Progress.best(self, glyph: Glyph, stage: Stage) -> Verdict {
  claim every (letter, step), verdict in @passes {
    if glyph == forms.alone(letter) and stage == step { result == verdict }
  }

  if glyph.form == :alone { return @passes.get((glyph.letter, stage)) else :again }
  @joined_passes.get((glyph, stage)) else :again
}

pub fn Progress.note(edit self, glyph: Glyph, stage: Stage, verdict: Verdict) {
  claim Int(@best(glyph, stage)) == max(Int(old @best(glyph, stage)), Int(verdict))
  claim if verdict == :again { identical(self, old self) }
  claim every other: Glyph {
    every step: Stage {
      (other, step) == (glyph, stage) or @best(other, step) == (old self).best(other, step)
    }
  }

  if Int(verdict) <= Int(@best(glyph, stage)) { return }
  if glyph.form == :alone {
    @passes[(glyph.letter, stage)] = verdict
  } else {
    @joined_passes[(glyph, stage)] = verdict
  }
}

fn Progress.has_passed(self, glyph: Glyph, stage: Stage) -> Bool { @best(glyph, stage) != :again }

pub fn Progress.stages_passed(self, glyph: Glyph) -> Int {
  Stage.all.count(stage => @has_passed(glyph, stage))
}

// A form is learned once it has been written from memory.
pub fn Progress.learned_count(self, among: [Glyph]) -> Int {
  among.count(glyph => @has_passed(glyph, :recall))
}

pub fn Progress.first_unlearned(self) -> Glyph {
  course = forms.standing_alone + forms.joined
  course.first_where(glyph => not @has_passed(glyph, :recall)) else forms.alone(:alif)
}

// The stage after the hardest one that has been passed.
pub fn Progress.stage_for(self, glyph: Glyph) -> Stage {
  if @has_passed(glyph, :recall) or @has_passed(glyph, :imitate) { return :recall }
  if @has_passed(glyph, :trace) { :imitate } else { :trace }
}

// The exercise that follows this one.
pub fn Progress.after(self, glyph: Glyph, stage: Stage) -> (Glyph, Stage) {
  match stage {
    :trace => (glyph, :imitate)
    :imitate => (glyph, :recall)
    :recall => (glyph.next(), @stage_for(glyph.next()))
  }
}
