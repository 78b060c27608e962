import json { Json }
import ./alphabet { Letter }
import ./teacher { Verdict }

// Each letter is learned in three stages, with less help at each.
pub table Stage | title: Str    | instruction: Str {
  trace         | "Trace"       | "Follow the pale letter, starting at the 1."
  imitate       | "Copy"        | "Look at the model, and write it on the line."
  recall        | "From memory" | "The model is covered. Write it unaided."
}

pub Stage is Json

// The best verdict that the student has had for each exercise.
pub type Progress { passes: Map<(Letter, Stage), Verdict> = Map() }
pub Progress is Json

pub fn Progress.new() -> Progress { Progress {} }

pub fn Progress.best(self, letter: Letter, stage: Stage) -> Verdict {
  @passes.get((letter, stage)) else :again
}

pub fn Progress.note(edit self, letter: Letter, stage: Stage, verdict: Verdict) {
  claim Int(@best(letter, stage)) == max(Int(old @best(letter, stage)), Int(verdict))
  claim if verdict == :again { identical(self, old self) }
  claim every other: Letter {
    every step: Stage {
      (other, step) == (letter, stage) or @best(other, step) == (old self).best(other, step)
    }
  }

  if Int(verdict) > Int(@best(letter, stage)) { @passes[(letter, stage)] = verdict }
}

fn Progress.has_passed(self, letter: Letter, stage: Stage) -> Bool {
  @best(letter, stage) != :again
}

pub fn Progress.stages_passed(self, letter: Letter) -> Int {
  Stage.all.count(stage => @has_passed(letter, stage))
}

// A letter is learned once it has been written from memory.
pub fn Progress.learned_count(self) -> Int {
  Letter.all.count(letter => @has_passed(letter, :recall))
}

pub fn Progress.first_unlearned(self) -> Letter {
  Letter.all.first_where(letter => not @has_passed(letter, :recall)) else :alif
}

// The stage after the hardest one that has been passed.
pub fn Progress.stage_for(self, letter: Letter) -> Stage {
  if @has_passed(letter, :recall) or @has_passed(letter, :imitate) { return :recall }
  if @has_passed(letter, :trace) { :imitate } else { :trace }
}

// The exercise that follows this one. The alphabet goes round from yāʾ to alif.
pub fn Progress.after(self, letter: Letter, stage: Stage) -> (Letter, Stage) {
  following = Letter.all[(Int(letter) + 1) % Letter.all.size]
  match stage {
    :trace => (letter, :imitate)
    :imitate => (letter, :recall)
    :recall => (following, @stage_for(following))
  }
}
