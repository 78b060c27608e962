// Remembers which marks have been graded, since a letter that's mended after its corrections wasn't
// written from memory.
import json { Json }
import ./ink { Numbered }
import ./progress { Stage }

pub type Gradebook { numbers: Set<Int> }
pub Gradebook is Json

pub fn Gradebook.new() -> Gradebook { Gradebook { numbers: Set() } }

pub fn Gradebook.has_graded(self, mark: Numbered) -> Bool { @numbers.has(mark.number) }

// Notes whichever of the marks `other` has graded.
pub fn Gradebook.copy_from(edit self, other: Gradebook, marks: [Numbered]) {
  claim every number: Int {
    @numbers.has(number)
      == ((old @numbers).has(number)
        or (other.numbers.has(number) and any mark in marks { mark.number == number }))
  }

  for mark in marks {
    if other.has_graded(mark) { @numbers.add(mark.number) }
  }
}

// Notes that the marks have been graded, and returns the stage that the try counts as.
pub fn Gradebook.enter(edit self, marks: [Numbered], stage: Stage) -> Stage {
  spec is_fresh = every mark in marks { not (old self).has_graded(mark) }
  claim result == if stage == :recall and not is_fresh { :imitate } else { stage }

  // Ink that has been graded never earns From memory, and this ink now has been.
  claim if result == :recall {
    every mark in marks { not (old @numbers).has(mark.number) }
  }

  claim every mark in marks { @numbers.has(mark.number) }

  // Nothing is forgotten, and nothing else is taken to have been graded.
  claim every number: Int {
    @numbers.has(number)
      == ((old @numbers).has(number) or any mark in marks { mark.number == number })
  }

  is_mended = marks.any(mark => @has_graded(mark))
  for mark in marks { @numbers.add(mark.number) }
  if stage == :recall and is_mended { :imitate } else { stage }
}
