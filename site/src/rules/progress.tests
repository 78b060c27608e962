test "a letter opens at the stage after the hardest one passed" {
  var progress = Progress()
  progress.note(:ba, :trace, :accepted)
  progress.note(:ta, :imitate, :accepted)
  progress.note(:alif, :recall, :accepted)
  expect [Letter.ba, :ta, :alif, :tha].map(letter => progress.stage_for(letter))
    == [:imitate, :recall, :recall, :trace]
  expect progress.after(:ya, :recall) == (:alif, :recall)
}

test "a student who has learned every letter starts again at alif" {
  var progress = Progress()
  for letter in Letter.all { progress.note(letter, :recall, :accepted) }
  expect progress.learned_count() == 28 and progress.first_unlearned() == :alif
}
