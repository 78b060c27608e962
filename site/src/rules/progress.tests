import ./forms { Form, alone }

test "a letter opens at the stage after the hardest one passed" {
  var progress = Progress()
  progress.note(alone(:ba), :trace, :accepted)
  progress.note(alone(:ta), :imitate, :accepted)
  progress.note(alone(:alif), :recall, :accepted)
  expect [Letter.ba, :ta, :alif, :tha].map(letter => progress.stage_for(alone(letter)))
    == [:imitate, :recall, :recall, :trace]
  expect progress.after(alone(:ya), :recall) == (alone(:alif), :recall)
}

test "the joined forms come after all 28 letters, and then the student starts again at alif" {
  var progress = Progress(), opened = List<Text>()
  for _ in 0..100 {
    opened.push(progress.first_unlearned().title())
    progress.note(progress.first_unlearned(), :recall, :accepted)
  }

  expect opened[..28] == Letter.all.map(letter => "{letter.title}")
  expect opened[28..33] == ["Final Alif", "Initial Bāʾ", "Medial Bāʾ", "Final Bāʾ", "Initial Tāʾ"]
  expect progress.learned_count(forms.standing_alone) == 28
  expect progress.learned_count(forms.joined) == 72 and progress.first_unlearned() == alone(:alif)
}

test "after From memory comes the same form of the next letter that has it, at its own stage" {
  var progress = Progress()
  (form, letter, next) =
    each((Form.initial, Letter.kha, Letter.sin), (:medial, :ya, :ba), (:final, :ya, :alif))
  progress.note(Glyph { letter: next, form }, :trace, :accepted)
  progress.note(alone(next), :recall, :accepted)
  expect progress.after(Glyph { letter, form }, :recall) == (Glyph { letter: next, form }, :imitate)
}
