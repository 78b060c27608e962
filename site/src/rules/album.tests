// Offers samples that are told apart by their angles, and returns the angle of the one that's kept.
fn kept(offers: [(Angle, Stage, Verdict)]) -> Angle? {
  var album = Album()
  for (angle, stage, verdict) in offers {
    album.offer(forms.alone(:alif), Sample { written: Writing {}, angle, stage, verdict })
  }

  album.sample(forms.alone(:alif))?.angle
}

expect kept([(30, :recall, :again)]) is none
expect kept([(30, :imitate, :accepted), (40, :trace, :excellent)]) == 30
expect kept([(30, :trace, :excellent), (40, :trace, :accepted)]) == 30
expect kept([(30, :trace, :excellent), (40, :trace, :excellent)]) == 40

test "each form keeps its own best try" {
  var album = Album()
  for i, glyph in forms.of(:ba)[..3] {
    stage = Stage.all[2 - i]
    album.offer(glyph, Sample { written: Writing {}, angle: 30 + i, stage, verdict: :accepted })
  }

  expect forms.of(:ba).map(glyph => album.sample(glyph)?.angle) == [30, 31, 32, none]
  expect (album.count(forms.standing_alone), album.count(forms.joined)) == (1, 2)
}
