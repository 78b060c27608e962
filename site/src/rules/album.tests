// Offers samples that are told apart by their angles, and returns the angle of the one that's kept.
fn kept(offers: [(Angle, Stage, Verdict)]) -> Angle? {
  var album = Album()
  for (angle, stage, verdict) in offers {
    album.offer(:alif, Sample { written: Writing {}, angle, stage, verdict })
  }

  album.samples.get(:alif)?.angle
}

expect kept([(30, :recall, :again)]) is none
expect kept([(30, :imitate, :accepted), (40, :trace, :excellent)]) == 30
expect kept([(30, :trace, :excellent), (40, :trace, :accepted)]) == 30
expect kept([(30, :trace, :excellent), (40, :trace, :excellent)]) == 40
