test "a phrase keeps the rhythm that it was played in, within limits" {
  var played = Phrase(60)
  expect played.add(64, 400) and played.add(67, 100) and played.add(72, 2400)
  expect played.beats.map(beat => beat.length) == [400, 250, 1500, 800]
  expect played.duration() == 2950
}

test "keys that go down together are a chord of up to four different notes" {
  var played = Phrase(60)
  for note in [64, 64, 67, 71] { expect played.add(note, 20) }
  expect not played.add(74, 20)
  expect played.beats == [Beat { pitches: [60, 64, 67, 71] }]
}

test "a thirteenth beat is refused, and changes nothing" {
  var played = Phrase(60)
  for _ in 0..11 { expect played.add(62, 500) }
  expect not played.add(64, 500)
  expect played.duration() == 11 * 500 + 800
}

test "the phrase is spread evenly from one end of the sheet to the other" {
  var played = Phrase(60)
  expect played.add(64, 400)
  expect played.cue(played.moment_at(0)) == Cue { beat: 0, offset: 0 }
  expect played.cue(played.moment_at(179_999)) == Cue { beat: 0, offset: 399 }
  expect played.cue(played.moment_at(180_000)) == Cue { beat: 1, offset: 0 }
  expect played.cue(played.moment_at(540_000)) == Cue { beat: 1, offset: 799 }
}
