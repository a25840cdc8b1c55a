import ../dough/places { Spot }
import ../dough/sheet { Sheet }
import ./voice { voices_at }

test "a phrase keeps the rhythm that it was played in, within limits" {
  var played = Phrase(60)
  expect played.add(64, 400) and played.add(67, 100) and played.add(72, 2400)
  expect played.beats.map(beat => beat.length) == [400, 250, 1500, 800]
  expect played.duration() == 2950
}

test "keys that go down together are a chord of up to four different notes" {
  var played = Phrase(60)
  for note in [64, 64, 67, 71] { expect played.add(note, 20) }
  expect not played.add(74, 20)
  expect played.beats == [Beat { pitches: [60, 64, 67, 71] }]
}

test "a thirteenth beat is refused, and changes nothing" {
  var played = Phrase(60)
  for _ in 0..11 { expect played.add(62, 500) }
  expect not played.add(64, 500)
  expect played.duration() == 11 * 500 + 800
}

test "the phrase is spread evenly from one end of the sheet to the other" {
  var played = Phrase(60)
  expect played.add(64, 400)
  expect played.cue(played.moment_at(0)) == Cue { beat: 0, offset: 0 }
  expect played.cue(played.moment_at(179_999)) == Cue { beat: 0, offset: 399 }
  expect played.cue(played.moment_at(180_000)) == Cue { beat: 1, offset: 0 }
  expect played.cue(played.moment_at(540_000)) == Cue { beat: 1, offset: 799 }
}

fn expect_every_note_along_the_middle_row(gaps: [Int]) {
  var played = Phrase(72)
  for gap in gaps {
    _ = played.add(60, gap)
    voices = List.filled_by(541, i => voices_at(played, Sheet(), Spot { x: i - 270, y: 0 }.point()))
    beats = voices.flat_map(it => it.map(voice => voice.cue.beat))

    // The narrowest is a quick note among slow ones, which has 8 mm.
    for number in 0..played.beats.size { expect beats.count(it => it == number) >= 8 }
  }
}

type Gap = Int where 0 <= it <= 2500

test "however a phrase is played, every note can be touched along the middle row" (
  gaps: [Gap; 14],
) {
  expect_every_note_along_the_middle_row(gaps.map(it => Int(it)))
}

test "a quick note can be touched, wherever it comes among the slowest" {
  quick = each(0..11)
  expect_every_note_along_the_middle_row(List.filled_by(11, i => if i == quick {
    60
  } else {
    2500
  }))
}
