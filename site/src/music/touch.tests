// Which notes a touch is heard to play.
import ../dough/kneading { at, fold, pull }
import ../dough/places { Spot }
import ./ears { Held, Recording, listen, notes_in, power_at, three_notes, touching, twelve_notes }
import ./phrase { Beat }
import ./pitch { hertz }

test "a fold plays a chord of just the layers under the finger" {
  var dough = Sheet()
  fold(edit dough, (200, 0), (0, 0))
  expect notes_in(listen(touching(three_notes(65), dough, 0))) == [65, 74]
  expect notes_in(listen(touching(three_notes(65), dough, -150))) == [60]
}

test "right beside another note, a touch still plays only its own" {
  expect notes_in(listen(touching(three_notes(65), Sheet(), 89))) == [65]
  expect notes_in(listen(touching(three_notes(65), Sheet(), 90))) == [74]
}

test "a tear is silent" {
  var dough = Sheet()
  pull(edit dough, (200, -40), (700, -40))
  expect listen(touching(three_notes(65), dough, 400)).all(sample => sample == 0.0)
}

test "both ends of the shortest beat can be played, at any usual rate" {
  rate = each(22_050, 44_100, 48_000)
  played = Phrase { beats: [Beat { pitches: [76], length: phrase.shortest_beat }] }
  ends = [0, 249].map(moment => Voice { cue: played.cue(moment), thickness: 250_000 })
  expect listen(Recording(played, rate: rate).player(ends)).any(sample => sample != 0.0)
}

fn notes_under(dough: Sheet, spots: [(Int, Int)]) -> List<Int> {
  scale = twelve_notes()
  fingers = spots.map(((x, y)) => Finger { id: x, point: Spot { x, y }.point() })
  voices = heard_voices(touches_on(scale, dough, fingers))
  held = Held(Recording(scale), voices)

  // Semitones take long windows to tell apart. Above these twelve, there are their octaves.
  powers = List.filled_by(12, i => (60 + i, power_at(held.heard, hertz(60 + i), window: 4000)))
  strongest = powers.map(it => it.1).max() else 0.0
  powers.filter(it => it.1 > strongest / 6.0).map(it => it.0)
}

test "sixteen layers play all twelve of the notes that lie in them" {
  var dough = Sheet()
  for (from, to) in [(200, -200), (-270, 0), (-135, 0), (-68, 0)] {
    fold(edit dough, (from, 0), (to, 0))
  }

  expect at(dough, -15, 0).size == 16
  expect notes_under(dough, [(-15, 0)]) == List.filled_by(12, i => 60 + i)
}

test "several fingers play all of their layers at once, and no others" {
  var dough = Sheet()
  fold(edit dough, (200, 0), (-200, 0))
  fold(edit dough, (0, 100), (0, -100))
  fold(edit dough, (0, -150), (0, 0))
  spots = [(-245, -40), (300, 0), (-155, -40), (-65, -40)]
  expect spots.map(((x, y)) => at(dough, x, y).size) == [8, 0, 8, 8]
  expect notes_under(dough, spots) == [60, 62, 64, 67, 69, 71]
}
