// Whether a note stays in tune, however its dough is stretched.
import ../dough/fresh
import ../dough/kneading { pull }
import ../dough/sheet { Sheet }
import ./ears { Recording, cents_above, listen, notes_in, three_notes, touching }
import ./grains { grain_ms }
import ./phrase { Beat, Phrase }
import ./pitch { Pitch }
import ./tape
import ./voice { Voice }

test "stretched or bunched, a note keeps its pitch" {
  note = each(60, 63, 69, 76)
  var dough = Sheet()
  expect notes_in(listen(touching(three_notes(note), dough, 0))) == [note]

  pull(edit dough, (80, -40), (380, -40))
  expect notes_in(listen(touching(three_notes(note), dough, 150))) == [note]

  dough = Sheet()
  pull(edit dough, (-150, -40), (50, -40))
  expect notes_in(listen(touching(three_notes(note), dough, 120))) == [note]
}

// The keys' frequencies, as a piano tuner's table gives them.
const concert_pitch: List<F64> = [
  261.63, 277.18, 293.66, 311.13, 329.63, 349.23, 369.99, 392.0, 415.3, 440.0, 466.16, 493.88,
  523.25, 554.37, 587.33, 622.25, 659.26,
]

// Grains fall at random, so it takes half a minute of them to measure a pitch to about a cent.
fn expect_in_tune(note: Pitch, moment: Int, thicknesses: [Int], rate: Int) {
  played = Phrase { beats: [Beat { pitches: [note], length: 1500 }] }
  var player = Recording(played, rate: rate).player([])
  for thickness in thicknesses {
    player.play([Voice { cue: played.cue(moment), thickness }])
    heard = listen(player, samples: 30 * rate)
    expect cents_above(heard, concert_pitch[note - 60], rate).abs() <= 3.0
  }
}

test "every key is within 3 cents of its pitch, from bunched dough down to the limit" {
  set_time_limit(120s)
  note = each(pitch.lowest..=pitch.highest)
  thicknesses = [sheet.thickest, fresh.usual_thickness, 700_000, sheet.tearing_limit]
  expect_in_tune(note, 93 * (note - pitch.lowest), thicknesses, each(44_100, 48_000))
}

test "moments that once went a fifth of a semitone off as they thinned are in tune" {
  set_time_limit(120s)
  (note, moment, rate) = each((62, 800, 44_100), (60, 600, 48_000), (60, 400, 48_000))
  expect_in_tune(note, moment, [sheet.tearing_limit], rate)
}

// A finger can rest on any moment, so it isn't enough for a take to be in tune on the whole.
test "every stretch of tape that a grain could be cut from is within 3 cents" {
  set_time_limit(120s)
  (note, rate) = (each(pitch.lowest..=pitch.highest), each(44_100, 48_000))
  recorded = tape.record(Phrase { beats: [Beat { pitches: [note], length: 1500 }] }, rate)[0]
  size = grain_ms * rate / 1000
  for track in [recorded.tone, recorded.breath] {
    samples = track.map(sample => F64(sample))
    for start in 0..=samples.size - size by rate / 100 {
      expect cents_above(samples[start..start + size], concert_pitch[note - 60], rate).abs() <= 3.0
    }
  }
}
