// These tests listen to the samples that a touch makes.
import math { tau }
import ../dough/kneading { fold, pull }
import ../dough/places { Spot }
import ../dough/sheet { Sheet }
import ./phrase { Beat, Phrase }
import ./pitch { Pitch }

const test_rate = 8000

// Each note has a third of the sheet, so they meet at x = -90 and x = 90.
fn three_notes(middle: Pitch) -> Phrase {
  Phrase { beats: [Beat { pitches: [60] }, Beat { pitches: [middle] }, Beat { pitches: [74] }] }
}

fn touching(played: Phrase, dough: Sheet, x: Int) -> Granulator {
  var player = Granulator(test_rate)
  player.load(tape.record(played, test_rate))
  player.play(voice.voices_at(played, dough, Spot { x, y: -40 }.point()))
  player
}

// About a second of the left channel.
fn listen(take player: Granulator) -> List<F64> {
  var heard = List<F64>(), block = List.filled(256, F32(0.0))
  for _ in 0..64 {
    player.fill(edit block)
    for i in 0..256 by 2 { heard.push(F64(block[i])) }
  }

  heard
}

fn power_at(heard: [F64], frequency: F64) -> F64 {
  var power = 0.0
  for part in heard.chunks(1024) {
    var real = 0.0, imaginary = 0.0
    for i, sample in part {
      faded = sample * (pi * F64(i) / 1024.0).sin().powi(2)
      angle = tau * frequency * F64(i) / F64(test_rate)
      real += faded * angle.cos()
      imaginary += faded * angle.sin()
    }

    power += real * real + imaginary * imaginary
  }

  power
}

// The notes, of four octaves, that have at least a quarter of the strongest one's power.
fn notes_in(heard: [F64]) -> List<Int> {
  powers = List.filled_by(48, i => (i + 45, power_at(heard, 110.0 * (F64(i) / 12.0).exp2())))
  strongest = powers.map(it => it.1).max() else 0.0
  powers.filter(it => it.1 > strongest / 4.0).map(it => it.0)
}

test "stretched or bunched, a note keeps its pitch" {
  note = each(60, 63, 69, 76)
  var dough = Sheet()
  expect notes_in(listen(touching(three_notes(note), dough, 0))) == [note]

  pull(edit dough, (80, -40), (380, -40))
  expect notes_in(listen(touching(three_notes(note), dough, 150))) == [note]

  dough = Sheet()
  pull(edit dough, (-150, -40), (50, -40))
  expect notes_in(listen(touching(three_notes(note), dough, 120))) == [note]
}

test "a fold plays a chord of just the layers under the finger" {
  var dough = Sheet()
  fold(edit dough, (200, 0), (0, 0))
  expect notes_in(listen(touching(three_notes(65), dough, 0))) == [65, 74]
  expect notes_in(listen(touching(three_notes(65), dough, -150))) == [60]
}

test "right beside another note, a touch still plays only its own" {
  expect notes_in(listen(touching(three_notes(65), Sheet(), 89))) == [65]
  expect notes_in(listen(touching(three_notes(65), Sheet(), 90))) == [74]
}

test "the thinner the dough, the more air there is in its sound" {
  var dough = Sheet(), last_air = 0.0
  for hand in [80, 180, 400] {
    heard = listen(touching(three_notes(69), dough, hand / 2 - 40))

    // Noise is uneven, so it's measured over a whole band, above the highest harmonic.
    air = List.filled_by(40, i => power_at(heard, 2400.0 + 30.0 * F64(i))).sum()
      / power_at(heard, 440.0)
    expect air > 2.0 * last_air
    last_air = air
    pull(edit dough, (hand, -40), (if hand == 80 { 180 } else { 400 }, -40))
  }
}

test "a tear is silent" {
  var dough = Sheet()
  pull(edit dough, (200, -40), (700, -40))
  expect listen(touching(three_notes(65), dough, 400)).all(sample => sample == 0.0)
}

test "a held touch has no gaps, and doesn't clip even through sixteen layers" {
  var dough = Sheet()
  if each(false, true) {
    fold(edit dough, (200, 0), (-200, 0))
    fold(edit dough, (0, 100), (0, -100))
    fold(edit dough, (-260, 0), (0, 0))
    fold(edit dough, (0, -150), (0, 0))
  }

  heard = listen(touching(three_notes(65), dough, -70))
  expect heard.all(sample => sample.abs() < 1.0)
  for part in heard[1024..].chunks(512) { expect part.any(sample => sample.abs() > 0.02) }
}

test "both ends of the shortest beat can be played, at any usual rate" {
  rate = each(22_050, 44_100, 48_000)
  played = Phrase { beats: [Beat { pitches: [76], length: phrase.shortest_beat }] }
  var player = Granulator(rate)
  player.load(tape.record(played, rate))
  player.play([0, 249].map(moment => Voice { cue: played.cue(moment), thickness: 250_000 }))
  expect listen(player).any(sample => sample != 0.0)
}
