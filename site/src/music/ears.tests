// What the tests of sound share: phrases to play, a player for them, and ways to measure it.
import math { pi, tau }
import ../dough/places { Spot }
import ../dough/sheet { Sheet }
import ./grains { Granulator }
import ./phrase { Beat, Phrase }
import ./pitch { Pitch }
import ./tape { Take }
import ./voice { Voice }

pub const test_rate = 8000

// Each note has a third of the sheet, so they meet at x = -90 and x = 90.
pub fn three_notes(middle: Pitch) -> Phrase {
  Phrase { beats: [Beat { pitches: [60] }, Beat { pitches: [middle] }, Beat { pitches: [74] }] }
}

// Each note has a twelfth of the sheet, which is 45 mm.
pub fn twelve_notes() -> Phrase {
  Phrase { beats: List.filled_by(12, i => Beat { pitches: [60 + i], length: 250 }) }
}

// A phrase's tape, which is made once for any number of players.
pub data Recording { takes: List<Take>, rate: Int }

pub fn Recording.new(played: Phrase, rate: Int = test_rate) -> Recording {
  Recording { takes: tape.record(played, rate), rate }
}

// A player that has just been given these voices. The seed stands for whatever it played before.
pub fn Recording.player(self, voices: [Voice], seed: Int = 1) -> Granulator {
  var made = Granulator(@rate, seed: seed)
  made.load(@takes)
  made.play(voices)
  made
}

pub fn touching(played: Phrase, dough: Sheet, x: Int) -> Granulator {
  Recording(played).player(voice.voices_at(played, dough, Spot { x, y: -40 }.point()))
}

pub fn pass_time(edit player: Granulator, milliseconds: Int) {
  var block = List.filled(2 * test_rate / 1000, F32(0.0))
  for _ in 0..milliseconds { player.fill(edit block) }
}

// The left channel, for about a second at the tests' usual rate.
pub fn listen(take player: Granulator, samples: Int = 8192) -> List<F64> {
  var heard = List<F64>(), block = List.filled(256, F32(0.0))
  for _ in 0..samples / 128 {
    player.fill(edit block)
    for i in 0..256 by 2 { heard.push(F64(block[i])) }
  }

  heard
}

pub fn power_at(heard: [F64], frequency: F64, rate: Int = test_rate, window: Int = 1024) -> F64 {
  var power = 0.0
  for part in heard.chunks(window) {
    var real = 0.0, imaginary = 0.0
    for i, sample in part {
      faded = sample * (pi * F64(i) / F64(window)).sin().powi(2)
      angle = tau * frequency * F64(i) / F64(rate)
      real += faded * angle.cos()
      imaginary += faded * angle.sin()
    }

    power += real * real + imaginary * imaginary
  }

  power
}

// The notes, of four octaves, that have at least a quarter of the strongest one's power.
pub fn notes_in(heard: [F64]) -> List<Int> {
  powers = List.filled_by(48, i => (i + 45, power_at(heard, 110.0 * (F64(i) / 12.0).exp2())))
  strongest = powers.map(it => it.1).max() else 0.0
  powers.filter(it => it.1 > strongest / 4.0).map(it => it.0)
}

// Four seconds of a finger that's held still.
pub data Held { heard: List<F64>, rate: Int }

pub fn Held.new(recorded: Recording, voices: [Voice], seed: Int = 1) -> Held {
  rate = recorded.rate
  Held { heard: listen(recorded.player(voices, seed: seed), samples: 4 * rate), rate }
}

pub fn Held.decibels(self, frequency: F64) -> F64 {
  10.0 * power_at(@heard, frequency, rate: @rate).log10()
}

// How many cents the sound near `frequency` is above it. A sharp note's phase gains on a true
// one's, so this adds up the gain from each short window to the next, which is far finer than their
// bands.
pub fn cents_above(heard: [F64], frequency: F64, rate: Int) -> F64 {
  (size, hop, turn) = (rate / 40, rate / 80, tau * frequency / F64(rate))
  fade = List.filled_by(size, i => (pi * F64(i) / F64(size)).sin().powi(2))
  fork =
    List.filled_by(size, i => (fade[i] * (turn * F64(i)).cos(), -fade[i] * (turn * F64(i)).sin()))
  var last = (0.0, 0.0), in_step = 0.0, ahead = 0.0
  for start in 0..heard.size - size by hop {
    var real = 0.0, imaginary = 0.0
    for i, (cosine, sine) in fork {
      real += heard[start + i] * cosine
      imaginary += heard[start + i] * sine
    }

    in_step += real * last.0 + imaginary * last.1
    ahead += imaginary * last.0 - real * last.1
    last = (real, imaginary)
  }

  due = turn * F64(hop)
  gain = (ahead * due.cos() - in_step * due.sin()).atan2(in_step * due.cos() + ahead * due.sin())
  1200.0 * (1.0 + gain / due).log2()
}

test "the tuner reads a note that's slightly off, even beside a loud octave" {
  (cents, rate) = (each(-100.0, -4.0, 0.0, 4.0, 30.0), each(44_100, 48_000))
  turn = tau * 261.63 * (cents / 1200.0).exp2() / F64(rate)
  wave = List.filled_by(rate / 5, i => (turn * F64(i)).sin() + (2.0 * turn * F64(i)).sin())
  expect cents_above(wave, 261.63, rate).is_near(cents, 0.1)
}
