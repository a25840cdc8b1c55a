// Synthesizes the sound that grains are cut from. The page runs this as Wasm, in a worker.
import math { tau }
import random
import ./phrase { Beat, Phrase }
import ./pitch { Pitch, hertz }

// How loud each harmonic of a note is, starting with the fundamental.
pub const harmonics: List<F64> = [1.0, 0.42, 0.2, 0.12, 0.05]

// How soon a breath's fundamental comes back to its usual strength.
const recovery_ms = 4.0

// One beat, recorded twice. `tone` is a soft bell, and `breath` is air blown across a pipe of the
// same pitch, which is what thin dough plays.
pub data Take { tone: List<F32>, breath: List<F32> } where tone.size == breath.size

export fn record(played: Phrase, rate: Int) -> List<Take> {
  played.beats.map(beat => record_beat(beat, rate))
}

fn record_beat(beat: Beat, rate: Int) -> Take {
  size = beat.length * rate / 1000
  level = 1.0 / F64(beat.pitches.size).sqrt()
  steadying = (-1000.0 / (recovery_ms * F64(rate))).exp()
  var tone = List.filled(size, F32(0.0)), breath = List.filled(size, F32(0.0))
  for note in beat.pitches {
    for i, strength in harmonics {
      number = F64(i + 1)
      turn = tau * hertz(note) * number / F64(rate)
      wave = List.filled_by(size, at => level * strength * (turn * F64(at)).sin())
      ring(edit tone, wave, (-1.6 * number / F64(rate)).exp())

      // The fundamental stays near its usual strength, or a moment could sound an octave too high.
      // The overtones sway freely, and are softer so that they don't rival it as they swell.
      (force, linger) = if i == 0 { (0.71, steadying) } else { (0.56, 1.0) }
      blow(edit breath, wave, force, 9.0 * number * number / F64(rate).sqrt(), linger, turn.bits())
    }
  }

  hiss(edit breath)
  Take { tone, breath }
}

// Adds a wave that fades only part of the way, so that the end of a long note is still worth
// touching.
fn ring(edit samples: [F32], wave: [F64], fade: F64) {
  var strike = 0.6
  for i, height in wave {
    samples[i] += F32((0.4 + strike) * height)
    strike *= fade
  }
}

// Adds a wave whose strength is jostled, which spreads it into a band of noise that's even on both
// sides of its pitch. Jostling its phase would spread it too, but leave each moment sharp or flat.
// `linger` is the share of the jostling so far that's kept from one sample to the next.
fn blow(edit samples: [F32], wave: [F64], force: F64, jostle: F64, linger: F64, seed: u64) {
  var noise = random.new(seed), sway = 0.0
  for i, height in wave {
    sway = linger * sway + jostle * (noise.float() - 0.5)
    samples[i] += F32(force * (tau / 8.0 + sway).sin() * height)
  }
}

fn hiss(edit samples: [F32]) {
  var noise = random.new(1), softened = 0.0
  for edit sample in samples {
    softened += 0.4 * (noise.float() - 0.5 - softened)
    sample += F32(0.3 * softened)
  }
}
