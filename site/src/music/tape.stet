// Synthesizes the sound that grains are cut from.
import math { tau }
import random
import ./phrase { Beat, Phrase }
import ./pitch { Pitch, hertz }

// How loud each harmonic of a note is, starting with the fundamental.
pub const harmonics: List<F64> = [1.0, 0.42, 0.2, 0.12, 0.05]

// One beat, recorded twice. `tone` is a soft bell, and `breath` is air blown across a pipe of the
// same pitch, which is what thin dough plays.
pub data Take { tone: List<F32>, breath: List<F32> } where tone.size == breath.size

pub fn record(played: Phrase, rate: Int) -> List<Take> {
  played.beats.map(beat => record_beat(beat, rate))
}

fn record_beat(beat: Beat, rate: Int) -> Take {
  size = beat.length * rate / 1000
  level = 1.0 / F64(beat.pitches.size).sqrt()
  var tone = List.filled(size, F32(0.0)), breath = List.filled(size, F32(0.0))
  for note in beat.pitches {
    for i, strength in harmonics {
      number = F64(i + 1)
      turn = tau * hertz(note) * number / F64(rate)
      ring(edit tone, turn, level * strength, (-1.6 * number / F64(rate)).exp())
      blow(edit breath, turn, level * 0.5 * strength, 9.0 * number * number / F64(rate).sqrt())
    }
  }

  hiss(edit breath)
  Take { tone, breath }
}

// Adds a sine wave that goes `turn` radians a sample. It fades only part of the way, so that the
// end of a long note is still worth touching.
fn ring(edit samples: [F32], turn: F64, level: F64, fade: F64) {
  var strike = 0.6
  for i in 0..samples.size {
    samples[i] += F32(level * (0.4 + strike) * (turn * F64(i)).sin())
    strike *= fade
  }
}

// Adds a sine wave whose phase is jostled, which spreads it into a band of noise around its pitch.
// Filtered noise would do that too, but its level wanders, and a moment whose fundamental happened
// to be faint would sound an octave too high.
fn blow(edit samples: [F32], turn: F64, level: F64, jostle: F64) {
  var noise = random.new(turn.bits()), phase = 0.0
  for edit sample in samples {
    phase += turn + jostle * (noise.float() - 0.5)
    sample += F32(level * phase.sin())
  }
}

fn hiss(edit samples: [F32]) {
  var noise = random.new(1), softened = 0.0
  for edit sample in samples {
    softened += 0.4 * (noise.float() - 0.5 - softened)
    sample += F32(0.3 * softened)
  }
}
