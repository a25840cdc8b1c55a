// Plays voices as streams of tiny overlapping grains. A grain is a piece of the tape, played sample
// for sample, so a moment can be held for as long as anyone likes and keep its pitch.
import math { pi }
import random { Rng }
import ./tape { Take }
import ./voice { Voice }

// A grain is shorter than any beat, and is cut from just one, so no neighboring note leaks in.
const grain_ms = 170

// Grains are cut from up to this far either side of their moment, or they'd buzz.
const scatter_ms = 30

// Past this many voices, each gets fewer grains, so that a phone can keep up.
const crowd = 12

// A take's tone and breath have the same pitch, so wherever they're out of step on the tape, one
// cancels the other. A grain cuts each from a start of its own, so that this evens out at every
// moment. `age` is in samples, and is negative until the grain begins.
type Grain {
  beat: Int,
  tone_start: Int,
  breath_start: Int,
  age: Int,
  air: F64,
  left: F64,
  right: F64,
}

pub type Granulator {
  rate: Int,
  swell: List<F64>,
  chance: Rng,
  takes: List<Take> = [],
  voices: List<Voice> = [],
  grains: List<Grain> = [],
  until_sowing: Int = 0,
}

pub fn Granulator.new(rate: Int) -> Granulator {
  size = grain_ms * rate / 1000
  swell = List.filled_by(size, i => (pi * F64(i) / F64(size)).sin().powi(2))
  Granulator { rate, swell, chance: random.new(1) }
}

// Changes the tape, and stops whatever was being played from the old one.
pub fn Granulator.load(edit self, take takes: List<Take>) {
  @takes = takes
  @voices.clear()
  @grains.clear()
}

pub fn Granulator.play(edit self, take voices: List<Voice>) {
  if @voices.is_empty() { @until_sowing = 0 }
  @voices = voices
}

// Fills a block of stereo samples, which are left and right by turns.
pub fn Granulator.fill(edit self, edit block: [F32]) {
  if @until_sowing <= 0 { @sow() }
  @until_sowing -= block.size / 2
  block.fill(0.0)
  for edit grain in @grains { grain.mix_into(edit block, @takes[grain.beat], @swell) }
  size = @swell.size
  @grains.retain(grain => grain.age < size)
}

// Starts one grain for each voice, from that voice's own beat.
fn Granulator.sow(edit self) {
  spec before = old @grains.size
  claim @grains.size == before + @voices.size
  claim every i in 0..@voices.size { @grains[before + i].beat == @voices[i].cue.beat }

  overlap = if @voices.size > crowd { 2 } else { 6 }
  @until_sowing = @swell.size / overlap

  // A chord is a little louder than a note, but sixteen layers aren't deafening.
  level = 0.45 / F64(overlap).sqrt() / F64(@voices.size).pow(0.4)
  for sounding in @voices {
    moment = (sounding.cue.offset - grain_ms / 2) * @rate / 1000
    last_start = @takes[sounding.cue.beat].tone.size - @swell.size
    scatter = scatter_ms * @rate / 1000
    start = moment.clamp(scatter, last_start - scatter)
    air = sounding.air()
    pan = pi / 4.0 + (@chance.float() - 0.5) * (0.5 + air)
    @grains.push(Grain {
      beat: sounding.cue.beat,
      tone_start: start + @chance.between(-scatter, scatter),
      breath_start: start + @chance.between(-scatter, scatter),
      age: -@chance.below(@until_sowing),
      air,
      left: level * pan.cos(),
      right: level * pan.sin(),
    })
  }
}

fn Grain.mix_into(edit self, edit block: [F32], source: Take, swell: [F64]) {
  frames = block.size / 2
  (tone, breath) = ((1.0 - @air).sqrt(), @air.sqrt())
  for frame in max(0, -@age)..min(frames, swell.size - @age) {
    at = @age + frame
    rung = tone * F64(source.tone[@tone_start + at])
    blown = breath * F64(source.breath[@breath_start + at])
    sample = swell[at] * (rung + blown)
    block[2 * frame] += F32(sample * @left)
    block[2 * frame + 1] += F32(sample * @right)
  }

  @age += frames
}
