// Plays voices as streams of tiny overlapping grains. A grain is a piece of the tape, played sample
// for sample, so a moment can be held for as long as anyone likes and keep its pitch.
import math { pi }
import random { Rng }
import ./backlog { Backlog, Due }
import ./phrase { Cue }
import ./tape { Take }
import ./voice { Voice }

// A grain is shorter than any beat, and is cut from just one, so no neighboring note leaks in.
internal const grain_ms = 170

// Grains are cut from up to this far either side of their moment, or they'd buzz.
const scatter_ms = 30

// Past this many voices, each gets fewer grains, so that a phone can keep up.
internal const crowd = 12

// A take's tone and breath have the same pitch, so wherever they're out of step on the tape, one
// cancels the other. A grain cuts each from a start of its own, so that this evens out at every
// moment. `age` is in samples, and is negative until the grain begins.
type Grain {
  beat: Int,
  tone_start: Int,
  breath_start: Int,
  age: Int,
  air: F64,
  left: F64,
  right: F64,
}

// Grains start in rounds, and the next is `until_sowing` samples away.
pub type Granulator {
  rate: Int,
  swell: List<F64>,
  chance: Rng,
  takes: List<Take> = [],
  voices: List<Voice> = [],
  backlog: Backlog = Backlog {},
  grains: List<Grain> = [],
  until_sowing: Int = 0,
}
  claim @swell.size == grain_ms * @rate / 1000
  // The next round is never more than half a grain away.
  claim @until_sowing <= @swell.size / 2

// The seed decides where its grains fall.
pub fn Granulator.new(rate: Int, seed: Int = 1) -> Granulator {
  size = grain_ms * rate / 1000
  swell = List.filled_by(size, i => (pi * F64(i) / F64(size)).sin().powi(2))
  Granulator { rate, swell, chance: random.new(seed) }
}

// Changes the tape, and stops whatever was being played from the old one.
pub fn Granulator.load(edit self, take takes: List<Take>) {
  claim identical(@takes, old takes) and @voices.is_empty() and @grains.is_empty()
  claim @backlog.passed.is_empty()

  @takes = takes
  @voices.clear()
  @backlog = Backlog {}
  @grains.clear()
}

pub fn Granulator.play(edit self, take voices: List<Voice>) {
  claim @voices == old voices

  // After a silence, there's no round to wait for.
  if @voices.is_empty() { @until_sowing = 0 }
  @backlog.follow(@voices, voices)
  @voices = voices
}

// Fills a block of stereo samples, which are left and right by turns.
pub fn Granulator.fill(edit self, edit block: [F32]) {
  // However many voices there are, none is dropped, and no grain is passed over.
  spec sown = if old @until_sowing <= 0 { old @voices.size + old @backlog.passed.size } else { 0 }
  claim @voices == old @voices
  claim if old @until_sowing > 0 { @backlog == old @backlog }
  claim Grain.mix_into.calls.size == old @grains.size + sown

  // Each grain is played from its own beat's recording, and is kept until it has all been heard.
  claim before Grain.mix_into(grain, _, source, _) { identical(source, (old @takes)[grain.beat]) }
  claim every grain in old @grains {
    if grain.age + block.size / 2 < @swell.size {
      any kept in @grains {
        identical(kept, Grain { ..grain, age: grain.age + block.size / 2 })
      }
    }
  }

  if @until_sowing <= 0 { @sow() }
  @until_sowing -= block.size / 2
  block.fill(0.0)
  for edit grain in @grains { grain.mix_into(edit block, @takes[grain.beat], @swell) }
  size = @swell.size
  @grains.retain(grain => grain.age < size)
}

// Starts one grain for each voice that's here or has passed, from its own beat and near its moment.
fn Granulator.sow(edit self) {
  spec before = old @grains.size
  spec due = old @voices + (old @backlog.passed).map(it => it.voice)
  claim @grains.size == before + due.size
  claim every i in 0..due.size { @grains[before + i].beat == due[i].cue.beat }
  claim every i in 0..due.size {
    @is_cut_near(@grains[before + i].tone_start, due[i].cue)
      and @is_cut_near(@grains[before + i].breath_start, due[i].cue)
  }

  // Each new grain has all of its sound still to come, and no earlier grain is cut short.
  claim every grain in @grains[before..] { -@swell.size < grain.age <= 0 }
  claim identical(@grains[..before], old @grains[..])

  round = @voices.map(it => Due { voice: it }) + @backlog.passed
  @backlog = Backlog {}
  overlap = if round.size > crowd { 2 } else { 6 }
  @until_sowing = @swell.size / overlap

  // A chord is a little louder than a note, but sixteen layers aren't deafening.
  level = 0.45 / F64(overlap).sqrt() / F64(round.sum(it => it.layers)).pow(0.4)
  for done, owed in round {
    invariant @grains.size == before + done
    invariant every i in 0..done {
      @is_cut_near(@grains[before + i].tone_start, round[i].voice.cue)
        and @is_cut_near(@grains[before + i].breath_start, round[i].voice.cue)
    }

    (sounding, gain) = (owed.voice, level * F64(owed.layers).sqrt())
    moment = (sounding.cue.offset - grain_ms / 2) * @rate / 1000
    last_start = @takes[sounding.cue.beat].tone.size - @swell.size
    scatter = scatter_ms * @rate / 1000
    start = moment.clamp(scatter, last_start - scatter)
    air = sounding.air()
    pan = pi / 4.0 + (@chance.float() - 0.5) * (0.5 + air)
    @grains.push(Grain {
      beat: sounding.cue.beat,
      tone_start: start + @chance.between(-scatter, scatter),
      breath_start: start + @chance.between(-scatter, scatter),
      age: -@chance.below(@until_sowing),
      air,
      left: gain * pan.cos(),
      right: gain * pan.sin(),
    })
  }
}

// A grain that begins at `start` is all inside its beat, and its middle is within 30 ms of the cue,
// give or take rounding. To leave room for that, a cue counts as at least 115 ms from either end.
spec fn Granulator.is_cut_near(self, start: Int, cue: Cue) -> Bool {
  source = @takes.get(cue.beat) else return false
  room = 115 * @rate / 1000
  aim = max(room, min(cue.offset * @rate / 1000, source.tone.size - room))
  0 <= start <= source.tone.size - @swell.size
    and (start + @swell.size / 2 - aim).abs() <= 30 * @rate / 1000 + 3
}

// Each frame moves one sample along the tape, however thin the dough is, so there's no speed to
// change a pitch.
fn Grain.mix_into(edit self, edit block: [F32], source: Take, swell: [F64]) {
  claim identical(self, Grain { ..old self, age: old @age + block.size / 2 })
  claim every i in 0..block.size / 2 * 2 {
    identical(block[i], (old self).added_to(old block[i], i, source, swell))
  }

  frames = block.size / 2
  (tone, breath) = ((1.0 - @air).sqrt(), @air.sqrt())
  (first, last) = (max(0, -@age), min(frames, swell.size - @age))
  if first < last {
    (from, to) = (@age + first, @age + last)
    rung = source.tone[@tone_start + from..@tone_start + to]
    blown = source.breath[@breath_start + from..@breath_start + to]
    (left, right) = (@left, @right)
    for at, fade in swell[from..to] {
      sample = fade * (tone * F64(rung[at]) + breath * F64(blown[at]))
      block[2 * (first + at)] += F32(sample * left)
      block[2 * (first + at) + 1] += F32(sample * right)
    }
  }

  @age += frames
}

// What sample `i` of a stereo block comes to, once this grain is mixed in.
spec fn Grain.added_to(self, mix: F32, i: Int, source: Take, swell: [F64]) -> F32 {
  at = @age + i / 2
  fade = swell.get(at) else return mix
  tone = source.tone.get(@tone_start + at) else return mix
  breath = source.breath.get(@breath_start + at) else return mix
  side = if i % 2 == 0 { @left } else { @right }
  mix + F32(fade * ((1.0 - @air).sqrt() * F64(tone) + @air.sqrt() * F64(breath)) * side)
}
