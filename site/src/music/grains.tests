// These tests listen to the samples that a touch makes.
import math { tau }
import ../dough/fresh
import ../dough/kneading { at, fold, pull }
import ../dough/places { Spot }
import ../dough/sheet { Sheet }
import ./phrase { Beat, BeatLength, Phrase }
import ./pitch { Pitch, hertz }
import ./recipes { Recipe }
import ./touch { Finger, heard_voices, touches_on }

const test_rate = 8000

// Each note has a third of the sheet, so they meet at x = -90 and x = 90.
fn three_notes(middle: Pitch) -> Phrase {
  Phrase { beats: [Beat { pitches: [60] }, Beat { pitches: [middle] }, Beat { pitches: [74] }] }
}

fn touching(played: Phrase, dough: Sheet, x: Int) -> Granulator {
  var player = Granulator(test_rate)
  player.load(tape.record(played, test_rate))
  player.play(voice.voices_at(played, dough, Spot { x, y: -40 }.point()))
  player
}

// The left channel, for about a second at the tests' usual rate.
fn listen(take player: Granulator, samples: Int = 8192) -> List<F64> {
  var heard = List<F64>(), block = List.filled(256, F32(0.0))
  for _ in 0..samples / 128 {
    player.fill(edit block)
    for i in 0..256 by 2 { heard.push(F64(block[i])) }
  }

  heard
}

fn power_at(heard: [F64], frequency: F64, rate: Int = test_rate, window: Int = 1024) -> F64 {
  var power = 0.0
  for part in heard.chunks(window) {
    var real = 0.0, imaginary = 0.0
    for i, sample in part {
      faded = sample * (pi * F64(i) / F64(window)).sin().powi(2)
      angle = tau * frequency * F64(i) / F64(rate)
      real += faded * angle.cos()
      imaginary += faded * angle.sin()
    }

    power += real * real + imaginary * imaginary
  }

  power
}

// The notes, of four octaves, that have at least a quarter of the strongest one's power.
fn notes_in(heard: [F64]) -> List<Int> {
  powers = List.filled_by(48, i => (i + 45, power_at(heard, 110.0 * (F64(i) / 12.0).exp2())))
  strongest = powers.map(it => it.1).max() else 0.0
  powers.filter(it => it.1 > strongest / 4.0).map(it => it.0)
}

test "stretched or bunched, a note keeps its pitch" {
  note = each(60, 63, 69, 76)
  var dough = Sheet()
  expect notes_in(listen(touching(three_notes(note), dough, 0))) == [note]

  pull(edit dough, (80, -40), (380, -40))
  expect notes_in(listen(touching(three_notes(note), dough, 150))) == [note]

  dough = Sheet()
  pull(edit dough, (-150, -40), (50, -40))
  expect notes_in(listen(touching(three_notes(note), dough, 120))) == [note]
}

test "a fold plays a chord of just the layers under the finger" {
  var dough = Sheet()
  fold(edit dough, (200, 0), (0, 0))
  expect notes_in(listen(touching(three_notes(65), dough, 0))) == [65, 74]
  expect notes_in(listen(touching(three_notes(65), dough, -150))) == [60]
}

test "in a crowd of voices, each one is heard at its fair share" {
  set_time_limit(120s)
  count = each(2, crowd, crowd + 1, 16, 33, 160)
  takes = tape.record(three_notes(65), test_rate)
  usual = Voice { cue: Cue { beat: 0, offset: 400 }, thickness: fresh.usual_thickness }
  for odd_one in 0..count {
    var voices = List.filled(count, usual)
    voices[odd_one].cue.beat = 1
    held = Held(takes, voices, test_rate)
    share = held.decibels(hertz(65)) - held.decibels(hertz(60))
    expect share.is_near(-10.0 * F64(count - 1).log10(), 4.0)
  }
}

// Each note has a twelfth of the sheet, which is 45 mm.
fn twelve_notes() -> Phrase {
  Phrase { beats: List.filled_by(12, i => Beat { pitches: [60 + i], length: 250 }) }
}

fn notes_under(dough: Sheet, spots: [(Int, Int)]) -> List<Int> {
  scale = twelve_notes()
  fingers = spots.map(((x, y)) => Finger { id: x, point: Spot { x, y }.point() })
  voices = heard_voices(touches_on(scale, dough, fingers))
  held = Held(tape.record(scale, test_rate), voices, test_rate)

  // Semitones take long windows to tell apart. Above these twelve, there are their octaves.
  powers = List.filled_by(12, i => (60 + i, power_at(held.heard, hertz(60 + i), window: 4000)))
  strongest = powers.map(it => it.1).max() else 0.0
  powers.filter(it => it.1 > strongest / 6.0).map(it => it.0)
}

test "sixteen layers play all twelve of the notes that lie in them" {
  var dough = Sheet()
  for (from, to) in [(200, -200), (-270, 0), (-135, 0), (-68, 0)] {
    fold(edit dough, (from, 0), (to, 0))
  }

  expect at(dough, -15, 0).size == 16
  expect notes_under(dough, [(-15, 0)]) == List.filled_by(12, i => 60 + i)
}

test "several fingers play all of their layers at once, and no others" {
  var dough = Sheet()
  fold(edit dough, (200, 0), (-200, 0))
  fold(edit dough, (0, 100), (0, -100))
  fold(edit dough, (0, -150), (0, 0))
  spots = [(-245, -40), (300, 0), (-155, -40), (-65, -40)]
  expect spots.map(((x, y)) => at(dough, x, y).size) == [8, 0, 8, 8]
  expect notes_under(dough, spots) == [60, 62, 64, 67, 69, 71]
}

test "a second finger gets grains within 100 ms, and they've ended 300 ms after it leaves" {
  var player = touching(three_notes(65), Sheet(), -150)
  staying = List.filled(each(1, 16), player.voices[0])
  player.play(staying)
  pass_time(edit player, 500)
  player.play(staying + touching(three_notes(65), Sheet(), 0).voices)
  pass_time(edit player, 100)
  expect player.grains.any(grain => grain.beat == 1)
  player.play(staying)
  pass_time(edit player, 300)
  expect not player.grains.any(grain => grain.beat == 1) and notes_in(listen(player)) == [60]
  player.play([])
  pass_time(edit player, 300)
  expect listen(player).all(sample => sample == 0.0)
}

test "a quick tap is heard beside sixteen other voices, whenever it comes" {
  var player = touching(three_notes(65), Sheet(), -150)
  staying = List.filled(16, player.voices[0])
  player.play(staying)
  pass_time(edit player, 500 + 10 * each(0..9))
  player.play(staying + List.filled(8, touching(three_notes(65), Sheet(), 0).voices[0]))
  pass_time(edit player, each(20, 60))
  player.play(staying)
  heard = listen(player, samples: 3072)

  // Grains fall at random, and those of one round can partly cancel. With none, it's 50 times less.
  expect power_at(heard, hertz(65)) > power_at(heard, hertz(60)) / 1000.0
}

// A finger that's down from `from` to `to`, which may be the same millisecond. One that's sliding
// moves along its note every 16 ms. No other has its thickness, so its grains can be told by
// that.
type Visit { from: Int, to: Int, voices: List<Voice>, is_sliding: Bool }

fn Visit.voices_at(self, time: Int) -> List<Voice> {
  offset = if @is_sliding { time / 16 * 16 % 800 } else { 400 }
  @voices.map(it => Voice { ..it, cue: Cue { ..it.cue, offset } })
}

fn Visit.grains_in(self, player: Granulator) -> Int {
  player.grains.count(it => it.air == @voices[0].air() and it.beat == @voices[0].cue.beat)
}

test "whatever else comes and goes, each layer of any touch gets a grain soon, and then ends" (
  seed: u32,
) {
  set_time_limit(120s)
  var chance = random.new(seed), player = touching(three_notes(65), Sheet(), 0)
  player.play([])
  visits = List.filled_by(chance.between(1, 12), i => {
    from = chance.below(400)
    layer = Voice { cue: Cue { beat: chance.below(3), offset: 0 }, thickness: 300_000 + 999 * i }
    Visit {
      from,
      to: from + chance.below([1, 30, 100, 400][chance.below(4)]),
      voices: List.filled(chance.between(1, 16), layer),
      is_sliding: chance.below(2) == 0,
    }
  })

  var down = List<Visit>(), most_grains = List.filled(visits.size, 0)
  for time in 0..1200 {
    if time % 16 == 0 { player.play(down.flat_map(it => it.voices_at(time))) }
    for visit in visits {
      if time == visit.from {
        down.push(visit)
        player.play(down.flat_map(it => it.voices_at(time)))
      }

      if time == visit.to {
        down.retain(it => it != visit)
        player.play(down.flat_map(it => it.voices_at(time)))
      }
    }

    pass_time(edit player, 1)
    for i, visit in visits {
      most_grains[i] = max(most_grains[i], visit.grains_in(player))
      if time == visit.from + 90 { expect most_grains[i] >= visit.voices.size }
      if time == visit.to + 350 { expect visit.grains_in(player) == 0 }
    }
  }
}

test "loops that race over the notes sound each one, with few more grains than at rest" (
  seed: u32,
) {
  set_time_limit(120s)
  var chance = random.new(seed), player = Granulator(test_rate), last_heard = [-1; 12]
  player.load(tape.record(twelve_notes(), test_rate))
  beats = List.filled_by(40, _ => chance.below(12))
  for tick, beat in beats + List.filled(6, beats[39]) {
    player.play(List.filled(32, Voice { cue: Cue { beat, offset: tick }, thickness: 999_999 }))
    for _ in 0..16 {
      earlier = player.grains.count(it => it.age + test_rate / 1000 < player.swell.size)
      pass_time(edit player, 1)
      expect player.grains.size - earlier <= 32 + 6
      for grain in player.grains[earlier..] { last_heard[grain.beat] = tick }
    }

    // A round comes within six ticks of each new note.
    began = tick - 6
    if began > 0 and beats[began] != beats[began - 1] { expect last_heard[beats[began]] >= began }
  }
}

test "a short note that a loop slides past is as loud as all of its layers" {
  var player = touching(three_notes(65), Sheet(), -150)
  (staying, layers) = (List.filled(32, player.voices[0]), each(1, 4, 16))
  player.play(staying)
  pass_time(edit player, 10)
  player.play(
    staying[layers..] + List.filled(layers, touching(three_notes(65), Sheet(), 0).voices[0])
  )
  player.play(staying)
  pass_time(edit player, 80)
  powers = player.grains[32..].map(it => (it.beat, it.left * it.left + it.right * it.right))
  short_note = powers.filter(it => it.0 == 1).sum(it => it.1)
  expect short_note.is_near(F64(layers) * powers[0].1, 0.000001)
}

fn pass_time(edit player: Granulator, milliseconds: Int) {
  var block = List.filled(2 * test_rate / 1000, F32(0.0))
  for _ in 0..milliseconds { player.fill(edit block) }
}

test "right beside another note, a touch still plays only its own" {
  expect notes_in(listen(touching(three_notes(65), Sheet(), 89))) == [65]
  expect notes_in(listen(touching(three_notes(65), Sheet(), 90))) == [74]
}

test "the thinner the dough, the more air there is in its sound" {
  var dough = Sheet(), last_air = 0.0
  for hand in [80, 180, 400] {
    heard = listen(touching(three_notes(69), dough, hand / 2 - 40))

    // Noise is uneven, so it's measured over a whole band, above the highest harmonic.
    air = List.filled_by(40, i => power_at(heard, 2400.0 + 30.0 * F64(i))).sum()
      / power_at(heard, 440.0)
    expect air > 2.0 * last_air
    last_air = air
    pull(edit dough, (hand, -40), (if hand == 80 { 180 } else { 400 }, -40))
  }
}

test "a tear is silent" {
  var dough = Sheet()
  pull(edit dough, (200, -40), (700, -40))
  expect listen(touching(three_notes(65), dough, 400)).all(sample => sample == 0.0)
}

test "a held touch has no gaps, and doesn't clip even through sixteen layers" {
  var dough = Sheet()
  if each(false, true) {
    fold(edit dough, (200, 0), (-200, 0))
    fold(edit dough, (0, 100), (0, -100))
    fold(edit dough, (-260, 0), (0, 0))
    fold(edit dough, (0, -150), (0, 0))
  }

  heard = listen(touching(three_notes(65), dough, -70))
  expect heard.all(sample => sample.abs() < 1.0)
  for part in heard[1024..].chunks(512) { expect part.any(sample => sample.abs() > 0.02) }
}

test "both ends of the shortest beat can be played, at any usual rate" {
  rate = each(22_050, 44_100, 48_000)
  played = Phrase { beats: [Beat { pitches: [76], length: phrase.shortest_beat }] }
  var player = Granulator(rate)
  player.load(tape.record(played, rate))
  player.play([0, 249].map(moment => Voice { cue: played.cue(moment), thickness: 250_000 }))
  expect listen(player).any(sample => sample != 0.0)
}

// Four seconds of a finger that's held still.
type Held { heard: List<F64>, rate: Int }

// The seed stands for whatever was played before this touch.
fn Held.new(takes: [Take], voices: [Voice], rate: Int, seed: Int = 1) -> Held {
  var player = Granulator { ..Granulator(rate), chance: random.new(seed) }
  player.load(takes)
  player.play(voices)
  Held { heard: listen(player, samples: 4 * rate), rate }
}

fn Held.decibels(self, frequency: F64) -> F64 {
  10.0 * power_at(@heard, frequency, rate: @rate).log10()
}

fn held_at(recipe: Recipe, dough: Sheet, x: Int, rate: Int) -> Held {
  played = recipe.phrase()
  Held(tape.record(played, rate), voice.voices_at(played, dough, Spot { x, y: 0 }.point()), rate)
}

test "one ordinary pull doesn't hollow out the note behind it" {
  (recipe, way, fresh_x, thin_x, note, rate) =
    each((Recipe.apple, 1, 121, 170, 69, 48_000), (Recipe.cherry, -1, -113, -150, 62, 44_100))
  var dough = Sheet()
  pull(edit dough, (220 * way, 0), (420 * way, 0))
  thin = held_at(recipe, dough, thin_x, rate)
  level = thin.decibels(hertz(note))
  expect level - thin.decibels(2.0 * hertz(note)) >= 3.0
  expect held_at(recipe, Sheet(), fresh_x, rate).decibels(hertz(note)) - level <= 4.0
}

test "a thin layer holds its own in a chord with a thick one" {
  var dough = Sheet()
  pull(edit dough, (220, 0), (420, 0))
  fold(edit dough, (170, 0), (-220, 0))
  chord = held_at(:apple, dough, -220, 48_000)
  expect (chord.decibels(hertz(69)) - chord.decibels(hertz(60))).abs() <= 5.0
}

// Holds one moment of a note on fresh dough, and then at each of these thicknesses.
fn expect_own_pitch(beat: Beat, moment: Int, thicknesses: [Int], rate: Int, seed: Int) {
  played = Phrase { beats: [beat] }
  (takes, cue, own) = (tape.record(played, rate), played.cue(moment), hertz(beat.pitches[0]))
  plain = Voice { cue, thickness: fresh.usual_thickness }
  fresh_level = Held(takes, [plain], rate, seed: seed).decibels(own)
  for thickness in thicknesses {
    touch = Held(takes, [Voice { cue, thickness }], rate, seed: seed)
    level = touch.decibels(own)
    for overtone in 2..=6 { expect level - touch.decibels(F64(overtone) * own) >= 3.0 }

    // A note may soften by 2 dB each time that its dough is halved. Grains fall at random, so
    // it has only sunk if it has lost half of its power besides.
    halvings = max(0.0, (F64(fresh.usual_thickness) / F64(thickness)).log2())
    expect fresh_level - level <= 2.0 * halvings + 3.0
  }
}

test "every key keeps its own pitch the strongest, all the way down to the limit" {
  set_time_limit(120s)
  note = each(pitch.lowest..=pitch.highest)
  thicknesses = [1_000_000, 700_000, 450_000, sheet.tearing_limit]
  moment = 90 * (note - pitch.lowest)
  expect_own_pitch(
    Beat { pitches: [note], length: 1500 },
    moment,
    thicknesses,
    each(44_100, 48_000),
    1,
  )
}

// Parameters lean toward the ends of their ranges, so these are drawn evenly from a seed.
test "at any moment and thickness, a note is stronger than its overtones, and hasn't sunk" (
  note: Pitch,
  length: BeatLength,
  seed: u32,
) {
  set_time_limit(120s)
  var chance = random.new(seed)
  thickness = (F64(sheet.tearing_limit) * 10.0.pow(chance.float())).to_int_clamped()
  rate = [44_100, 48_000][chance.below(2)]
  expect_own_pitch(Beat { pitches: [note], length }, chance.below(length), [thickness], rate, seed)
}

// How many cents the sound near `frequency` is above it. A sharp note's phase gains on a true
// one's, so this adds up the gain from each short window to the next, which is far finer than their
// bands.
fn cents_above(heard: [F64], frequency: F64, rate: Int) -> F64 {
  (size, hop, turn) = (rate / 40, rate / 80, tau * frequency / F64(rate))
  fade = List.filled_by(size, i => (pi * F64(i) / F64(size)).sin().powi(2))
  fork =
    List.filled_by(size, i => (fade[i] * (turn * F64(i)).cos(), -fade[i] * (turn * F64(i)).sin()))
  var last = (0.0, 0.0), in_step = 0.0, ahead = 0.0
  for start in 0..heard.size - size by hop {
    var real = 0.0, imaginary = 0.0
    for i, (cosine, sine) in fork {
      real += heard[start + i] * cosine
      imaginary += heard[start + i] * sine
    }

    in_step += real * last.0 + imaginary * last.1
    ahead += imaginary * last.0 - real * last.1
    last = (real, imaginary)
  }

  due = turn * F64(hop)
  gain = (ahead * due.cos() - in_step * due.sin()).atan2(in_step * due.cos() + ahead * due.sin())
  1200.0 * (1.0 + gain / due).log2()
}

test "the tuner reads a note that's slightly off, even beside a loud octave" {
  (cents, rate) = (each(-100.0, -4.0, 0.0, 4.0, 30.0), each(44_100, 48_000))
  turn = tau * 261.63 * (cents / 1200.0).exp2() / F64(rate)
  wave = List.filled_by(rate / 5, i => (turn * F64(i)).sin() + (2.0 * turn * F64(i)).sin())
  expect cents_above(wave, 261.63, rate).is_near(cents, 0.1)
}

// The keys' frequencies, as a piano tuner's table gives them.
const concert_pitch: List<F64> = [
  261.63, 277.18, 293.66, 311.13, 329.63, 349.23, 369.99, 392.0, 415.3, 440.0, 466.16, 493.88,
  523.25, 554.37, 587.33, 622.25, 659.26,
]

// Grains fall at random, so it takes half a minute of them to measure a pitch to about a cent.
fn expect_in_tune(note: Pitch, moment: Int, thicknesses: [Int], rate: Int) {
  played = Phrase { beats: [Beat { pitches: [note], length: 1500 }] }
  var player = Granulator(rate)
  player.load(tape.record(played, rate))
  for thickness in thicknesses {
    player.play([Voice { cue: played.cue(moment), thickness }])
    heard = listen(player, samples: 30 * rate)
    expect cents_above(heard, concert_pitch[note - 60], rate).abs() <= 3.0
  }
}

test "every key is within 3 cents of its pitch, from bunched dough down to the limit" {
  set_time_limit(120s)
  note = each(pitch.lowest..=pitch.highest)
  thicknesses = [sheet.thickest, fresh.usual_thickness, 700_000, sheet.tearing_limit]
  expect_in_tune(note, 93 * (note - pitch.lowest), thicknesses, each(44_100, 48_000))
}

test "moments that once went a fifth of a semitone off as they thinned are in tune" {
  set_time_limit(120s)
  (note, moment, rate) = each((62, 800, 44_100), (60, 600, 48_000), (60, 400, 48_000))
  expect_in_tune(note, moment, [sheet.tearing_limit], rate)
}

// A finger can rest on any moment, so it isn't enough for a take to be in tune on the whole.
test "every stretch of tape that a grain could be cut from is within 3 cents" {
  set_time_limit(120s)
  (note, rate) = (each(pitch.lowest..=pitch.highest), each(44_100, 48_000))
  recorded = tape.record(Phrase { beats: [Beat { pitches: [note], length: 1500 }] }, rate)[0]
  size = grain_ms * rate / 1000
  for track in [recorded.tone, recorded.breath] {
    samples = track.map(sample => F64(sample))
    for start in 0..=samples.size - size by rate / 100 {
      expect cents_above(samples[start..start + size], concert_pitch[note - 60], rate).abs() <= 3.0
    }
  }
}
