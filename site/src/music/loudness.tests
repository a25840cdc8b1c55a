// How strong each voice, each overtone and the air are in what a touch plays.
import random
import ../dough/fresh
import ../dough/kneading { fold, pull }
import ../dough/places { Spot }
import ../dough/sheet { Sheet }
import ./ears { Held, Recording, listen, power_at, three_notes, touching }
import ./grains { crowd }
import ./phrase { Beat, BeatLength, Cue, Phrase }
import ./pitch { Pitch, hertz }
import ./recipes { Recipe }
import ./voice { Voice }

test "in a crowd of voices, each one is heard at its fair share" {
  set_time_limit(120s)
  count = each(2, crowd, crowd + 1, 16, 33, 160)
  recorded = Recording(three_notes(65))
  usual = Voice { cue: Cue { beat: 0, offset: 400 }, thickness: fresh.usual_thickness }
  for odd_one in 0..count {
    var voices = List.filled(count, usual)
    voices[odd_one].cue.beat = 1
    held = Held(recorded, voices)
    share = held.decibels(hertz(65)) - held.decibels(hertz(60))
    expect share.is_near(-10.0 * F64(count - 1).log10(), 4.0)
  }
}

test "a held touch has no gaps, and doesn't clip even through sixteen layers" {
  var dough = Sheet()
  if each(false, true) {
    fold(edit dough, (200, 0), (-200, 0))
    fold(edit dough, (0, 100), (0, -100))
    fold(edit dough, (-260, 0), (0, 0))
    fold(edit dough, (0, -150), (0, 0))
  }

  heard = listen(touching(three_notes(65), dough, -70))
  expect heard.all(sample => sample.abs() < 1.0)
  for part in heard[1024..].chunks(512) { expect part.any(sample => sample.abs() > 0.02) }
}

test "the thinner the dough, the more air there is in its sound" {
  var dough = Sheet(), last_air = 0.0
  for hand in [80, 180, 400] {
    heard = listen(touching(three_notes(69), dough, hand / 2 - 40))

    // Noise is uneven, so it's measured over a whole band, above the highest harmonic.
    air = List.filled_by(40, i => power_at(heard, 2400.0 + 30.0 * F64(i))).sum()
      / power_at(heard, 440.0)
    expect air > 2.0 * last_air
    last_air = air
    pull(edit dough, (hand, -40), (if hand == 80 { 180 } else { 400 }, -40))
  }
}

fn held_at(recipe: Recipe, dough: Sheet, x: Int, rate: Int) -> Held {
  played = recipe.phrase()
  Held(Recording(played, rate: rate), voice.voices_at(played, dough, Spot { x, y: 0 }.point()))
}

test "one ordinary pull doesn't hollow out the note behind it" {
  (recipe, way, fresh_x, thin_x, note, rate) =
    each((Recipe.apple, 1, 121, 170, 69, 48_000), (Recipe.cherry, -1, -113, -150, 62, 44_100))
  var dough = Sheet()
  pull(edit dough, (220 * way, 0), (420 * way, 0))
  thin = held_at(recipe, dough, thin_x, rate)
  level = thin.decibels(hertz(note))
  expect level - thin.decibels(2.0 * hertz(note)) >= 3.0
  expect held_at(recipe, Sheet(), fresh_x, rate).decibels(hertz(note)) - level <= 4.0
}

test "a thin layer holds its own in a chord with a thick one" {
  var dough = Sheet()
  pull(edit dough, (220, 0), (420, 0))
  fold(edit dough, (170, 0), (-220, 0))
  chord = held_at(:apple, dough, -220, 48_000)
  expect (chord.decibels(hertz(69)) - chord.decibels(hertz(60))).abs() <= 5.0
}

// Holds one moment of a note on fresh dough, and then at each of these thicknesses.
fn expect_own_pitch(beat: Beat, moment: Int, thicknesses: [Int], rate: Int, seed: Int) {
  played = Phrase { beats: [beat] }
  (recorded, cue, own) = (Recording(played, rate: rate), played.cue(moment), hertz(beat.pitches[0]))
  plain = Voice { cue, thickness: fresh.usual_thickness }
  fresh_level = Held(recorded, [plain], seed: seed).decibels(own)
  for thickness in thicknesses {
    touch = Held(recorded, [Voice { cue, thickness }], seed: seed)
    level = touch.decibels(own)
    for overtone in 2..=6 { expect level - touch.decibels(F64(overtone) * own) >= 3.0 }

    // A note may soften by 2 dB each time that its dough is halved. Grains fall at random, so
    // it has only sunk if it has lost half of its power besides.
    halvings = max(0.0, (F64(fresh.usual_thickness) / F64(thickness)).log2())
    expect fresh_level - level <= 2.0 * halvings + 3.0
  }
}

test "every key keeps its own pitch the strongest, all the way down to the limit" {
  set_time_limit(120s)
  note = each(pitch.lowest..=pitch.highest)
  thicknesses = [1_000_000, 700_000, 450_000, sheet.tearing_limit]
  moment = 90 * (note - pitch.lowest)
  expect_own_pitch(
    Beat { pitches: [note], length: 1500 },
    moment,
    thicknesses,
    each(44_100, 48_000),
    1,
  )
}

// Parameters lean toward the ends of their ranges, so these are drawn evenly from a seed.
test "at any moment and thickness, a note is stronger than its overtones, and hasn't sunk" (
  note: Pitch,
  length: BeatLength,
  seed: u32,
) {
  set_time_limit(120s)
  var chance = random.new(seed)
  thickness = (F64(sheet.tearing_limit) * 10.0.pow(chance.float())).to_int_clamped()
  rate = [44_100, 48_000][chance.below(2)]
  expect_own_pitch(Beat { pitches: [note], length }, chance.below(length), [thickness], rate, seed)
}
