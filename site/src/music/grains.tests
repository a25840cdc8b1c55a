// When voices get their grains, and when those end. The sound itself is tested in touch.tests,
// loudness.tests and tuning.tests.
import ../dough/sheet { Sheet }
import ./ears {
  Recording, listen, notes_in, pass_time, power_at, test_rate, three_notes, touching, twelve_notes,
}
import ./pitch { hertz }

fn middle_note() -> Voice { touching(three_notes(65), Sheet(), 0).voices[0] }

test "a second finger gets grains within 100 ms, and they've ended 300 ms after it leaves" {
  var player = touching(three_notes(65), Sheet(), -150)
  staying = List.filled(each(1, 16), player.voices[0])
  player.play(staying)
  pass_time(edit player, 500)
  player.play(staying + [middle_note()])
  pass_time(edit player, 100)
  expect player.grains.any(grain => grain.beat == 1)
  player.play(staying)
  pass_time(edit player, 300)
  expect not player.grains.any(grain => grain.beat == 1) and notes_in(listen(player)) == [60]
  player.play([])
  pass_time(edit player, 300)
  expect listen(player).all(sample => sample == 0.0)
}

test "a quick tap is heard beside sixteen other voices, whenever it comes" {
  var player = touching(three_notes(65), Sheet(), -150)
  staying = List.filled(16, player.voices[0])
  player.play(staying)
  pass_time(edit player, 500 + 10 * each(0..9))
  player.play(staying + List.filled(8, middle_note()))
  pass_time(edit player, each(20, 60))
  player.play(staying)
  heard = listen(player, samples: 3072)

  // Grains fall at random, and those of one round can partly cancel. With none, it's 50 times less.
  expect power_at(heard, hertz(65)) > power_at(heard, hertz(60)) / 1000.0
}

// A finger that's down from `from` to `to`, which may be the same millisecond. One that's sliding
// moves along its note every 16 ms. No other has its thickness, so its grains can be told by
// that.
type Visit { from: Int, to: Int, voices: List<Voice>, is_sliding: Bool }

fn Visit.voices_at(self, time: Int) -> List<Voice> {
  offset = if @is_sliding { time / 16 * 16 % 800 } else { 400 }
  @voices.map(it => Voice { ..it, cue: Cue { ..it.cue, offset } })
}

fn Visit.grains_in(self, player: Granulator) -> Int {
  player.grains.count(it => it.air == @voices[0].air() and it.beat == @voices[0].cue.beat)
}

test "whatever else comes and goes, each layer of any touch gets a grain soon, and then ends" (
  seed: u32,
) {
  set_time_limit(120s)
  var chance = random.new(seed), player = touching(three_notes(65), Sheet(), 0)
  player.play([])
  visits = List.filled_by(chance.between(1, 12), i => {
    from = chance.below(400)
    layer = Voice { cue: Cue { beat: chance.below(3), offset: 0 }, thickness: 300_000 + 999 * i }
    Visit {
      from,
      to: from + chance.below([1, 30, 100, 400][chance.below(4)]),
      voices: List.filled(chance.between(1, 16), layer),
      is_sliding: chance.below(2) == 0,
    }
  })

  var down = List<Visit>(), most_grains = List.filled(visits.size, 0)
  for time in 0..1200 {
    if time % 16 == 0 { player.play(down.flat_map(it => it.voices_at(time))) }
    for visit in visits {
      if time == visit.from {
        down.push(visit)
        player.play(down.flat_map(it => it.voices_at(time)))
      }

      if time == visit.to {
        down.retain(it => it != visit)
        player.play(down.flat_map(it => it.voices_at(time)))
      }
    }

    pass_time(edit player, 1)
    for i, visit in visits {
      most_grains[i] = max(most_grains[i], visit.grains_in(player))
      if time == visit.from + 90 { expect most_grains[i] >= visit.voices.size }
      if time == visit.to + 350 { expect visit.grains_in(player) == 0 }
    }
  }
}

test "loops that race over the notes sound each one, with few more grains than at rest" (
  seed: u32,
) {
  set_time_limit(120s)
  var chance = random.new(seed), player = Recording(twelve_notes()).player([])
  var last_heard = [-1; 12]
  beats = List.filled_by(40, _ => chance.below(12))
  for tick, beat in beats + List.filled(6, beats[39]) {
    player.play(List.filled(32, Voice { cue: Cue { beat, offset: tick }, thickness: 999_999 }))
    for _ in 0..16 {
      earlier = player.grains.count(it => it.age + test_rate / 1000 < player.swell.size)
      pass_time(edit player, 1)
      expect player.grains.size - earlier <= 32 + 6
      for grain in player.grains[earlier..] { last_heard[grain.beat] = tick }
    }

    // A round comes within six ticks of each new note.
    began = tick - 6
    if began > 0 and beats[began] != beats[began - 1] { expect last_heard[beats[began]] >= began }
  }
}

test "a short note that a loop slides past is as loud as all of its layers" {
  var player = touching(three_notes(65), Sheet(), -150)
  (staying, layers) = (List.filled(32, player.voices[0]), each(1, 4, 16))
  player.play(staying)
  pass_time(edit player, 10)
  player.play(staying[layers..] + List.filled(layers, middle_note()))
  player.play(staying)
  pass_time(edit player, 80)
  powers = player.grains[32..].map(it => (it.beat, it.left * it.left + it.right * it.right))
  short_note = powers.filter(it => it.0 == 1).sum(it => it.1)
  expect short_note.is_near(F64(layers) * powers[0].1, 0.000001)
}
