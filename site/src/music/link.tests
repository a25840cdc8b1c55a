import random
import ../dough/grip { Grip, Intent }

type Place = Int where -300 <= it <= 300

test "a batch comes back from its link" (played: Phrase, drags: [(Intent, [Place; 4]); 5]) {
  var dough = Sheet()
  for (intent, ends) in drags {
    var hand = Grip(intent, dough, Spot { x: ends[0], y: ends[1] })
    hand.move_to(Spot { x: ends[2], y: ends[3] })
    dough = hand.outcome()
  }

  expect parse(write(Batch { played, dough })) == Batch { played, dough }
}

test "links that people have already shared keep their meaning" {
  made = parse("n700.60_n800.64.67_p0.0.20.0.15.-3_f200.0.0.0") else panic("it's a good link")
  expect made.played.beats == [Beat { pitches: [60], length: 700 }, Beat { pitches: [64, 67] }]
  expect made.dough.moves == [
    :tug(Tug { from: Spot { x: 0, y: 0 }, to: Spot { x: 20, y: 0 } }),
    :tug(Tug { from: Spot { x: 20, y: 0 }, to: Spot { x: 35, y: -3 } }),
    :fold(Crease { from: Spot { x: 200, y: 0 }, to: Spot { x: 0, y: 0 } }),
  ]
}

test "a link with a bad phrase is refused" {
  expect parse(each("", "é", "n700", "n10.60", "n700.59", "n700.60.61.62.63.64")) is none
  expect parse("n700.60" + "_n700.60".repeat(12)) is none
}

test "a link with a bad move, or too many, is refused" {
  for part in [
    "", "p0", "p0.0.5", "p0.0.25.0", "p2000.0.1.0", "p0.0.-9223372036854775808.0", "f1.1.1.1",
  ] {
    expect parse("n700.60_{part}") is none
  }

  expect parse("n700.60" + "_f9.0.0.0".repeat(5)) is none
  expect parse("n700.60_p0.0" + ".1.0.-1.0".repeat(1001)) is none
}

test "loops come back from their link in order, whichever seats and paces they had" (seed: u32) {
  var chance = random.new(seed), loops = Loops {}
  for seat in 0..6 {
    size = [0, 1, 11, chance.between(11, 301), 301][chance.below(5)]
    if size == 0 { continue }
    loops.seats[seat] = Route {
      spots: List.filled_by(size, _ => Spot {
        x: chance.between(-2000, 2000),
        y: [-2000, 0, 2000][chance.below(3)],
      }),
    }

    for _ in 0..chance.below(4) { loops.change_pace(seat) }
  }

  made = parse("n700.60_p0.0.20.0_f200.0.0.0") else panic("it's a good link")
  opened = parse(write(Batch { ..made, loops })) else panic("its own link was refused")
  expect opened.loops.all().map(it => it.route) == loops.all().map(it => it.route)
  expect opened.played == made.played and opened.dough == made.dough
}

test "a link spells its loops last, and a sheet with none has the link that it always had" {
  plain = "n700.60_n800.64.67_p0.0.20.0.15.-3_f200.0.0.0"
  expect parse(plain)?.loops == Loops {} and parse(plain).map(write) == plain

  looped = "{plain}_l-220.5_l10.20.3.-4" + ".0.0".repeat(9)
  made = parse(looped) else panic("it's a good link")
  expect made.loops.all().map(it => it.route.spots) == [
    List.filled(1, Spot { x: -220, y: 5 }),
    [Spot { x: 10, y: 20 }] + List.filled(10, Spot { x: 13, y: 16 }),
  ]
  expect write(made) == looped
}

test "a link with a bad loop, or seven, is refused" {
  for part in ["l", "l0", "l0.0.1", "l2001.0", "l0.-2001", "l1991.0" + ".1.0".repeat(10)] {
    expect parse("n700.60_{part}") is none
  }

  for (tenths, is_good) in [(1, false), (9, false), (10, true), (300, true), (301, false)] {
    expect (parse("n700.60_l0.0" + ".1.0".repeat(tenths)) is not none) == is_good
  }

  expect parse("n700.60" + "_l0.0".repeat(6)) is not none
  expect parse("n700.60" + "_l0.0".repeat(7)) is none
}

test "a link spells a slowed loop's pace before its path" {
  (start, lap) = each(("l", 1000), ("s2.", 2000), ("s4.", 4000), ("s8.", 8000))
  text = "n700.60_{start}10.20" + ".3.-4".repeat(10) + "_l5.5"
  made = parse(text) else panic("it's a good link")
  expect made.loops.all().map(it => it.route.lap()) == [lap, 0]
  expect made.loops.all()[0].route.spots[10] == Spot { x: 40, y: -20 }
  expect write(made) == text
}

test "a link with a bad pace, a slowed loop that rests, or seven of any pace, is refused" {
  path = "0.0" + ".1.0".repeat(10)
  for part in ["s", "s2", "s2.0.0", "s2.{path}.1", "s2.{path}" + ".1.0".repeat(291)] {
    expect parse("n700.60_{part}") is none
  }

  for slowness in [-2, 0, 1, 3, 16] { expect parse("n700.60_s{slowness}.{path}") is none }
  expect parse("n700.60" + "_s8.{path}".repeat(6)) is not none
  expect parse("n700.60_l0.0" + "_s8.{path}".repeat(6)) is none
}

test "loops use none of the sheet's moves" {
  expect parse("n700.60_l0.0_p0.0" + ".1.0.-1.0".repeat(1000) + "_l5.5")?.loops.all().size == 2
}
