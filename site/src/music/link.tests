import ../dough/grip { Grip, Intent }

type Place = Int where -300 <= it <= 300

test "a batch comes back from its link" (played: Phrase, drags: [(Intent, [Place; 4]); 5]) {
  var dough = Sheet()
  for (intent, ends) in drags {
    var hand = Grip(intent, dough, Spot { x: ends[0], y: ends[1] })
    hand.move_to(Spot { x: ends[2], y: ends[3] })
    dough = hand.outcome()
  }

  expect parse(write(Batch { played, dough })) == Batch { played, dough }
}

test "links that people have already shared keep their meaning" {
  made = parse("n700.60_n800.64.67_p0.0.20.0.15.-3_f200.0.0.0") else panic("it's a good link")
  expect made.played.beats == [Beat { pitches: [60], length: 700 }, Beat { pitches: [64, 67] }]
  expect made.dough.moves == [
    :tug(Tug { from: Spot { x: 0, y: 0 }, to: Spot { x: 20, y: 0 } }),
    :tug(Tug { from: Spot { x: 20, y: 0 }, to: Spot { x: 35, y: -3 } }),
    :fold(Crease { from: Spot { x: 200, y: 0 }, to: Spot { x: 0, y: 0 } }),
  ]
}

test "a link with a bad phrase is refused" {
  expect parse(each("", "é", "n700", "n10.60", "n700.59", "n700.60.61.62.63.64")) is none
  expect parse("n700.60" + "_n700.60".repeat(12)) is none
}

test "a link with a bad move, or too many, is refused" {
  for part in [
    "", "p0", "p0.0.5", "p0.0.25.0", "p2000.0.1.0", "p0.0.-9223372036854775808.0", "f1.1.1.1",
  ] {
    expect parse("n700.60_{part}") is none
  }

  expect parse("n700.60" + "_f9.0.0.0".repeat(5)) is none
  expect parse("n700.60_p0.0" + ".1.0.-1.0".repeat(1001)) is none
}
