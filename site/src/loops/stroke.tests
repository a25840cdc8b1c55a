import random

// A hand's time, and its place in millimeters.
type Sighting = (Int, Int, Int)

fn millimeters(x: Int, y: Int) -> Point { Point { x: 1000 * x, y: 1000 * y } }

// The first sighting is the press.
fn route_of(seen: [Sighting], lifted: Int) -> Route {
  var made = Stroke(millimeters(seen[0].1, seen[0].2), seen[0].0)
  for (time, x, y) in seen[1..] { made.move_to(millimeters(x, y), time) }
  made.route(lifted)
}

test "a press that never gets more than 5 mm away rests where it began" {
  expect route_of([(0, -220, 0), (40, -217, 4)], 2000).spots == [Spot { x: -220, y: 0 }]
  expect route_of([(0, 0, 0), (40, 4, 4), (50, 0, 0)], 2000).lap() == 2000
}

test "a lap is rounded up to a tenth, and lasts from 1 to 30 seconds" {
  (lasted, lap) = each(
    (0, 1000),
    (320, 1000),
    (1000, 1000),
    (1001, 1100),
    (2340, 2400),
    (4000, 4000),
    (29_901, 30_000),
    (45_000, 30_000),
  )
  expect route_of([(7, 0, 0), (7, 60, 0)], 7 + lasted).lap() == lap
}

test "a quick stroke waits at its end, and a pause is kept" {
  way = route_of([(0, 0, 0), (100, 20, 0), (320, 60, 0)], 320)
  expect way.spots.map(it => Int(it.x)) == [0, 20, 20, 20, 60, 60, 60, 60, 60, 60, 60]
}

test "only the first 30 seconds count" {
  way = route_of([(0, 0, 0), (30_000, 50, 0), (30_001, 99, 0)], 45_000)
  expect way.spots[299..].map(it => Int(it.x)) == [0, 50]
  expect route_of([(0, 0, 0), (30_001, 99, 0)], 45_000).is_resting()
}

test "a loop stops at the table's edge" {
  expect route_of([(0, 2030, -2500)], 0).spots == [Spot { x: 2000, y: -2000 }]
  way = route_of([(0, 1990, 0), (100, 2040, 7)], 100)
  expect way.point_at(500) == millimeters(2000, 7)
}

test "times that are out of order still make a route" {
  expect route_of([(500, 0, 0), (2000, 9, 0), (400, 20, 0)], 300).lap() == 1400
}

// README.md's rules for making a loop and for its lap, worked out with every sighting to hand. It
// shares no code with Stroke, so that one slip can't change both.
fn plain_route(seen: [Sighting], lifted: Int) -> List<(Int, Int)> {
  (pressed, start_x, start_y) = seen[0]
  counted = seen.filter(it => it.0 - pressed <= 30_000)
  var places = List<(Int, Int)>()
  places.push((start_x, start_y))
  if counted.any(it => F64(it.1 - start_x).hypot(F64(it.2 - start_y)) > 5.0) {
    for at in 1..=300 {
      latest = counted.last_where(it => it.0 <= pressed + 100 * at) else panic("it was pressed")
      places.push((latest.1, latest.2))
      if at >= 10 and pressed + 100 * at >= lifted { break }
    }
  }

  places.map(((x, y)) => (x.clamp(-2000, 2000), y.clamp(-2000, 2000)))
}

test "any stroke leaves the route of a plain model" (seed: u32) {
  var chance = random.new(seed), seen = List<Sighting>()
  (pace, stride) = ([2, 20, 500][chance.below(3)], [1, 4, 300][chance.below(3)])
  var time = chance.below(99_999), x = chance.between(-2100, 2100), y = chance.between(-2100, 2100)
  for _ in 0..=chance.below(40) {
    seen.push((time, x, y))
    time += 10 * chance.below(pace)
    x += chance.between(-stride, stride)
    y += chance.between(-stride, stride)
  }

  expect route_of(seen, time).spots.map(it => (Int(it.x), Int(it.y))) == plain_route(seen, time)
}
