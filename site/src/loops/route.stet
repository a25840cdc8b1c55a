// Where a loop goes, and how fast. Times are in milliseconds.
import ../dough/places { Point, Spot, microns_per_mm }
import ./pace { Pace }

// A route has a spot for each tenth of a second, as it was drawn.
pub const tenth = 100
pub const shortest_lap = 1000
pub const longest_lap = 30_000

// A resting loop has just one spot. Any other has those at both ends of its lap, and all between.
pub type Spots = List<Spot>
  where it.size == 1 or shortest_lap <= (it.size - 1) * tenth <= longest_lap

pub data Route { spots: Spots, pace: Pace = :as_drawn } where spots.size > 1 or pace == :as_drawn

pub fn Route.is_resting(self) -> Bool { @spots.size == 1 }

pub fn Route.drawn_lap(self) -> Int {
  claim result == 100 * (@spots.size - 1)
  claim @is_resting() or 1000 <= result <= 30_000

  (@spots.size - 1) * tenth
}

// How long a lap takes at the loop's pace.
pub fn Route.lap(self) -> Int {
  claim result
    == (@spots.size - 1) * match @pace {
      :as_drawn => 100
      :half => 200
      :quarter => 400
      :eighth => 800
    }

  @drawn_lap() * @pace.slowness
}

// Where the loop is, once it has played this much of its stroke as that was drawn.
pub fn Route.point_at(self, time: Int) -> Point {
  claim if @is_resting() { result == @spots[0].point() }

  // In any lap, it's on each spot at that spot's tenth, and then between that spot and the next.
  claim if not @is_resting() {
    at = time.floor_mod(@drawn_lap()) / 100
    (from, to) = (@spots[at].point(), @spots[at + 1].point())
    is_between(from.x, result.x, to.x)
      and is_between(from.y, result.y, to.y)
      and (time.floor_mod(100) != 0 or result == from)
  }

  if @is_resting() { return @spots[0].point() }
  into_lap = time.floor_mod(@drawn_lap())
  (from, to, past) = (@spots[into_lap / tenth], @spots[into_lap / tenth + 1], into_lap % tenth)
  Point { x: glide(from.x, to.x, past), y: glide(from.y, to.y, past) }
}

// In microns, this many milliseconds of the way from one millimeter mark to another.
fn glide(from: Int, to: Int, past: Int) -> Int {
  from * microns_per_mm + (to - from) * past * (microns_per_mm / tenth)
}

spec fn is_between(one_end: Int, place: Int, other_end: Int) -> Bool {
  one_end <= place <= other_end or other_end <= place <= one_end
}

// However long it plays, a loop never leaves the table, and each lap is just like the first.
pub proof fn keeps_to_its_route(way: Route, time: Int, a_lap_later: Int) {
  require a_lap_later == time + way.drawn_lap()
  claim way.point_at(time).is_on_table()
  claim way.point_at(a_lap_later) == way.point_at(time)
}

test "a loop glides from spot to spot, and jumps back for each lap" {
  way = Route { spots: List.filled_by(11, i => Spot { x: 10 * i, y: -i * i }) }
  laps = each(0, 1, 86_400_000)
  expect way.point_at(1000 * laps) == Point { x: 0, y: 0 }
  expect way.point_at(1000 * laps + 325) == Point { x: 32_500, y: -10_750 }
  expect way.point_at(1000 * laps + 999) == Point { x: 99_900, y: -99_810 }
}
