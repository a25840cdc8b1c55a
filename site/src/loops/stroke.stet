// Turns a press with the Loop tool into a route. Times are in milliseconds.
import ../dough/places { Point, Spot, microns_per_mm }
import ./route { Route, longest_lap, shortest_lap, tenth }

// A press that gets no further than this from where it began has only slipped.
const slip = 5 * microns_per_mm

// `spots` has where the hand was at each tenth of a second that's over, and `hand` is where it has
// been since. A browser says nothing of a hand that's still, so it stays where it was last seen.
pub type Stroke {
  began: Int,
  origin: Point,
  spots: List<Spot>,
  hand: Spot,
  has_strayed: Bool = false,
}
  claim 1 <= @spots.size <= 301 and @spots[0] == @origin.nearest_spot()

pub fn Stroke.new(point: Point, time: Int) -> Stroke {
  claim result.began == time and result.origin == point and not result.has_strayed
  claim result.spots == [result.hand]

  Stroke { began: time, origin: point, spots: [point.nearest_spot()], hand: point.nearest_spot() }
}

pub fn Stroke.move_to(edit self, point: Point, time: Int) {
  spec lasted = time - old @began
  spec dx = point.x - old @origin.x
  spec dy = point.y - old @origin.y
  claim @began == old @began and @origin == old @origin
  claim if lasted > 30_000 { identical(self, old self) }
  claim @has_strayed == (old @has_strayed or (lasted <= 30_000 and dx * dx + dy * dy > 5000 * 5000))

  // The hand is here from now on. The start, and each earlier tenth, stay as they were.
  claim if lasted <= 30_000 {
    every at in 0..=300 {
      is_earlier = at < old @spots.size or 100 * at < lasted
      @place_at(at) == if is_earlier { (old self).place_at(at) } else { point.nearest_spot() }
    }
  }

  if time - @began > longest_lap { return }
  @spots = @padded_to((time - @began).ceil_div(tenth))
  @hand = point.nearest_spot()
  (across, down) = (point.x - @origin.x, point.y - @origin.y)
  if across * across + down * down > slip * slip { @has_strayed = true }
}

// The route that's left if the hand lifts at this time.
pub fn Stroke.route(self, time: Int) -> Route {
  spec lasted = (time - @began).clamp(1000, 30_000)
  claim result.is_resting() == not @has_strayed and result.pace == :as_drawn
  claim every at, spot in result.spots { spot == @place_at(at) }

  // A lift can't come before a tenth that's over, unless the browser's times are out of order.
  claim if @has_strayed and 100 * (@spots.size - 1) <= lasted {
    lasted <= result.lap() < lasted + 100
  }

  if not @has_strayed { return Route { spots: [@spots[0]] } }
  Route { spots: @padded_to((time - @began).clamp(shortest_lap, longest_lap).ceil_div(tenth) + 1) }
}

fn Stroke.padded_to(self, size: Int) -> List<Spot> {
  @spots + List.filled(max(0, size - @spots.size), @hand)
}

// Where the hand is after this many tenths of a second, if it moves no more.
spec fn Stroke.place_at(self, at: Int) -> Spot { @spots.get(at) else @hand }
