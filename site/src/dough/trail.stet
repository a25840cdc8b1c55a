// Tells a hand that's pulling from one that only wavers. Each may move by just a millimeter, so
// this goes by whether it carries straight on from where it has been.
import ./places { Spot }

// No tremor goes further than this many millimeters.
const slack = 5.0

// The last few spots that the dough has followed a hand to. They reach back further than a tremor,
// so that no tremor can turn the trail round.
pub type Trail { spots: List<Spot> } where spots.size >= 1

pub fn Trail.new(start: Spot) -> Trail { Trail { spots: [start] } }

pub fn Trail.add(edit self, spot: Spot) {
  while @spots.size > 1 and @spots[1].distance_to(spot) > slack { @spots.remove(0) }
  @spots.push(spot)
}

pub fn Trail.end(self) -> Spot { @spots[@spots.size - 1] }

pub fn Trail.ends_near(self, spot: Spot) -> Bool { @end().distance_to(spot) <= slack }

// Whether the trail runs straight on to this spot.
pub fn Trail.leads_to(self, spot: Spot) -> Bool {
  @spots.size > 1 and spot != @end() and @spots.all(it => is_on_the_way(@spots[0], it, spot))
}

// A straight line is a staircase once it's rounded to whole millimeters, so this allows for that.
fn is_on_the_way(from: Spot, between: Spot, to: Spot) -> Bool {
  (came_x, came_y) = (between.x - from.x, between.y - from.y)
  (left_x, left_y) = (to.x - between.x, to.y - between.y)
  rounding = (to.x - from.x).abs() + (to.y - from.y).abs()
  came_x * left_x + came_y * left_y >= 0 and (came_x * left_y - came_y * left_x).abs() <= rounding
}
