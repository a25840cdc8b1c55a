// The loops that are on the table. Each keeps its seat for as long as it's there, and that's how
// it's told from the others, even from one with the same route.
import ./route { Route }

pub const most_loops = 6

pub type Seat = Int where 0 <= it < most_loops

pub data Loop { key seat: Seat, route: Route }

// A link's loops are a new `edition`, and aren't those that they replace, however alike they are.
pub data Loops { seats: [Route?; most_loops] = [none; most_loops], edition: Int = 0 }

pub fn Loops.all(self) -> List<Loop> {
  claim every it in result { @seats[it.seat] == it.route }
  claim every seat: Seat {
    result.count(it => it.seat == seat) == if @seats[seat] is none { 0 } else { 1 }
  }

  var found = List<Loop>()
  for seat, sitter in @seats {
    if sitter is some(way) { found.push(Loop { seat, route: way }) }
  }

  found
}

pub fn Loops.is_empty(self) -> Bool { @seats.all(it => it is none) }

pub fn Loops.is_full(self) -> Bool { @seats.all(it => it is not none) }

// Returns the new loop's seat, or none if there are six already.
pub fn Loops.add(edit self, way: Route) -> Seat? {
  claim (result is none) == (every seat in 0..6 { old @seats[seat] is not none })
  claim @edition == old @edition
  claim every seat: Seat {
    if result == seat {
      old @seats[seat] is none and @seats[seat] == way
    } else {
      @seats[seat] == old @seats[seat]
    }
  }

  free = try @seats.find_where(it => it is none)
  @seats[free] = way
  free
}

// Gives a moving loop its next pace.
pub fn Loops.change_pace(edit self, seat: Seat) {
  claim @edition == old @edition
  claim every other: Seat { other == seat or @seats[other] == old @seats[other] }
  claim if old @seats[seat] is some(was) and not was.is_resting() {
    @seats[seat] is some(way) and way.spots == was.spots and way.pace == was.pace.next()
  } else {
    @seats[seat] == old @seats[seat]
  }

  if edit @seats[seat] is some(way) and not way.is_resting() { way.pace = way.pace.next() }
}

pub fn Loops.remove(edit self, seat: Seat) {
  claim @edition == old @edition
  claim every other: Seat {
    @seats[other] == if other == seat { none } else { old @seats[other] }
  }

  @seats[seat] = none
}
