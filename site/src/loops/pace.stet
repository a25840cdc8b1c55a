// How fast a loop goes. Each part of its lap takes `slowness` times as long as it did when drawn.
pub table Pace | slowness: Int | label: Str {
  as_drawn     | 1             | "as drawn"
  half         | 2             | "1/2 speed"
  quarter      | 4             | "1/4 speed"
  eighth       | 8             | "1/8 speed"
}

// The pace that a press gives.
pub fn Pace.next(self) -> Pace {
  claim result.slowness == if @slowness == 8 { 1 } else { 2 * @slowness }

  match self {
    :as_drawn => :half
    :half => :quarter
    :quarter => :eighth
    :eighth => :as_drawn
  }
}
