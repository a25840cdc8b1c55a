// Turns a drag into moves on the sheet.
import ./crease { Crease }
import ./places { Spot }
import ./sheet { Move, Sheet }
import ./trail { Trail }
import ./tug { Tug }

// A pull is cut into tugs of this many millimeters, which is safely under the longest.
const stride = 20.0

// A hand that's this near the dough takes hold of it, so that an edge is easy to catch.
const catch_mm = 24.0

// A shorter drag than this has no clear direction, and is more likely a tap than a fold.
const shortest_fold = 25.0

pub type Intent = pull | fold

// `anchor` is where the move that's under way began, and is none while a pull has yet to catch any
// dough. That move is `pending`, and is replaced each time that the hand moves on. While a pulling
// hand `is_wavering`, the dough waits at the end of its `trail`.
pub type Grip {
  pub readonly intent: Intent,
  settled: Sheet,
  anchor: Spot?,
  pub readonly pending: Move? = none,
  trail: Trail,
  is_wavering: Bool = false,
}

pub fn Grip.new(intent: Intent, take dough: Sheet, spot: Spot) -> Grip {
  has_hold = intent == :fold or is_near(dough, spot)
  Grip { intent, settled: dough, anchor: if has_hold { spot } else { none }, trail: Trail(spot) }
}

// The sheet as it would be if the hand let go now.
pub fn Grip.outcome(self) -> Sheet {
  var dough = copy @settled
  if @pending is some(move) { _ = dough.make(move) }
  dough
}

pub fn Grip.move_to(edit self, spot: Spot) {
  anchor = @anchor else {
    if is_near(@settled, spot) {
      @anchor = spot
      if not @trail.ends_near(spot) { @trail.add(spot) }
    }

    return
  }

  match @intent {
    :pull => @pull(anchor, spot)
    :fold => @pending = fold_between(@settled, anchor, spot)
  }
}

fn Grip.pull(edit self, anchor: Spot, spot: Spot) {
  is_straight_on = @trail.leads_to(spot)
  if not is_straight_on and @trail.ends_near(spot) {
    @is_wavering = spot != @trail.end()
    return
  }

  // Dough isn't elastic, so a hand that turns back, or wavers and then turns aside, doesn't take
  // back its last tug, or a tear.
  var from = anchor
  has_strayed = replace(edit @is_wavering, false) and not is_straight_on
  if @pending is some(:tug(last))
      and (has_strayed or from.distance_to(spot) < from.distance_to(last.to)) {
    _ = @settled.make(:tug(last))
    from = last.to
  }

  if not is_straight_on { @trail = Trail(from) }
  @trail.add(spot)
  while from.distance_to(spot) > stride {
    to = from.toward(spot, stride)
    _ = @settled.make(:tug(Tug { from, to }))
    from = to
  }

  @anchor = from
  @pending = if from == spot { none } else { :tug(Tug { from, to: spot }) }
}

// A crease that misses the dough would do nothing, or turn all of it over, and use up a fold.
fn fold_between(dough: Sheet, from: Spot, to: Spot) -> Move? {
  if from.distance_to(to) < shortest_fold { return none }
  joins_pieces = dough.covers(from) and dough.covers(to)
  if joins_pieces or crease_meets(dough, from, to) { :fold(Crease { from, to }) } else { none }
}

fn crease_meets(dough: Sheet, from: Spot, to: Spot) -> Bool {
  length = from.distance_to(to)
  middle = from.toward(to, length / 2.0)
  (across_x, across_y) = (F64(from.y - to.y) / length, F64(to.x - from.x) / length)
  for step in 0..800 by 25 {
    for way in [F64(step), F64(-step)] {
      if dough.covers(middle.moved(across_x * way, across_y * way)) { return true }
    }
  }

  false
}

fn is_near(dough: Sheet, spot: Spot) -> Bool {
  offsets = [0.0, -catch_mm, catch_mm]
  offsets.any(dx => offsets.any(dy => dough.covers(spot.moved(dx, dy))))
}
