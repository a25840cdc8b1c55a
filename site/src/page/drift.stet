// A finger that drifts across the dough by itself.
import worker
import ../dough/course { course_after }
import ../dough/places { Millimeters, Spot }
import ../music/touch { Finger }
import ./composer
import ./fingers { drifting_finger }
import ./history

const time_per_mm = 30ms

pub var is_on = false
var row: Millimeters = 0

// It's none until the finger has found its course, and if there's no dough.
var spot: Spot? = none
pub live finger = @spot.map(it => Finger { id: drifting_finger, point: it.point() })

pub fn toggle() {
  composer.end_phrase()
  @spot = none
  @row = fingers.last_touched_row
  @is_on = not @is_on
}

task keep_drifting {
  run while @is_on
  restart on history.finished.dough

  // A finger that's already drifting waits where it is until its new course has been found.
  (moves, y) = (history.finished.dough.moves, @row)
  found = await worker.run(() => course_after(moves, y)) else panic("the course couldn't be loaded")
  way = found else {
    @spot = none
    return
  }

  loop {
    @spot = way.after(@spot)
    await sleep(time_per_mm)
  }
}
