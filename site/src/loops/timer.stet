// How far each loop has got. That's worked out from the clock and never added up, so a page that's
// busy or hidden can't put a loop behind. Times are in milliseconds.
import ../dough/places { Point }
import ./pace { Pace }
import ./seats { Loop, Loops, Seat, most_loops }

// Progress is counted in eighths of a millisecond of the stroke as it was drawn. That's a whole
// number at every pace, so no change of pace has to round it.
const eighths_per_ms = 8

const longest_gap = 45
const longest_catch_up = 1000
pub const most_skipped_times = longest_catch_up / longest_gap

// `began` is when the timer started, or would have if it had never been paused. A seat's head start
// is the progress that its loop would have had then, if it had always gone at its present pace.
pub type Timer { began: Int, paused_at: Int?, head_starts: [Int; most_loops] = [0; most_loops] }

// Every loop is at its start.
pub fn Timer.new(now: Int, is_paused: Bool) -> Timer {
  claim result.is_paused() == is_paused
  claim every seat: Seat, speed: Pace { result.progress(seat, speed, now) == 0 }

  Timer { began: now, paused_at: if is_paused { now } else { none } }
}

pub fn Timer.is_paused(self) -> Bool { @paused_at is not none }

pub fn Timer.place_of(self, it: Loop, now: Int) -> Point {
  it.route.point_at(@progress(it.seat, it.route.pace, now).floor_div(eighths_per_ms))
}

fn Timer.progress(self, seat: Seat, speed: Pace, now: Int) -> Int {
  @head_starts[seat] + ((@paused_at else now) - @began) * (eighths_per_ms / speed.slowness)
}

pub fn Timer.pause(edit self, now: Int) {
  claim @is_paused()
  claim every seat: Seat, speed: Pace {
    @progress(seat, speed, now) == (old self).progress(seat, speed, now)
  }

  if not @is_paused() { @paused_at = now }
}

pub fn Timer.play(edit self, now: Int) {
  claim not @is_paused()
  claim every seat: Seat, speed: Pace {
    @progress(seat, speed, now) == (old self).progress(seat, speed, now)
  }

  stopped = @paused_at.take() else return
  @began += now - stopped
}

// A loop that has just come begins its lap. Those that were there carry on from where they are,
// even at another pace.
pub fn Timer.follow(edit self, before: Loops, after: Loops, now: Int) {
  claim @is_paused() == old @is_paused()
  claim every seat: Seat {
    if after.seats[seat] is some(way) {
      @progress(seat, way.pace, now)
        == if before.edition == after.edition
            and before.seats[seat] is some(was)
            and was.spots == way.spots {
              (old self).progress(seat, was.pace, now)
            } else {
              0
            }
    }
  }

  // No loop jumps, and one that's left alone goes on just as it would have.
  claim every seat: Seat {
    if before.edition == after.edition
        and before.seats[seat] is some(was)
        and after.seats[seat] is some(way) {
      (earlier, it) = (Loop { seat, route: was }, Loop { seat, route: way })
      (was.spots != way.spots or @place_of(it, now) == (old self).place_of(earlier, now))
        and (was != way
          or every later: Int { @place_of(it, later) == (old self).place_of(it, later) })
    }
  }

  for seat in 0..most_loops {
    way = after.seats[seat] else continue
    kept = match before.seats[seat] {
      some(was) if before.edition == after.edition and was.spots == way.spots =>
        @progress(seat, was.pace, now)
      else => 0
    }

    @head_starts[seat] += kept - @progress(seat, way.pace, now)
  }
}

// The times between two ticks at which to look at the loops too, so that no note of 50 ms goes by
// unseen. Notes from over a second ago are too late to be worth hearing.
pub fn skipped_times(last_tick: Int, now: Int) -> List<Int> {
  claim every time in result { last_tick < time < now }
  claim every start in max(last_tick + 1, now - 1000)..=now - 50 {
    any time in result { start <= time < start + 50 }
  }

  count = (now - last_tick - 1).clamp(0, longest_catch_up) / longest_gap
  List.filled_by(count, i => now - (count - i) * longest_gap)
}

expect skipped_times(100, 145) == [] and skipped_times(100, 200) == [110, 155]

// However long it's left, a playing loop never gains or loses time, and a paused one never moves.
pub proof fn keeps_time(timer: Timer, seat: Seat, speed: Pace, earlier: Int, later: Int) {
  claim (timer.progress(seat, speed, later) - timer.progress(seat, speed, earlier)) * speed.slowness
    == if timer.is_paused() { 0 } else { 8 * (later - earlier) }
}

// From the same start, a slowed loop is wherever it would have been as drawn, only that many times
// later. So it has the same path, and every part of its lap slows alike.
pub proof fn slows_alike(timer: Timer, it: Loop, start: Int, time: Int, slowed_time: Int) {
  require not timer.is_paused() and timer.progress(it.seat, it.route.pace, start) == 0
  require time * it.route.pace.slowness <= slowed_time - start < (time + 1) * it.route.pace.slowness
  claim timer.place_of(it, slowed_time) == it.route.point_at(time)
}

// Wherever it has got to, a loop is back there after the lap that the list shows.
pub proof fn takes_its_lap(timer: Timer, it: Loop, now: Int, a_lap_later: Int) {
  require a_lap_later == now + it.route.lap()
  claim timer.place_of(it, a_lap_later) == timer.place_of(it, now)
}
