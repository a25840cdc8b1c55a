// How long each loop has played. That's worked out from the clock and never added up, so a page
// that's busy or hidden can't put a loop behind. Times are in milliseconds.
import ./seats { Loops, Seat, most_loops }

// When each seat's first lap began, or would have if it had never been paused.
pub type Timer { began: [Int; most_loops], paused_at: Int? }

// Every loop is at its start.
pub fn Timer.new(now: Int, is_paused: Bool) -> Timer {
  claim result.is_paused() == is_paused
  claim every seat: Seat { result.played(seat, now) == 0 }

  Timer { began: [now; most_loops], paused_at: if is_paused { now } else { none } }
}

pub fn Timer.is_paused(self) -> Bool { @paused_at is not none }

pub fn Timer.played(self, seat: Seat, now: Int) -> Int { (@paused_at else now) - @began[seat] }

pub fn Timer.pause(edit self, now: Int) {
  claim @is_paused()
  claim every seat: Seat { @played(seat, now) == (old self).played(seat, now) }

  if not @is_paused() { @paused_at = now }
}

pub fn Timer.play(edit self, now: Int) {
  claim not @is_paused()
  claim every seat: Seat { @played(seat, now) == (old self).played(seat, now) }

  stopped = @paused_at.take() else return
  for edit start in @began { start += now - stopped }
}

// A loop that has just come begins its lap, and those that were there keep their own time.
pub fn Timer.follow(edit self, before: Loops, after: Loops, now: Int) {
  claim @is_paused() == old @is_paused()
  claim every seat: Seat {
    has_stayed = before.edition == after.edition and before.seats[seat] == after.seats[seat]
    @played(seat, now) == if has_stayed { (old self).played(seat, now) } else { 0 }
  }

  for seat in 0..most_loops {
    if before.edition != after.edition or before.seats[seat] != after.seats[seat] {
      @began[seat] = @paused_at else now
    }
  }
}

// However long it's left, a playing loop never gains or loses time, and a paused one never moves.
pub proof fn keeps_time(timer: Timer, seat: Seat, earlier: Int, later: Int) {
  claim timer.played(seat, later) - timer.played(seat, earlier)
    == if timer.is_paused() { 0 } else { later - earlier }
}
