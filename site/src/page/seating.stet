// Leaving loops on the table, removing them and changing their pace. Each is a step for Undo.
import ../loops/route { Route }
import ../loops/seats { Seat }
import ./history
import ./looper

pub live is_full = history.finished.loops.is_full()

pub fn leave_loop(way: Route, time: Int) {
  var next = history.finished
  if next.loops.add(way) is none {
    turn_away()
    return
  }

  history.take_step(next, time)
  looper.play(time)
}

// While this runs, the table says why a stroke leaves no loop.
pub action turn_away() {
  restart if running

  await sleep(5s)
}

pub live is_turning_away = turn_away.running and @is_full

pub fn remove_loop(seat: Seat) {
  var next = history.finished
  next.loops.remove(seat)
  history.take_step(next, looper.now())
}

pub fn change_pace(seat: Seat) {
  var next = history.finished
  next.loops.change_pace(seat)
  history.take_step(next, looper.now())
}
