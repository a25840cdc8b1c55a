// Moves the kitchen's loops along their routes. Times are in milliseconds, on the page's clock.
import browser
import ../loops/seats { Loops }
import ../loops/timer { Timer }
import ../music/touch { Finger }
import ./kitchen

// These are timers and not frames, since a hidden window has no frames. There, only the sound has
// to keep up.
const tick = 16ms
const hidden_tick = 50ms

var stopwatch = Timer(0, false)
var latest_tick = 0

pub live loops = kitchen.finished.loops.all()
pub live is_paused = @stopwatch.is_paused()

// Where each loop is. Its seat is its id.
pub live fingers =
  @loops.map(it => Finger { id: it.seat, point: @stopwatch.place_of(it, @latest_tick) })

pub live playing = if @is_paused { List<Finger>() } else { @fingers }

// This is the clock that stamps each event.
pub fn now() -> Int { time_of(window.performance.now()) }

pub fn time_of(stamp: F64) -> Int { stamp.round().to_int_clamped() }

// Any loop that's there now, and wasn't before, began its lap at this time. Any new pace began then
// too.
pub fn follow(before: Loops, time: Int) {
  @stopwatch.follow(before, kitchen.finished.loops, time)
  @latest_tick = now()
}

// Pauses each loop at its start.
pub fn rewind() { @stopwatch = Timer(now(), true) }

pub fn pause() { @stopwatch.pause(now()) }

pub fn play(time: Int) {
  @stopwatch.play(time)
  @latest_tick = now()
}

task keep_moving {
  run while not @is_paused and @loops.any(it => not it.route.is_resting())

  loop {
    await sleep(if Window.is_visible() { tick } else { hidden_tick })
    @latest_tick = now()
  }
}
