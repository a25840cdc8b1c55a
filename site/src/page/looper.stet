// Moves the loops along their routes. Times are in milliseconds, on the page's clock.
import browser
import ../loops/seats { Loops }
import ../loops/timer { Timer, most_skipped_times, skipped_times }
import ../music/touch { Finger }
import ./audio

// These are timers and not frames, since a hidden window has no frames. There, only the sound has
// to keep up.
const tick = 16ms
const hidden_tick = 50ms

// The loops that the stopwatch is timing.
var timed = Loops {}
var stopwatch = Timer(0, false)
var latest_tick = 0

// Where the loops were between ticks that came too far apart, until the speaker has caught up.
var skipped: List<List<Finger>> = []
pub live has_skipped = not @skipped.is_empty()

pub live loops = @timed.all()
pub live is_paused = @stopwatch.is_paused()
live are_moving = not @is_paused and @loops.any(it => not it.route.is_resting())

// Where each loop is. Its seat is its id.
pub live fingers = fingers_at(@latest_tick)

fn fingers_at(time: Int) -> List<Finger> {
  @loops.map(it => Finger { id: it.seat, point: @stopwatch.place_of(it, time) })
}

pub live playing = if @is_paused { List<Finger>() } else { @fingers }

// This is the clock that stamps each event.
pub fn now() -> Int { time_of(window.performance.now()) }

pub fn time_of(stamp: F64) -> Int { stamp.round().to_int_clamped() }

// The table now has these loops. Any that's new began its lap at this time, and so did any new
// pace.
pub fn follow(after: Loops, time: Int) {
  // Loops that stay as they are, or leave, need no change to the stopwatch.
  if after.all().any(it => after.edition != @timed.edition or @timed.seats[it.seat] != it.route) {
    advance()
    @stopwatch.follow(@timed, after, time)
  }

  @timed = after
}

// Pauses each loop at its start.
pub fn rewind() { @stopwatch = Timer(now(), true) }

pub fn pause() { @stopwatch.pause(now()) }

pub fn play(time: Int) {
  advance()
  @stopwatch.play(time)
}

// On a busy page, the loops may have crossed whole notes since the last tick.
fn advance() {
  last_tick = replace(edit @latest_tick, now())
  if @are_moving and Window.is_visible() {
    for time in skipped_times(last_tick, @latest_tick) {
      @skipped.push(fingers_at(time))
      if @skipped.size > most_skipped_times { _ = @skipped.remove(0) }
    }
  }
}

pub fn take_skipped() -> List<List<Finger>> { replace(edit @skipped, []) }

task keep_moving {
  run while @are_moving

  loop {
    await next_tick()
    advance()
  }
}

// Once a hidden tab is quiet, a browser may hold its timers for a minute. So there the audio's
// clock brings the ticks too, from the moment that it's hidden.
fn next_tick() {
  if Window.is_visible() {
    _ = await race(() => await sleep(tick), () => await Window.wait_for(["visibilitychange"]))
  } else {
    _ = await race(() => await sleep(hidden_tick), () => await audio.count_out(hidden_tick))
  }
}
