import ../dough/places { Spot }
import ./route { Route }

type Event = wait(u16) | pause | play | leave | remove(Seat) | press(Seat) | undo | swap_for_a_link

// It goes 100 microns in each millisecond, for a second.
fn sweep() -> Route {
  Route { spots: List.filled_by(11, i => Spot { x: 10 * i, y: 0 }) }
}

// Each press halves a loop's speed, and the fourth restores it. This doesn't use Pace, so that one
// slip can't change both.
fn plain_speed(presses: Int) -> F64 { [1.0, 0.5, 0.25, 0.125][presses % 4] }

// Every loop has the same path, so only its seat tells it from the others.
test "each loop is where a stopwatch of its own says, at any pace" (events: List<Event>) {
  var now = 0, loops = Loops {}, timer = Timer(0, false), past = List<(Loops, Map<Int, Int>)>()
  var stopwatches = Map<Int, F64>(), presses = Map<Int, Int>(), is_running = true
  for event in [Event.leave, Event.leave, Event.leave] + events {
    before = loops
    if event is :leave | :remove(_) | :press(_) | :swap_for_a_link { past.push((loops, presses)) }
    match event {
      :wait(time) => {
        now += time
        for seat, count in presses {
          if is_running {
            stopwatches.get_or_insert(seat, 0.0) += F64(time) * plain_speed(count)
          }
        }
      }
      :pause => {
        timer.pause(now)
        is_running = false
      }
      :play => {
        timer.play(now)
        is_running = true
      }
      :leave => if loops.add(sweep()) is some(seat) { presses[seat] = 0 }
      :remove(seat) => {
        loops.remove(seat)
        _ = presses.swap_remove(seat)
      }
      :press(seat) => {
        loops.change_pace(seat)
        if edit presses.get(seat) is some(count) { count += 1 }
      }
      :undo => if past.pop() is some(step) {
        loops = step.0
        presses = step.1
      }
      :swap_for_a_link => loops.edition += 1
    }

    stopwatches.retain((seat, _) => presses.has(seat) and loops.edition == before.edition)
    timer.follow(before, loops, now)
    expect timer.is_paused() != is_running and loops.all().size == presses.size
    for it in loops.all() {
      watch = stopwatches.get_or_insert(it.seat, 0.0)
      expect F64(timer.progress(it.seat, it.route.pace, now)) == 8.0 * watch
      expect timer.place_of(it, now)
        == Point { x: watch.floor().to_int_clamped() % 1000 * 100, y: 0 }
      expect presses.get(it.seat).map(count => 1000.0 / plain_speed(count)) == F64(it.route.lap())
    }
  }
}

test "a press every millisecond loses no time to rounding" {
  var loops = Loops {}, timer = Timer(0, false)
  _ = loops.add(sweep())
  for now in 1..=400 {
    before = loops
    loops.change_pace(0)
    timer.follow(before, loops, now)
  }

  // A hundred milliseconds at each pace are worth 187.5 as drawn.
  expect timer.place_of(loops.all()[0], 400) == Point { x: 18_700, y: 0 }
}

test "a resting loop and an empty seat have no pace to change" {
  var loops = Loops {}
  _ = loops.add(Route { spots: [Spot { x: 120, y: 0 }] })
  before = loops
  loops.change_pace(each(0, 1))
  expect loops == before
}
