import ../dough/places { Spot }
import ./route { Route }

type Event = wait(u16) | pause | play | leave | remove(Seat) | swap_for_a_link

// Every loop has the same route, so only its seat tells it from the others.
test "each loop has played for as long as a stopwatch of its own says" (events: List<Event>) {
  var now = 0, loops = Loops {}, timer = Timer(0, false)
  var stopwatches = Map<Int, Int>(), is_running = true
  for event in events {
    before = loops
    match event {
      :wait(time) => {
        now += time
        for _, edit watch in stopwatches {
          if is_running { watch += time }
        }
      }
      :pause => {
        timer.pause(now)
        is_running = false
      }
      :play => {
        timer.play(now)
        is_running = true
      }
      :leave => if loops.add(Route { spots: [Spot { x: 0, y: 0 }] }) is some(seat) {
        stopwatches[seat] = 0
      }
      :remove(seat) => {
        loops.remove(seat)
        _ = stopwatches.swap_remove(seat)
      }
      :swap_for_a_link => {
        loops.edition += 1
        for _, edit watch in stopwatches { watch = 0 }
      }
    }

    timer.follow(before, loops, now)
    expect timer.is_paused() != is_running and loops.all().size == stopwatches.size
    for it in loops.all() {
      expect stopwatches.get(it.seat) == timer.played(it.seat, now)
    }
  }
}
