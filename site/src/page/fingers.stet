// The fingers that are down, whether they're a mouse's, a screen's or the keyboard's, and what each
// is doing: touching the dough, dragging it, or drawing a loop.
import ../dough/grip { Grip, Intent }
import ../dough/places { Millimeters, Point }
import ../loops/stroke { Stroke }
import ../music/batch { Batch }
import ../music/touch { Finger }
import ./composer
import ./history
import ./looper
import ./seating

pub table Tool | label: Str | intent: Intent? {
  pull         | "Pull"     | :pull
  fold         | "Fold"     | :fold
  touch        | "Touch"    | none
  loop         | "Loop"     | none
}

// The browser's pointers have ids from 0 up.
pub const drifting_finger = -2
pub const keyboard_finger = -3

// Only one finger works the dough at a time. Any others just touch it.
type Hold { finger: Int, grip: Grip }

pub var tool = Tool.pull

// The newest is last.
pub var down: List<Finger> = []
var hold: Hold? = none

// What each finger that will leave a loop has done so far, by its id.
var strokes = Map<Int, Stroke>()

// Where the pointer last was, whether or not it was pressed.
pub var pointer = Point { x: 0, y: 0 }
pub var last_touched_row: Millimeters = 0

// These two have any drag that's under way, as far as it has got.
pub live dough = @hold?.grip.outcome() else history.finished.dough
pub live on_the_table = Batch { ..history.finished, dough: @dough }

pub live is_stroking = not @strokes.is_empty()
pub live is_dragging = @hold is not none or @is_stroking

pub fn choose(chosen: Tool) { @tool = chosen }

pub fn press(id: Int, point: Point, time: Int) {
  lift(id, time)
  composer.end_phrase()
  @pointer = point
  @down.push(Finger { id, point })
  if @hold is none and point.is_on_table() and @tool.intent is some(intent) {
    @hold = Hold { finger: id, grip: Grip(intent, history.finished.dough, point.nearest_spot()) }
  }

  if @tool != :loop { return }
  if seating.is_full { seating.turn_away() } else { @strokes[id] = Stroke(point, time) }
}

pub fn slide(id: Int, point: Point, time: Int) {
  @pointer = point
  if edit @down.first_where(it => it.id == id) is some(finger) { finger.point = point }
  if edit @hold is some(held) and held.finger == id { held.grip.move_to(point.nearest_spot()) }
  if edit @strokes.get(id) is some(drawn) { drawn.move_to(point, time) }
}

pub fn lift(id: Int, time: Int) {
  if @hold?.finger == id { finish_drag() }
  if @strokes.get(id) is some(drawn) { seating.leave_loop(drawn.route(time), time) }
  if @down.first_where(it => it.id == id) is some(finger) {
    @last_touched_row = finger.point.nearest_spot().y
  }

  abandon(id)
}

// The browser has taken a finger away. A pull is kept as far as it got, but a fold falls back,
// and a stroke leaves no loop.
pub fn interrupt(id: Int, time: Int) {
  if @hold is some(held) and held.finger == id and held.grip.intent == :pull {
    lift(id, time)
  } else {
    abandon(id)
  }
}

// Lifts a finger, and takes back what it was doing to the dough.
pub fn abandon(id: Int) {
  if @hold?.finger == id { @hold = none }
  _ = @strokes.swap_remove(id)
  @down.retain(it => it.id != id)
}

// Makes any drag that's under way a step of its own, which Undo can come back to. After this or
// either of the next two, the fingers stay down, and go on as touches.
pub fn finish_drag() {
  history.take_step(@on_the_table, looper.now())
  drop_drag()
}

pub fn drop_drag() { @hold = none }

pub fn drop_strokes() { @strokes.clear() }

// A pointer that's let go in another window is never reported, and would sound forever.
task lift_when_away {
  loop {
    await Window.wait_for(["blur"])
    for id in @down.map(it => it.id) { lift(id, looper.now()) }
  }
}
