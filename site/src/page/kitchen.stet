// The page's state: the dough, and the fingers and loops that are on it.
import worker
import ../dough/course { course_after }
import ../dough/grip { Grip, Intent }
import ../dough/places { Millimeters, Point }
import ../dough/sheet { Sheet }
import ../loops/route { Route }
import ../loops/seats { Loops, Seat }
import ../loops/sounding { touches_after }
import ../loops/stroke { Stroke }
import ../music/batch { Batch }
import ../music/phrase { Phrase }
import ../music/pitch { Pitch }
import ../music/touch { Finger, Touch, listed_voices, touches_on }
import ../music/voice { voices_at }
import ./history
import ./looper

// After this long with no note, the next one begins a new phrase.
const pause_between_phrases = 2500ms

pub table Tool | label: Str | intent: Intent? {
  pull         | "Pull"     | :pull
  fold         | "Fold"     | :fold
  touch        | "Touch"    | none
  loop         | "Loop"     | none
}

// The browser's pointers have ids from 0 up.
const drifting_finger = -2
pub const keyboard_finger = -3

const drift_per_mm = 30ms

// Only one finger works the dough at a time. Any others just touch it.
type Hold { finger: Int, grip: Grip }

var hold: Hold? = none
var fingers: List<Finger> = []

// What each finger that will leave a loop has done so far, by its id.
var strokes = Map<Int, Stroke>()
var links_opened = 0
pub var tool = Tool.pull

// Where the pointer last was, whether or not it was pressed.
pub var pointer = Point { x: 0, y: 0 }

pub var is_drifting = false
var last_touched_row: Millimeters = 0
var drift_row: Millimeters = 0

// When the sheet's latest note was played, in milliseconds. It's none once its phrase is over.
var last_note_time: F64? = none
pub live is_listening = @last_note_time is not none

pub live dough = @hold?.grip.outcome() else history.finished.dough
pub live on_the_table = Batch { ..history.finished, dough: @dough }
pub live is_dragging = @hold is not none or not @strokes.is_empty()

// Everything that's sounding. The speaker and the rings go by both, and the readout by the first.
pub live touches = touches_on(history.played, @dough, @fingers)

pub live loop_touches = if looper.playing.is_empty() {
  List<Touch>()
} else {
  touches_after(history.played, @dough.moves, looper.playing)
}

// The layers of the newest touch, or with none, those that a touch at the pointer would play.
pub live beneath = listed_voices(@touches) else voices_at(history.played, @dough, @pointer)

pub live sounding_notes = notes_of(@loop_touches)
  + if @is_listening {
    history.played.beats[history.played.beats.size - 1].pitches
  } else {
    notes_of(@touches)
  }

fn notes_of(rings: [Touch]) -> List<Pitch> {
  rings.flat_map(it => it.voices).flat_map(it => history.played.beats[it.cue.beat].pitches)
}

pub fn choose(chosen: Tool) { @tool = chosen }

pub fn press(id: Int, point: Point, time: Int) {
  lift(id, time)
  end_phrase()
  @pointer = point
  @fingers.push(Finger { id, point })
  if @hold is none and point.is_on_table() and @tool.intent is some(intent) {
    @hold = Hold { finger: id, grip: Grip(intent, history.finished.dough, point.nearest_spot()) }
  }

  if @tool != :loop { return }
  if history.finished.loops.is_full() { turn_away() } else { @strokes[id] = Stroke(point, time) }
}

pub fn slide(id: Int, point: Point, time: Int) {
  @pointer = point
  if edit @fingers.first_where(it => it.id == id) is some(finger) { finger.point = point }
  if edit @hold is some(held) and held.finger == id { held.grip.move_to(point.nearest_spot()) }
  if edit @strokes.get(id) is some(drawn) { drawn.move_to(point, time) }
}

pub fn lift(id: Int, time: Int) {
  if @hold?.finger == id { finish_drag() }
  if @strokes.get(id) is some(drawn) { leave_loop(drawn.route(time), time) }
  if @fingers.first_where(it => it.id == id) is some(finger) {
    @last_touched_row = finger.point.nearest_spot().y
  }

  abandon(id)
}

// The browser has taken a finger away. A pull is kept as far as it got, but a fold falls back,
// and a stroke leaves no loop.
pub fn interrupt(id: Int, time: Int) {
  if @hold is some(held) and held.finger == id and held.grip.intent == :pull {
    lift(id, time)
  } else {
    abandon(id)
  }
}

// Lifts a finger, and takes back what it was doing to the dough.
pub fn abandon(id: Int) {
  if @hold?.finger == id { @hold = none }
  _ = @strokes.swap_remove(id)
  @fingers.retain(it => it.id != id)
}

// The fingers stay down, and go on as touches.
pub fn drop_strokes() { @strokes.clear() }

fn leave_loop(way: Route, time: Int) {
  var loops = history.finished.loops
  if loops.add(way) is none {
    turn_away()
    return
  }

  history.take_step(Batch { ..history.finished, loops }, time)
  looper.play(time)
}

// While this runs, the table says why a stroke leaves no loop.
action turn_away() {
  restart if running

  await sleep(5s)
}

pub live is_turning_away = turn_away.running and history.finished.loops.is_full()

pub fn remove_loop(seat: Seat) {
  var loops = history.finished.loops
  loops.remove(seat)
  history.take_step(Batch { ..history.finished, loops }, looper.now())
}

pub fn change_pace(seat: Seat) {
  var loops = history.finished.loops
  loops.change_pace(seat)
  history.take_step(Batch { ..history.finished, loops }, looper.now())
}

pub fn roll_out(notes: Phrase) {
  serve(Batch { played: notes, loops: history.finished.loops })
}

// A link's own loops take the place of any others, and wait to be played.
pub fn open(made: Batch) {
  if made.loops.is_empty() {
    serve(made)
    return
  }

  @links_opened += 1
  looper.rewind()
  serve(Batch { ..made, loops: Loops { ..made.loops, edition: @links_opened } })
}

fn serve(made: Batch) {
  end_phrase()
  finish_drag()
  history.take_step(made, looper.now())
}

// The first note of a phrase rolls out a new sheet, and the rest join it as part of the same step.
// If the loops have changed since, they begin another, so that the loops' step stays its own.
pub action add_note(note: Pitch, time: F64) {
  restart if running

  if @last_note_time is some(last) {
    var next = history.finished
    if next.played.add(note, (time - last).to_int_clamped()) { @last_note_time = time }
    history.add_to_step(next)
  } else {
    finish_drag()
    history.open_step(Batch { played: Phrase(note), loops: history.finished.loops })
    @last_note_time = time
  }

  await sleep(pause_between_phrases)
  end_phrase()
}

fn end_phrase() { @last_note_time = none }

// Makes any drag that's under way a step of its own, which Undo can come back to.
fn finish_drag() {
  history.take_step(@on_the_table, looper.now())
  @hold = none
}

pub live can_undo = history.can_go_back or not @strokes.is_empty()

// In the middle of a drag or a stroke, that's the thing to undo.
pub fn undo_change() {
  end_phrase()
  if @is_dragging {
    @hold = none
    drop_strokes()
    return
  }

  history.go_back()
}

// Like any other change, a drag that has moved the dough leaves nothing to redo.
pub live can_redo = history.can_go_forward and @dough == history.finished.dough

pub fn redo_change() {
  if not @can_redo { return }
  history.go_forward()
  @hold = none
}

// A pointer that's let go in another window is never reported, and would sound forever.
task lift_when_away {
  loop {
    await Window.wait_for(["blur"])
    for id in @fingers.map(it => it.id).filter(it => it != drifting_finger) {
      lift(id, looper.now())
    }
  }
}

pub fn toggle_drift() {
  end_phrase()
  abandon(drifting_finger)
  @drift_row = @last_touched_row
  @is_drifting = not @is_drifting
}

task drift {
  run while @is_drifting
  restart on history.finished.dough

  // A finger that's already drifting waits where it is until its new course has been found.
  (moves, row) = (history.finished.dough.moves, @drift_row)
  found =
    await worker.run(() => course_after(moves, row)) else panic("the course couldn't be loaded")
  way = found else {
    abandon(drifting_finger)
    return
  }

  loop {
    spot = way.after(@fingers.first_where(it => it.id == drifting_finger)?.point.nearest_spot())
    abandon(drifting_finger)

    // It goes first, so that the readout prefers a real finger.
    @fingers.insert(0, Finger { id: drifting_finger, point: spot.point() })
    await sleep(drift_per_mm)
  }
}
