// The page's state: the dough, and the fingers that are on it.
import extra/undo
import ../dough/course { Course }
import ../dough/grip { Grip, Intent }
import ../dough/places { Millimeters, Point }
import ../dough/sheet { Sheet }
import ../music/batch { Batch }
import ../music/phrase { Phrase }
import ../music/pitch { Pitch }
import ../music/recipes { Recipe }
import ../music/touch { Finger, listed_voices, touches_on }
import ../music/voice { voices_at }

// After this long with no note, the next one begins a new phrase.
const pause_between_phrases = 2500ms

pub table Tool | label: Str | intent: Intent? {
  pull         | "Pull"     | :pull
  fold         | "Fold"     | :fold
  touch        | "Touch"    | none
}

// The browser's pointers have ids from 0 up.
const drifting_finger = -2
pub const keyboard_finger = -3

const drift_per_mm = 30ms

// Only one finger works the dough at a time. Any others just touch it.
type Hold { finger: Int, grip: Grip }

// The batch, apart from any drag that's under way.
pub var finished = Batch { played: Recipe.apple.phrase() }
var hold: Hold? = none
var fingers: List<Finger> = []
pub var history = undo.History<Batch>.new(max_steps: 200)
pub var tool = Tool.pull

// Where the pointer last was, whether or not it was pressed.
pub var pointer = Point { x: 0, y: 0 }

pub var is_drifting = false
var last_touched_row: Millimeters = 0
var drift_row: Millimeters = 0

// When the sheet's latest note was played, in milliseconds. It's none once its phrase is over.
var last_note_time: F64? = none
pub live is_listening = @last_note_time is not none

pub live played = @finished.played
pub live dough = @hold?.grip.outcome() else @finished.dough
pub live is_dragging = @hold is not none

// Everything that's sounding. The speaker, the rings and the readout all go by this.
pub live touches = touches_on(@played, @dough, @fingers)

// The layers of the newest touch, or with none, those that a touch at the pointer would play.
pub live beneath = listed_voices(@touches) else voices_at(@played, @dough, @pointer)

pub live sounding_notes = if @is_listening {
  @played.beats[@played.beats.size - 1].pitches
} else {
  @touches.flat_map(it => it.voices).flat_map(it => @played.beats[it.cue.beat].pitches)
}

pub fn choose(chosen: Tool) { @tool = chosen }

pub fn press(id: Int, point: Point) {
  lift(id)
  end_phrase()
  @pointer = point
  @fingers.push(Finger { id, point })
  if @hold is none and point.is_on_table() and @tool.intent is some(intent) {
    @hold = Hold { finger: id, grip: Grip(intent, @finished.dough, point.nearest_spot()) }
  }
}

pub fn slide(id: Int, point: Point) {
  @pointer = point
  if edit @fingers.first_where(it => it.id == id) is some(finger) { finger.point = point }
  if edit @hold is some(held) and held.finger == id { held.grip.move_to(point.nearest_spot()) }
}

pub fn lift(id: Int) {
  if @hold?.finger == id { finish_drag() }
  if @fingers.first_where(it => it.id == id) is some(finger) {
    @last_touched_row = finger.point.nearest_spot().y
  }

  abandon(id)
}

// The browser has taken a finger away. A pull is kept as far as it got, but a fold falls back.
pub fn interrupt(id: Int) {
  if @hold is some(held) and held.finger == id and held.grip.intent == :pull {
    lift(id)
  } else {
    abandon(id)
  }
}

// Lifts a finger, and takes back what it was doing to the dough.
pub fn abandon(id: Int) {
  if @hold?.finger == id { @hold = none }
  @fingers.retain(it => it.id != id)
}

pub fn roll_out(notes: Phrase) { serve(Batch { played: notes }) }

pub fn serve(made: Batch) {
  end_phrase()
  finish_drag()
  change_to(made)
}

// The first note of a phrase rolls out a new sheet, and the rest join it as part of the same step.
pub action add_note(note: Pitch, time: F64) {
  restart if running

  if @last_note_time is some(last) {
    if @finished.played.add(note, (time - last).to_int_clamped()) { @last_note_time = time }
  } else {
    finish_drag()
    @history.record(replace(edit @finished, Batch { played: Phrase(note) }))
    @last_note_time = time
  }

  await sleep(pause_between_phrases)
  end_phrase()
}

fn end_phrase() { @last_note_time = none }

// Makes any drag that's under way a step of its own, which Undo can come back to.
fn finish_drag() {
  change_to(Batch { played: @played, dough: @dough })
  @hold = none
}

fn change_to(take next: Batch) {
  if next != @finished { @history.record(replace(edit @finished, next)) }
}

// In the middle of a drag, the thing to undo is that drag.
pub fn undo_change() {
  end_phrase()
  if @hold.take() is none { @history.undo(edit @finished) }
}

// Like any other change, a drag that has moved the dough leaves nothing to redo.
pub live can_redo = @history.can_redo() and @dough == @finished.dough

pub fn redo_change() {
  if @can_redo and @history.redo(edit @finished) { @hold = none }
}

// A pointer that's let go in another window is never reported, and would sound forever.
task lift_when_away {
  loop {
    await Window.wait_for(["blur"])
    for id in @fingers.map(it => it.id).filter(it => it != drifting_finger) { lift(id) }
  }
}

pub fn toggle_drift() {
  end_phrase()
  abandon(drifting_finger)
  @drift_row = @last_touched_row
  @is_drifting = not @is_drifting
}

task drift {
  run while @is_drifting
  restart on @finished.dough

  way = Course.across(@finished.dough, @drift_row) else {
    abandon(drifting_finger)
    return
  }

  loop {
    spot = way.after(@fingers.first_where(it => it.id == drifting_finger)?.point.nearest_spot())
    abandon(drifting_finger)

    // It goes first, so that the readout prefers a real finger.
    @fingers.insert(0, Finger { id: drifting_finger, point: spot.point() })
    await sleep(drift_per_mm)
  }
}
