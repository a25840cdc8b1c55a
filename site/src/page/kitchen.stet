// The commands that replace the dough, and so have to settle a drag or a phrase that's under way.
import ../loops/seats { Loops }
import ../music/batch { Batch }
import ../music/phrase { Phrase }
import ../music/pitch { Pitch }
import ./composer
import ./fingers
import ./history
import ./looper

var links_opened = 0

pub fn add_note(note: Pitch, time: F64) {
  if not composer.is_listening { fingers.finish_drag() }
  composer.add_note(note, time)
}

pub fn roll_out(notes: Phrase) {
  serve(Batch { played: notes, loops: history.finished.loops })
}

// A link's own loops take the place of any others, and wait to be played.
pub fn open(made: Batch) {
  if made.loops.is_empty() {
    serve(made)
    return
  }

  @links_opened += 1
  looper.rewind()
  serve(Batch { ..made, loops: Loops { ..made.loops, edition: @links_opened } })
}

fn serve(made: Batch) {
  composer.end_phrase()
  fingers.finish_drag()
  history.take_step(made, looper.now())
}

pub live can_undo = history.can_go_back or fingers.is_stroking

// In the middle of a drag or a stroke, that's the thing to undo.
pub fn undo_change() {
  composer.end_phrase()
  if fingers.is_dragging {
    fingers.drop_drag()
    fingers.drop_strokes()
    return
  }

  history.go_back()
}

// Like any other change, a drag that has moved the dough leaves nothing to redo.
pub live can_redo = history.can_go_forward and fingers.dough == history.finished.dough

pub fn redo_change() {
  if not @can_redo { return }
  history.go_forward()
  fingers.drop_drag()
}
