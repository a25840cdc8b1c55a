// The batch, and the steps that Undo can take back. Every change to the batch is made here, and is
// passed on to the looper.
import extra/undo
import ../music/batch { Batch }
import ../music/recipes { Recipe }
import ./looper

// The batch, apart from any drag that's under way.
pub var finished = Batch { played: Recipe.apple.phrase() }
pub live played = @finished.played

var steps = undo.History<Batch>.new(max_steps: 200)
pub live can_go_back = @steps.can_undo()
pub live can_go_forward = @steps.can_redo()

// Whether the latest step can still be added to, as a phrase's is by each of its notes.
var is_step_open = false

tested claim looper.loops == @finished.loops.all()

// Makes a whole step, unless it would change nothing. A loop that it brings begins at `time`.
pub fn take_step(take next: Batch, time: Int) {
  if next == @finished { return }
  record(next, time)
  @is_step_open = false
}

// Begins a step that can be added to, even if it changes nothing yet.
pub fn open_step(take next: Batch) {
  record(next, looper.now())
  @is_step_open = true
}

// If another step has come since the open one, this opens a new one, and leaves that step its own.
pub fn add_to_step(take next: Batch) {
  if @is_step_open {
    @finished = next
    tell_looper(looper.now())
  } else if next != @finished {
    open_step(next)
  }
}

pub fn go_back() {
  @steps.undo(edit @finished)
  tell_looper(looper.now())
}

pub fn go_forward() {
  @steps.redo(edit @finished)
  tell_looper(looper.now())
}

fn record(take next: Batch, time: Int) {
  @steps.record(replace(edit @finished, next))
  tell_looper(time)
}

fn tell_looper(time: Int) { looper.follow(@finished.loops, time) }
