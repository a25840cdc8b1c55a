// Grains start in rounds, and a voice can come and go between two of them. This keeps track of the
// voices that have had no grain yet, so that each is heard however briefly it was there.
import ./voice { Voice }

// A voice that's due a grain, and how many layers that grain has to stand for.
pub data Due { voice: Voice, layers: Int = 1 }

// Those that are still here are `waiting`, and those that have left are `passed`.
pub data Backlog { waiting: List<Voice> = [], passed: List<Due> = [] }

// The voices that are playing have changed from `before` to `after`.
pub fn Backlog.follow(edit self, before: [Voice], after: [Voice]) {
  Turnover { arrived, moved, left } = Turnover(before, after)
  for (from, to) in moved {
    if @stop_waiting(from) { @waiting.push(to) }
  }

  // A lift leaves fewer voices, while a slide onto another note swaps them for others. Fast loops
  // slide past so many that a grain for each would make the sound skip, so those share.
  is_slide = after.size >= before.size
  for gone in left {
    if not @stop_waiting(gone) { continue }
    if is_slide { @share_a_grain(gone) } else { @passed.push(Due { voice: gone }) }
  }

  @waiting.extend(arrived)
}

// Returns false if the voice wasn't waiting, since it has had a grain.
fn Backlog.stop_waiting(edit self, leaving: Voice) -> Bool {
  at = @waiting.find(leaving) else return false
  _ = @waiting.remove(at)
  true
}

fn Backlog.share_a_grain(edit self, gone: Voice) {
  if edit @passed.first_where(it => it.voice.cue.beat == gone.cue.beat) is some(shared) {
    shared.layers += 1
  } else {
    @passed.push(Due { voice: gone })
  }
}

// How one list of voices became another. If a voice has gone and another has come on the same beat,
// it has only moved there.
type Turnover { arrived: List<Voice>, moved: List<(Voice, Voice)> = [], left: List<Voice> = [] }

fn Turnover.new(before: [Voice], after: [Voice]) -> Turnover {
  var found = Turnover { arrived: without(after, before) }
  for gone in without(before, after) {
    match found.arrived.find_where(it => it.cue.beat == gone.cue.beat) {
      some(at) => found.moved.push((gone, found.arrived.remove(at)))
      none => found.left.push(gone)
    }
  }

  found
}

// Takes out one of `voices` for each that's among the `others`.
fn without(voices: [Voice], others: [Voice]) -> List<Voice> {
  var rest: List<Voice> = voices
  for other in others {
    if rest.find(other) is some(at) { _ = rest.remove(at) }
  }

  rest
}
