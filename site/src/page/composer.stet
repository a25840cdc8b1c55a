// The phrase that's being played on the piano.
import ../music/batch { Batch }
import ../music/phrase { Phrase }
import ../music/pitch { Pitch }
import ./history

// After this long with no note, the next one begins a new phrase.
const pause_between_phrases = 2500ms

// When the sheet's latest note was played, in milliseconds. It's none once its phrase is over.
var last_note_time: F64? = none
pub live is_listening = @last_note_time is not none

// The first note of a phrase rolls out a new sheet, and the rest join it as part of the same step.
pub action add_note(note: Pitch, time: F64) {
  restart if running

  if @last_note_time is some(last) {
    var next = history.finished
    if next.played.add(note, (time - last).to_int_clamped()) { @last_note_time = time }
    history.add_to_step(next)
  } else {
    history.open_step(Batch { played: Phrase(note), loops: history.finished.loops })
    @last_note_time = time
  }

  await sleep(pause_between_phrases)
  end_phrase()
}

pub fn end_phrase() { @last_note_time = none }
