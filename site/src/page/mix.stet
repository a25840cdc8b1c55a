// What's sounding on the table. The speaker, the rings, the readout and the piano's lights all go
// by this.
import ../loops/sounding { touches_after }
import ../music/pitch { Pitch }
import ../music/touch { Touch, listed_voices, touches_on }
import ../music/voice { voices_at }
import ./composer
import ./drift
import ./fingers
import ./history
import ./looper

// A drifting finger goes first, so that the readout prefers a real one.
live all_fingers = if drift.finger is some(drifting) {
  [drifting] + fingers.down
} else {
  fingers.down
}

pub live touches = touches_on(history.played, fingers.dough, @all_fingers)

pub live loop_touches = if looper.playing.is_empty() {
  List<Touch>()
} else {
  touches_after(history.played, fingers.dough.moves, looper.playing)
}

// The layers of the newest touch, or with none, those that a touch at the pointer would play.
pub live beneath =
  listed_voices(@touches) else voices_at(history.played, fingers.dough, fingers.pointer)

live beats = history.played.beats

pub live notes = notes_of(@loop_touches)
  + if composer.is_listening { @beats[@beats.size - 1].pitches } else { notes_of(@touches) }

fn notes_of(rings: [Touch]) -> List<Pitch> {
  rings.flat_map(it => it.voices).flat_map(it => @beats[it.cue.beat].pitches)
}
