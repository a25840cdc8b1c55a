// Which of the speaker's two players has which voices.
import ../music/touch { Touch, heard_voices }
import ../music/voice { Voice, voices_at }
import ./fingers
import ./history
import ./looper
import ./mix

// One part is made on the audio thread, and is heard at once. The other is made in a worker, which
// stays ahead of the ear.
pub type Part = at_once | ahead

// Six loops can have 96 voices, which would make the audio thread skip. So if they might have more
// than this many, theirs are made ahead.
const most_loop_voices_at_once = 32

// It goes by the folds and not the voices, so that the sound isn't handed to and fro as loops move.
live is_crowded = looper.loops.size * 2.pow(fingers.dough.folds()) > most_loop_voices_at_once

pub live loops_part = if @is_crowded { Part.ahead } else { Part.at_once }

pub fn voices_in(part: Part) -> List<Voice> { voices_with(mix.loop_touches, part) }

// What a part would have, if the loops' touches were these.
pub fn voices_with(loop_touches: [Touch], part: Part) -> List<Voice> {
  match (part, @is_crowded) {
    (:at_once, false) => heard_voices(loop_touches + mix.touches)
    (:at_once, true) => heard_voices(mix.touches)
    (:ahead, false) => []
    (:ahead, true) => heard_voices(loop_touches)
  }
}

// All that the two players are given.
live voices = voices_in(:ahead) + voices_in(:at_once)

// A proof can't follow live values, so the page's tests check these after every event.
tested claim @voices.size
  == (looper.playing.map(it => it.point) + mix.touches.map(it => it.point)).sum(
    point => fingers.dough.layers_at(point).size
  )

tested claim @voices
  == looper.playing.flat_map(it => voices_at(history.played, fingers.dough, it.point))
    + heard_voices(mix.touches)

tested claim if not mix.touches.is_empty() {
  @voices[@voices.size - mix.beneath.size..] == mix.beneath
}
