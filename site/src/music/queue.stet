// The changes to its voices that one player has yet to be told of. A tap can be over before the
// player has answered, so each change waits here for its turn.
import ./phrase { Phrase }
import ./voice { Voice }

// A voice only makes sense on its own phrase's tape.
type Change { played: Phrase, voices: List<Voice> }

// `loaded` is the phrase whose tape the player has, which is none while one is being recorded.
pub type Queue { loaded: Phrase?, changes: List<Change> }

pub fn Queue.new() -> Queue { Queue { loaded: none, changes: [] } }

pub fn Queue.set_loaded(edit self, take played: Phrase?) { @loaded = played }

// This change is heard even if its tape isn't ready, as soon as that is.
pub fn Queue.add(edit self, take played: Phrase, take voices: List<Voice>) {
  @changes.push(Change { played, voices })
}

// This one is heard now or never. If such changes waited for a tape, all the notes that fingers and
// loops had slid over meanwhile would come at once.
pub fn Queue.add_if_ready(edit self, take played: Phrase, take voices: List<Voice>) {
  if @loaded == played { @add(played, voices) }
}

pub fn Queue.is_empty(self) -> Bool { @changes.is_empty() }

// Empties the queue, and returns the changes that are for the player's tape, oldest first.
pub fn Queue.take_due(edit self) -> List<List<Voice>> {
  replace(edit @changes, []).filter(it => @loaded == it.played).map(it => it.voices)
}
