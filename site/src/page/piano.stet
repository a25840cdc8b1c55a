// The keys that a phrase is played on, and the phrases that come ready-made.
import ../music/phrase { most_beats }
import ../music/pitch { Pitch }
import ../music/recipes { Recipe }
import ../picture/color
import ./bell
import ./composer
import ./history
import ./kitchen
import ./mix

// The computer's keys for each note from the lowest up, which lie as a piano's do.
const letters: List<Text> = [
  "A", "W", "S", "E", "D", "F", "T", "G", "Y", "H", "U", "J", "K", "O", "L", "P", ";",
]

fn is_black(note: Pitch) -> Bool { note % 12 is 1 | 3 | 6 | 8 | 10 }

fn play(note: Pitch, time: F64) {
  bell.strike(note)
  kitchen.add_note(note, time)
}

// Keys go by where they are, so that they're a piano in any language's layout.
pub fn play_key(event: KeyEvent) {
  if event.repeat or event.ctrl or event.meta or event.alt { return }
  letter = if event.code == "Semicolon" { ";" } else { event.code.strip_prefix("Key") else return }
  position = letters.find_where(it => it == letter) else return
  play(pitch.lowest + position, event.time_stamp)
}

live progress = if not composer.is_listening {
  ""
} else if history.played.beats.size == most_beats {
  "The sheet is full"
} else {
  "Listening: {history.played.beats.size} of {most_beats}"
}

pub view Piano() {
  <section id="piano">
    <header>
      <h2>"Play a few notes"</h2>
      <p role="status">{@progress}</p>
    </header>
    <div class="keys" role="group" aria-label="Piano">
      for note in pitch.lowest..=pitch.highest { <PianoKey note={note}/> }
    </div>
    <div class="row">
      <span>"Or try"</span>
      for recipe in Recipe.all {
        <button class="small" on.click={kitchen.roll_out(recipe.phrase())}>{recipe.label}</button>
      }
    </div>
  </section>
}

// A key lights up while the dough is playing its note. It plays as soon as it's pressed, so the
// only clicks that it acts on are those that had no press, such as from Enter.
view PianoKey(note: Pitch) {
  ink = color.ink(note)

  <button
    class={if is_black(note) { "black" } else { "white" }}
    class.lit={mix.notes.has(note)}
    style.--ink="rgb({ink.red} {ink.green} {ink.blue})"
    aria-label={pitch.name(note)}
    on.pointerdown={if event.button == 0 { play(note, event.time_stamp) }}
    on.click={if event.click_count == 0 { play(note, event.time_stamp) }}
  >
    {letters[note - pitch.lowest]}
  </button>
}
