// A cross-section of the dough under the finger, with the top layer first.
import ../dough/fresh
import ../dough/sheet
import ../music/pitch
import ../music/voice { Voice }
import ../picture/color
import ./history
import ./mix

// With more layers than this, there's only room for their notes.
const most_in_full = 4

// There's room for just two columns of chords, so with more than this, their rows are half as high.
const most_chords_at_full_height = 8

table feel(microns: Int) -> Str {
  0..=349     => "about to tear"
  350..=999   => "airy"
  1000..=1699 => "slowed"
  1700..=2399 => "plain"
  else        => "bunched"
}

fn millimeters(thickness: Int) -> F64 { F64(thickness) / F64(fresh.nanometers_per_mm) }

// It goes by the whole phrase, so that the list keeps its shape as a finger slides.
live has_chords = history.played.beats.any(it => it.pitches.size > 1)
live is_crowded = mix.beneath.size > most_in_full
live is_packed = @has_chords and mix.beneath.size > most_chords_at_full_height

pub view Readout() {
  <section id="readout">
    <header>
      <h2>"Under your finger"</h2>
      <p role="status">{mix.beneath.size.with_noun("layer", "layers")}</p>
    </header>
    if mix.beneath.is_empty() {
      <p class="silence">
        "Bare cloth, and silence. Dough tears below {millimeters(sheet.tearing_limit).to_fixed(2)} mm."
      </p>
    }
    <ol class.chords={@has_chords} class.crowded={@is_crowded} class.packed={@is_packed}>
      for i, layer in mix.beneath.reversed() key i { <Layer layer={layer}/> }
    </ol>
  </section>
}

view Layer(layer: Voice) {
  beat = history.played.beats.get(layer.cue.beat) else return
  ink = color.ink(beat.pitches[0])
  thickness = millimeters(layer.thickness)

  <li>
    <span
      class="slice"
      style.height="{(6.0 * thickness).clamp(1.0, 22.0)}px"
      style.background-color="rgb({ink.red} {ink.green} {ink.blue})"
    ></span>
    <b>{beat.pitches.map(pitch.name).join(" ")}</b>
    <span class="detail">"at {(F64(layer.moment(history.played)) / 1000.0).to_fixed(2)} s"</span>
    <span class="detail">"{thickness.to_fixed(2)} mm"</span>
    <span class="detail">{feel(layer.thickness / 1000)}</span>
  </li>
}
