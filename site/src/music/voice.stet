// What a touch plays. The speaker and the readout are both given these, so they can't disagree.
import ../dough/fresh
import ../dough/places { Point }
import ../dough/sheet { Layer, Sheet }
import ./phrase { Cue, Phrase }

// One layer's sound. It has no speed or pitch, so there's nothing for stretching to transpose.
pub data Voice { cue: Cue, thickness: Int }

// A touch has one voice for each layer beneath it, which plays the moment that lies there.
pub fn voices_at(played: Phrase, dough: Sheet, point: Point) -> List<Voice> {
  spec layers = dough.layers_at(point)
  claim result.size == layers.size
  claim every i in 0..layers.size {
    result[i].moment(played) == played.moment_at(layers[i].along)
      and result[i].thickness == layers[i].thickness
  }

  dough.layers_at(point).map(layer => voice_of(played, layer))
}

fn voice_of(played: Phrase, layer: Layer) -> Voice {
  Voice { cue: played.cue(played.moment_at(layer.along)), thickness: layer.thickness }
}

pub fn Voice.moment(self, played: Phrase) -> Int { played.start_of(@cue.beat) + @cue.offset }

// How airy it is, from 0 for fresh or bunched dough to 1 for dough that's about to tear.
pub fn Voice.air(self) -> F64 {
  (stretch(@thickness).ln() / stretch(sheet.tearing_limit).ln()).clamp(0.0, 1.0)
}

fn stretch(thickness: Int) -> F64 { F64(fresh.usual_thickness) / F64(thickness) }
