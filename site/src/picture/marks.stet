// How a phrase is printed on the fresh sheet. Each beat is a band of fine lines in its note's
// color, which run right across the sheet, and swell at the height of the note as they would in a
// score.
import ../dough/fresh
import ../music/phrase { Phrase }
import ../music/pitch
import ./color { Color }

const plain = Color { red: 250.0, green: 235.0, blue: 203.0 }
const line_spacing = 7.5

type Mark { height: F64, ink: Color }
type Band { left: F64, right: F64, lines: F64, marks: List<Mark> }
pub type Marks { bands: List<Band> }

pub fn Marks.new(played: Phrase) -> Marks {
  mm_per_ms = F64(fresh.length) / F64(played.duration())
  var bands = List<Band>()
  for number, beat in played.beats {
    left = F64(played.start_of(number)) * mm_per_ms
    width = F64(beat.length) * mm_per_ms
    marks = beat.pitches.map(note => Mark { height: height_of(note), ink: color.ink(note) })
    bands.push(Band { left, right: left + width, lines: (width / line_spacing).ceil(), marks })
  }

  Marks { bands }
}

fn height_of(note: Int) -> F64 { F64((pitch.lowest + pitch.highest) / 2 - note) * 11.0 }

// The dough's color at a place on the fresh sheet, as seen by a pixel that's `blur` millimeters
// wide.
pub fn Marks.color_at(self, x: F64, y: F64, blur: F64) -> Color {
  along = x + F64(fresh.length) / 2.0
  var number = 0
  while number < @bands.size - 1 and along >= @bands[number].right { number += 1 }
  band = @bands[number]

  var nearest = 0
  for i in 1..band.marks.size {
    if (y - band.marks[i].height).abs() < (y - band.marks[nearest].height).abs() { nearest = i }
  }

  mark = band.marks[nearest]
  plain.toward(mark.ink, band.ink_at(along, y - mark.height, blur))
}

// How much ink there is, from 0 to 1, at a distance above or below the band's note.
fn Band.ink_at(self, along: F64, distance: F64, blur: F64) -> F64 {
  progress = (along - @left) / (@right - @left)
  loudness = 1.0 - 0.6 * progress
  away = distance / (68.0 * loudness)
  swell = loudness / ((1.0 + away * away) * (1.0 + away * away))
  weight = 0.07 + 0.85 * swell

  // Lines that are bunched closer than the pixels melt into an even tint, so they don't shimmer.
  phase = progress * @lines
  off_center = 2.0 * (phase - phase.floor() - 0.5).abs()
  pixel = blur * @lines / (@right - @left)
  covered = max(0.0, min(off_center + pixel, weight) - max(off_center - pixel, -weight))
  sharp = covered / (2.0 * pixel)
  line = sharp + (weight - sharp) * (3.0 * pixel - 0.9).clamp(0.0, 1.0)

  wash = 0.02 + 0.08 * loudness + 0.2 * swell
  wash + (0.95 - wash) * line
}
