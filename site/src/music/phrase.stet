// The few notes that a sheet is marked with. Times are in milliseconds.
import ../dough/fresh
import ../dough/places { microns_per_mm }
import ./pitch { Pitch }

pub const most_beats = 12
pub const largest_chord = 4
pub const shortest_beat = 250
const longest_beat = 1500
const last_beat = 800

// A first beat that's played is at least one part in this many, or the rim could cut it all off.
const first_beat_share = 20

// Keys that go down this close together are one chord.
const chord_gap = 60

pub type BeatLength = Int where shortest_beat <= it <= longest_beat

// A note, or several at once. It lasts until the next begins, so no part of a sheet is silent.
pub data Beat { pitches: List<Pitch>, length: BeatLength = last_beat }
  where 1 <= pitches.size <= largest_chord

pub data Phrase { beats: List<Beat> } where 1 <= beats.size <= most_beats

// A time in a phrase, as the number of its beat and how far into that it is.
pub data Cue { beat: Int, offset: Int }

pub fn Phrase.new(first: Pitch) -> Phrase {
  claim result.opens_long_enough()

  Phrase { beats: [Beat { pitches: [first] }] }
}

spec fn Phrase.opens_long_enough(self) -> Bool { 20 * @beats[0].length >= @duration() }

// Adds a note that was played `gap` after the one before. Returns false if there's no room for it.
pub fn Phrase.add(edit self, note: Pitch, gap: Int) -> Bool {
  claim @beats.size == if gap < 60 { old @beats.size } else { min(old @beats.size + 1, 12) }
  claim if old @opens_long_enough() { @opens_long_enough() }

  // Each beat is as long as it was played, but for a first that would be too short if it lost 1 ms.
  claim every i, beat in old @beats {
    is_ended_now = i == old @beats.size - 1 and i < @beats.size - 1
    as_played = if is_ended_now { gap.clamp(250, 1500) } else { beat.length }
    length = @beats[i].length
    length == as_played or (i == 0 and length > as_played and 20 * (length - 1) < @duration() - 1)
  }

  last = @beats.size - 1
  if gap < chord_gap {
    if @beats[last].pitches.has(note) { return true }
    if @beats[last].pitches.size == largest_chord { return false }
    @beats[last].pitches.push(note)
  } else {
    if @beats.size == most_beats { return false }
    @beats[last].length = gap.clamp(shortest_beat, longest_beat)
    @beats.push(Beat { pitches: [note] })
    rest = @duration() - @beats[0].length
    @beats[0].length = max(@beats[0].length, rest.ceil_div(first_beat_share - 1))
  }

  true
}

pub fn Phrase.start_of(self, beat: Int) -> Int { @beats[..beat].sum(it => it.length) }

pub fn Phrase.duration(self) -> Int { @start_of(@beats.size) }

// The moment that's `along` microns from the left end of a fresh sheet.
pub fn Phrase.moment_at(self, along: Int) -> Int {
  // The phrase is spread evenly over the sheet's 540 mm.
  claim if 0 <= along < 540_000 {
    result * 540_000 <= along * @duration() < (result + 1) * 540_000
  }

  (along * @duration() / (fresh.length * microns_per_mm)).clamp(0, @duration() - 1)
}

pub fn Phrase.cue(self, moment: Int) -> Cue {
  require 0 <= moment < @duration()
  claim 0 <= result.beat < @beats.size and 0 <= result.offset < @beats[result.beat].length
  claim @start_of(result.beat) + result.offset == moment

  var offset = moment
  for number, beat in @beats {
    if offset < beat.length { return Cue { beat: number, offset } }
    offset -= beat.length
  }

  panic("every moment is in a beat")
}

// Further along the fresh sheet is never earlier in the phrase, and its two ends are the phrase's.
pub proof fn runs_from_left_to_right(played: Phrase, left: Int, right: Int) {
  require left <= right
  claim played.moment_at(left) <= played.moment_at(right)
  claim played.moment_at(0) == 0 and played.moment_at(540_000) == played.duration() - 1
}
