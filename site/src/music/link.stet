// A batch as text for an address, such as "n700.60_n800.64.67_p0.0.20.0.15.-3_f200.0.0.0". Each
// part is a letter and some numbers:
// - `n` is a beat: its length, and then its pitches
// - `p` is a pull: where it starts, and then how far each of its tugs goes
// - `f` is a fold: where from, and where to
// - `l` is a loop: where it starts, and then how far it goes in each tenth of a second
// - `s` is a slowed loop: how many times as long it takes, and then the same as `l`
import ../dough/crease { Crease }
import ../dough/places { Millimeters, Spot }
import ../dough/sheet { Sheet }
import ../dough/tug { Tug, longest_tug }
import ../loops/pace { Pace }
import ../loops/route { Route, Spots }
import ../loops/seats { Loops }
import ./batch { Batch }
import ./phrase { Beat, BeatLength, Phrase }
import ./pitch { Pitch }

pub fn write(made: Batch) -> Text {
  var text = made.played.beats.map(write_beat).join("_")
  var hand: Spot? = none
  for move in made.dough.moves {
    match move {
      :tug(Tug { from, to }) => {
        if hand != from { text.add("_p{from.x}.{from.y}") }
        text.add(".{to.x - from.x}.{to.y - from.y}")
        hand = to
      }
      :fold(Crease { from, to }) => {
        text.add("_f{from.x}.{from.y}.{to.x}.{to.y}")
        hand = none
      }
    }
  }

  for each_loop in made.loops.all() { text.add("_{write_route(each_loop.route)}") }
  text
}

fn write_route(way: Route) -> Text {
  var here = Spot { x: 0, y: 0 }, steps = List<Text>()
  for next in way.spots {
    steps.push("{Int(next.x) - here.x}.{Int(next.y) - here.y}")
    here = next
  }

  start = if way.pace == :as_drawn { "l" } else { "s{way.pace.slowness}." }
  "{start}{steps.join(".")}"
}

fn write_beat(beat: Beat) -> Text {
  "n{beat.length}.{beat.pitches.map(note => "{note}").join(".")}"
}

pub fn parse(text: Str) -> Batch? {
  var beats = List<Beat>(), dough = Sheet(), loops = Loops {}
  for part in text.split('_') {
    if part.strip_prefix("n") is some(rest) {
      beats.push(try parse_beat(try numbers_in(rest)))
    } else if part.strip_prefix("p") is some(rest) {
      for pull in try parse_pull(try numbers_in(rest)) {
        if not dough.make(:tug(pull)) { return none }
      }
    } else if part.strip_prefix("l") is some(rest) {
      _ = try loops.add(try parse_route(try numbers_in(rest)))
    } else if part.strip_prefix("s") is some(rest) {
      _ = try loops.add(try parse_slowed_route(try numbers_in(rest)))
    } else {
      line = try parse_fold(try numbers_in(try part.strip_prefix("f")))
      if not dough.make(:fold(line)) { return none }
    }
  }

  if not (1 <= beats.size <= phrase.most_beats) { return none }
  Batch { played: Phrase { beats }, dough, loops }
}

fn numbers_in(text: Str) -> List<Int>? {
  var numbers = List<Int>()
  for word in text.split('.') { numbers.push(try i16.of(try word.to_int())) }
  numbers
}

fn parse_beat(numbers: [Int]) -> Beat? {
  if not (1 <= numbers.size - 1 <= phrase.largest_chord) { return none }
  var pitches = List<Pitch>()
  for number in numbers[1..] { pitches.push(try Pitch.of(number)) }
  Beat { pitches, length: try BeatLength.of(numbers[0]) }
}

fn parse_pull(numbers: [Int]) -> List<Tug>? {
  [x, y, ..] = numbers else return none
  var from = try spot(x, y), tugs = List<Tug>()
  for step in numbers[2..].chunks(2) {
    [dx, dy] = step else return none
    if max(dx.abs(), dy.abs()) > longest_tug { return none }
    to = try spot(from.x + dx, from.y + dy)
    tugs.push(Tug { from, to })
    from = to
  }

  tugs
}

fn parse_fold(numbers: [Int]) -> Crease? {
  [from_x, from_y, to_x, to_y] = numbers else return none
  (from, to) = (try spot(from_x, from_y), try spot(to_x, to_y))
  if from == to { none } else { Crease { from, to } }
}

fn parse_route(numbers: [Int]) -> Route? {
  var here = Spot { x: 0, y: 0 }, spots = List<Spot>()
  for step in numbers.chunks(2) {
    [dx, dy] = step else return none
    here = try spot(here.x + dx, here.y + dy)
    spots.push(here)
  }

  Route { spots: try Spots.of(spots) }
}

fn parse_slowed_route(numbers: [Int]) -> Route? {
  [slowness, ..] = numbers else return none
  slower = try Pace.all.first_where(it => it != :as_drawn and it.slowness == slowness)
  drawn = try parse_route(numbers[1..])
  if drawn.is_resting() { none } else { Route { ..drawn, pace: slower } }
}

fn spot(x: Int, y: Int) -> Spot? { Spot { x: try Millimeters.of(x), y: try Millimeters.of(y) } }
