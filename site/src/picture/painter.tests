import random { Rng }
import ../dough/kneading { at, drag_at_random, fold, pull }
import ../dough/sheet { Sheet }
import ../music/phrase { Beat }

// A red C on the left half of the sheet, and a blue G on the right.
const two_notes = Phrase { beats: [Beat { pitches: [60] }, Beat { pitches: [67] }] }

// Each pixel is two millimeters wide, and the table's middle is at (400, 155).
fn picture_of(dough: Sheet) -> Bitmap {
  var artist = Painter()
  artist.paint(Scene {
    moves: dough.moves,
    played: two_notes,
    frame: Frame {},
    width: 800,
    height: 310,
  })
}

fn Bitmap.is_bluish(self, x: Int, y: Int) -> Bool {
  first = 4 * ((155 + y / 2) * @width + 400 + x / 2)
  [0, 4, 8, 12].sum(i => Int(@bytes[first + i + 2]) - @bytes[first + i]) > 0
}

test "a note's mark goes where its moment is pulled" {
  var dough = Sheet()
  expect picture_of(dough).is_bluish(10, 10) and not picture_of(dough).is_bluish(-20, 10)
  pull(edit dough, (0, 10), (100, 10))
  expect picture_of(dough).is_bluish(110, 10) and not picture_of(dough).is_bluish(80, 10)
}

test "thin dough is translucent" {
  var dough = Sheet()
  pull(edit dough, (200, 0), (500, 0))
  picture = picture_of(dough)
  expect picture.opacity(300, 155) > 0.9
  expect 0.25 < picture.opacity(560, 155) < 0.5
}

test "dough is drawn where a touch finds some, and nowhere else" {
  var dough = Sheet()
  pull(edit dough, (200, 0), (700, 40))
  is_pushed_back = each(false, true)
  if is_pushed_back { pull(edit dough, (700, 40), (400, 0)) }
  fold(edit dough, (-220, 120), (-60, -40))
  pull(edit dough, (-150, -60), (-420, -120))
  picture = picture_of(dough)
  for row in 0..310 by 4 {
    for column in 0..800 by 4 {
      (x, y) = (2 * column - 799, 2 * row - 309)

      // Edges have shadows, so only places that are 6 mm clear of one are judged.
      around = List.filled_by(9, i => at(dough, x + i % 3 * 6 - 6, y + i / 3 * 6 - 6).size)
      if around.all(count => count > 0) { expect picture.opacity(column, row) > 0.25 }
      if around.all(count => count == 0) { expect picture.opacity(column, row) < 0.05 }
    }
  }
}

// A hand wanders over the first view, until the sheet has at least this many moves.
fn knead(edit dough: Sheet, moves: Int, edit chance: Rng) {
  var hand = (0, 0)
  while dough.moves.size < moves {
    next = (chance.between(-390, 390), chance.between(-300, 300))
    pull(edit dough, hand, next)
    hand = next
  }
}

// The share of places where the picture shows dough or cloth, and no touch within 6 mm agrees.
fn share_misdrawn(dough: Sheet) -> F64 {
  picture = picture_of(dough)
  offsets = List.filled_by(13, i => i - 6)
  var judged = 0, wrong = 0
  for row in 0..310 by 10 {
    for column in 200..600 by 10 {
      (x, y) = (2 * column - 799, 2 * row - 309)
      looks_bare = picture.opacity(column, row) <= 0.25
      judged += 1
      if not offsets.any(
        dx => offsets.any(dy => at(dough, x + dx, y + dy).is_empty() == looks_bare)
      ) {
        wrong += 1
      }
    }
  }

  F64(wrong) / F64(judged)
}

test "after a thousand tugs, the tears aren't painted over" {
  set_time_limit(180s)
  var dough = Sheet(), chance = random.new(1)
  knead(edit dough, 1000, edit chance)
  expect share_misdrawn(dough) < 0.01
}

test "however long it's kneaded and folded, the picture agrees with a touch at 99% of places" {
  set_time_limit(180s)
  folds = each(0..=4)
  var dough = Sheet(), chance = random.new(folds + 2)

  // Each fold doubles the work of a touch, so the more folds, the fewer tugs.
  moves = 1900 / (folds + 1) - chance.below(100)
  for stage in 1..=folds {
    knead(edit dough, moves * stage / (folds + 1), edit chance)
    drag_at_random(edit dough, :fold, edit chance)
  }

  knead(edit dough, moves, edit chance)
  expect share_misdrawn(dough) < 0.01
}
