// One layer of the sheet as a mesh of triangles. Asking the sheet about every pixel would be too
// slow, so the picture follows a few thousand knots forward through the same moves, and blends
// between them. Nothing that's heard or counted comes from a mesh.
import ../dough/crease { Crease }
import ../dough/fresh
import ../dough/places { Point, Spot, in_mm }
import ../dough/sheet
import ../dough/tug { Tug }

const spacing = 8

// The mesh goes this many millimeters past the dough's edge, to have somewhere to draw a shadow.
const apron = 10

// - `home_x`, `home_y`: where it was on the fresh sheet, in millimeters
// - `thinnest`: the least thickness that it has ever had
// - `depth`: how far inside the nearest rim or crease it is, which is negative outside
pub data Knot { place: Point, home_x: F64, home_y: F64, thickness: Int, thinnest: Int, depth: F64 }

// The numbers of three knots.
pub data Triangle { a: Int, b: Int, c: Int }

pub data Ply { knots: List<Knot> = [], triangles: List<Triangle> = [] }

pub fn Ply.rolled_out() -> Ply {
  (left, top) = (-fresh.length / 2 - apron, -fresh.width / 2 - apron)
  (columns, rows) = ((-2 * left).ceil_div(spacing) + 1, (-2 * top).ceil_div(spacing) + 1)
  knots = List.filled_by(columns * rows, i => {
    fresh_knot(Spot { x: left + i % columns * spacing, y: top + i / columns * spacing }.point())
  })

  Ply.grid(knots, columns)
}

// Joins up knots that come row by row.
pub fn Ply.grid(take knots: List<Knot>, columns: Int) -> Ply {
  var triangles = List<Triangle>()
  for here in columns..knots.size {
    if here % columns == 0 { continue }
    above = here - columns
    triangles.push(Triangle { a: above - 1, b: above, c: here })
    triangles.push(Triangle { a: above - 1, b: here, c: here - 1 })
  }

  Ply { knots, triangles }
}

pub fn fresh_knot(place: Point) -> Knot {
  (home_x, home_y) = (in_mm(place.x), in_mm(place.y))
  thickness = fresh.thickness(home_x, home_y)
  depth = fresh.depth_inside(home_x, home_y)
  Knot { place, home_x, home_y, thickness, thinnest: thickness, depth }
}

pub fn Knot.squeeze(edit self, squeeze: Int) {
  @thickness = sheet.squeezed(@thickness, squeeze)
  @thinnest = min(@thinnest, @thickness)
}

pub fn Ply.follow(edit self, pull: Tug) {
  for edit knot in @knots {
    knot.place = pull.carry(knot.place)
    knot.squeeze(pull.squeeze(knot.place))
  }
}

// Returns the part that stays on the table, and the part that's turned over onto it.
pub fn Ply.split(self, line: Crease) -> (Ply, Ply) {
  var staying = copy self, turned = copy self
  for i, knot in @knots {
    (across, lift) = (line.mirror(knot.place), lift_at(line, knot.place))
    staying.knots[i].depth = min(knot.depth, -lift)
    turned.knots[i] = Knot { ..knot, place: across, depth: min(knot.depth, lift) }
  }

  (staying.trimmed(), turned.trimmed())
}

// How many millimeters a place is on the lifted side of a crease, which is negative on the other.
pub fn lift_at(line: Crease, place: Point) -> F64 {
  distance = squared_distance(place, line.mirror(place)).sqrt() / 2.0
  if line.lifts(place) { distance } else { -distance }
}

// Leaves out the triangles that have nothing to show, and the knots that only they used.
pub fn Ply.trimmed(self) -> Ply {
  var numbers = Map<Int, Int>(), triangles = List<Triangle>()
  for triangle in @triangles {
    if not @shows(triangle) { continue }
    for corner in [triangle.a, triangle.b, triangle.c] {
      if not numbers.has(corner) { numbers[corner] = numbers.size }
    }

    triangles.push(Triangle {
      a: numbers[triangle.a],
      b: numbers[triangle.b],
      c: numbers[triangle.c],
    })
  }

  Ply { knots: numbers.keys().map(corner => @knots[corner]), triangles }
}

fn Ply.shows(self, triangle: Triangle) -> Bool {
  (a, b, c) = (@knots[triangle.a], @knots[triangle.b], @knots[triangle.c])
  max(a.depth, max(b.depth, c.depth)) > F64(-apron)
    and max(a.thinnest, max(b.thinnest, c.thinnest)) > sheet.tearing_limit * 9 / 10
}

// Halves each edge that's over `longest` millimeters, so that stretched dough stays smooth.
pub fn Ply.refine(edit self, longest: F64) {
  var middles = Map<(Int, Int), Int>(), i = 0
  while i < @triangles.size {
    Triangle { a, b, c } = @longest_edge_first(@triangles[i])
    if @span(a, b) <= longest * longest or not @shows(@triangles[i]) {
      i += 1
      continue
    }

    middle: Int = middles.get_or_insert((min(a, b), max(a, b)), @knots.size)
    if middle == @knots.size { @knots.push(between(@knots[a], @knots[b])) }
    @triangles[i] = Triangle { a, b: middle, c }
    @triangles.push(Triangle { a: middle, b, c })
  }
}

fn Ply.longest_edge_first(self, triangle: Triangle) -> Triangle {
  Triangle { a, b, c } = triangle
  (ab, bc, ca) = (@span(a, b), @span(b, c), @span(c, a))
  if ab >= bc and ab >= ca { return triangle }
  if bc >= ca { Triangle { a: b, b: c, c: a } } else { Triangle { a: c, b: a, c: b } }
}

fn Ply.span(self, a: Int, b: Int) -> F64 { squared_distance(@knots[a].place, @knots[b].place) }

fn squared_distance(a: Point, b: Point) -> F64 {
  (dx, dy) = (in_mm(b.x - a.x), in_mm(b.y - a.y))
  dx * dx + dy * dy
}

fn between(a: Knot, b: Knot) -> Knot {
  Knot {
    place: Point { x: (a.place.x + b.place.x) / 2, y: (a.place.y + b.place.y) / 2 },
    home_x: (a.home_x + b.home_x) / 2.0,
    home_y: (a.home_y + b.home_y) / 2.0,
    thickness: (a.thickness + b.thickness) / 2,
    thinnest: (a.thinnest + b.thinnest) / 2,
    depth: (a.depth + b.depth) / 2.0,
  }
}
