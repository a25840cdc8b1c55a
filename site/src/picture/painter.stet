// Paints a sheet pixel by pixel. The page runs this as Wasm, in a worker.
import ../dough/fresh
import ../dough/places { in_mm }
import ../dough/sheet { Move }
import ../music/phrase { Phrase }
import ./bitmap { Bitmap }
import ./camera { Camera, Frame }
import ./color { Color }
import ./facet { Facet, Pixel, Ramp }
import ./marks { Marks }
import ./pile { Pile }
import ./ply { Knot, Ply, Triangle }

const shadow = Color { red: 34.0, green: 18.0, blue: 14.0 }
const shadow_mm = 7.0
const bevel_mm = 5.0
const lip_mm = 3.5

// Everything that a picture depends on. Its size is in pixels.
pub data Scene { moves: List<Move>, played: Phrase, frame: Frame, width: Int, height: Int }

pub unique type Painter { meshes: Pile }

export fn Painter.new() -> Painter { Painter { meshes: Pile() } }

export fn Painter.paint(edit self, scene: Scene) -> Bitmap {
  var picture = Bitmap(scene.width, scene.height)
  lens = Camera { width: F64(scene.width), height: F64(scene.height), frame: scene.frame }
  print = Marks(scene.played)
  for mesh in @meshes.after(scene.moves) { paint_ply(edit picture, mesh, print, lens) }
  picture
}

// After a pull, a picture may be rough until `sharpen` has been called a number of times.
export fn Painter.is_sharp(self) -> Bool { @meshes.is_sharp() }

// Does a brief stint of work. Returns true if the next picture will be sharper.
export fn Painter.sharpen(edit self) -> Bool { @meshes.sharpen() }

// What's blended across a triangle. `inside` and `untorn` are how many pixels it is to the dough's
// edge and to a tear, and are negative where there's no dough.
type Surface { home_x: Ramp, home_y: Ramp, opacity: Ramp, light: Ramp, inside: Ramp, untorn: Ramp }

fn paint_ply(edit picture: Bitmap, mesh: Ply, print: Marks, lens: Camera) {
  pixels = mesh.knots.map(knot => {
    (x, y) = lens.pixel_of(in_mm(knot.place.x), in_mm(knot.place.y))
    Pixel { x, y }
  })

  lights = light_on(mesh, pixels, lens.pixels_per_mm())
  for triangle in mesh.triangles {
    shape = facet_of(triangle, pixels) else continue
    (a, b, c) = (mesh.knots[triangle.a], mesh.knots[triangle.b], mesh.knots[triangle.c])
    surface = Surface {
      home_x: shape.ramp(a.home_x, b.home_x, c.home_x),
      home_y: shape.ramp(a.home_y, b.home_y, c.home_y),
      opacity: shape.ramp(opacity_of(a), opacity_of(b), opacity_of(c)),
      light: shape.ramp(lights[triangle.a], lights[triangle.b], lights[triangle.c]),
      inside: shape.ramp(a.depth, b.depth, c.depth).in_pixels(),
      untorn: shape.ramp(margin_of(a), margin_of(b), margin_of(c)).in_pixels(),
    }

    paint_facet(edit picture, shape, surface, print, lens.pixels_per_mm())
  }
}

fn facet_of(triangle: Triangle, pixels: [Pixel]) -> Facet? {
  shape = Facet { a: pixels[triangle.a], b: pixels[triangle.b], c: pixels[triangle.c] }
  if shape.is_flat() { none } else { shape }
}

fn opacity_of(knot: Knot) -> F64 {
  millimeters = F64(knot.thickness) / F64(fresh.nanometers_per_mm)
  min(1.0, 1.5 * millimeters / (millimeters + 1.1))
}

fn margin_of(knot: Knot) -> F64 { F64(knot.thinnest - sheet.tearing_limit) }

// How brightly each knot is lit by a lamp at the top left, going by the slope of the dough round
// it.
fn light_on(mesh: Ply, pixels: [Pixel], scale: F64) -> List<F64> {
  heights = mesh.knots.map(knot => (F64(knot.thickness) / F64(fresh.usual_thickness)).sqrt())
  var slopes = List.filled(pixels.size, 0.0), counts = List.filled(pixels.size, 0.0)
  for triangle in mesh.triangles {
    shape = facet_of(triangle, pixels) else continue
    height = shape.ramp(heights[triangle.a], heights[triangle.b], heights[triangle.c])
    for corner in [triangle.a, triangle.b, triangle.c] {
      slopes[corner] += (2.5 * scale * (height.per_x + height.per_y)).clamp(-0.2, 0.06)
      counts[corner] += 1.0
    }
  }

  List.filled_by(pixels.size, i => 1.0 + slopes[i] / max(counts[i], 1.0))
}

fn paint_facet(edit picture: Bitmap, shape: Facet, surface: Surface, print: Marks, scale: F64) {
  blur = surface.home_x.steepness()

  // This is 1 at an edge that faces the lamp, and -1 at one that faces away.
  facing = 0.6 * surface.inside.per_x + 0.8 * surface.inside.per_y
  (top, bottom) = shape.rows(picture.height)
  for row in top..bottom {
    y = F64(row) + 0.5
    (left, right) = shape.columns(y, picture.width)
    for column in left..right {
      x = F64(column) + 0.5
      (inside, untorn) = (surface.inside.at(x, y), surface.untorn.at(x, y))
      if untorn < -0.5 { continue }
      body = surface.opacity.at(x, y)
      if inside < 0.5 {
        darkness = (0.42 - 0.15 * facing) * body * nearness(-inside, shadow_mm * scale)
        picture.glaze(column, row, shadow, darkness)
        if inside < -0.5 { continue }
      }

      light = surface.light.at(x, y) + (0.14 * facing - 0.08) * nearness(inside, bevel_mm * scale)
      paint = print.color_at(surface.home_x.at(x, y), surface.home_y.at(x, y), blur).lit(light)

      // Every edge curls into a lip, which tells a tear from dough that's merely thin. And dough
      // that lies on dough is drawn clearer than it is, so that a chord's lower notes show.
      edge = min(inside, untorn)
      clearing = 1.0 - 0.36 * picture.opacity(column, row)
      opacity = max(body * clearing, 0.95 * nearness(edge, lip_mm * scale))
      picture.glaze(column, row, warmed(paint, 1.0 - body), opacity * min(1.0, edge + 0.5))
    }
  }
}

// Cream over a blue cloth would be gray, so thin dough is given the glow of a lampshade.
fn warmed(paint: Color, clearness: F64) -> Color {
  Color {
    red: min(255.0, paint.red + 70.0 * clearness),
    green: paint.green + 0.7 * (185.0 - paint.green) * clearness,
    blue: paint.blue * (1.0 - 0.5 * clearness * paint.red / 255.0),
  }
}

// Fades from 1 at a distance of 0 to nothing at `reach`.
fn nearness(distance: F64, reach: F64) -> F64 {
  if distance >= reach { return 0.0 }
  left = min(1.0, 1.0 - distance / reach)
  left * left
}
