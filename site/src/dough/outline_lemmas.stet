// The arithmetic behind the outline's claims.
part of outline

// Dough that was inside a fence before a tug is still inside it, once the fence has given way.
pub proof fn no_tug_gets_past(fence: Fence, pull: Tug, point: Point) {
  claim if pull.source(point) returns source
      and fence.holds(source)
      and give(fence, pull) returns given {
    fence.across * point.x + fence.down * point.y <= fence.limit + given
  }

  hand = pull.to.point()
  if pull.can_measure(point) and not fence.holds(point) {
    gap = max(0, fence.limit - fence.across * hand.x - fence.down * hand.y) / steps
    is_far_on_one_axis(fence.across, fence.down, point.x - hand.x, point.y - hand.y)
    tug.moves_far_dough_less(pull, point, gap, fence.across, fence.down)
  }
}

proof fn is_far_on_one_axis(across: Int, down: Int, x: Int, y: Int) {
  require across.abs() + down.abs() == steps
  claim across * x + down * y <= steps * max(x.abs(), y.abs())
}

// Folded dough is within four microns of where an exact mirror would put it.
proof fn lands_like_its_image(line: Crease, fence: Fence, point: Point, source: Point) {
  require line.reflects(point, source)

  spec dx = line.to.x - line.from.x
  spec dy = line.to.y - line.from.y
  spec span = dx * dx + dy * dy
  spec lean = fence.across * dx + fence.down * dy
  claim span * (fence.across * point.x + fence.down * point.y - 4 * steps)
    <= (span * fence.across - 2 * lean * dx) * source.x
      + (span * fence.down - 2 * lean * dy) * source.y
      - lean * line.crosswise(Point { x: 0, y: 0 })

  mirrors_closely(
    fence.across,
    fence.down,
    dx,
    dy,
    line.crosswise(Point { x: 0, y: 0 }),
    point,
    source,
  )
}

// The same in plain numbers. The point is split into its parts across the crease and along it.
proof fn mirrors_closely(
  across: Int,
  down: Int,
  dx: Int,
  dy: Int,
  offset: Int,
  point: Point,
  source: Point,
) {
  spec span = dx * dx + dy * dy
  spec lean = across * dx + down * dy
  spec crosswise = (point.x + source.x) * dx + (point.y + source.y) * dy + offset
  spec lengthwise = (point.y - source.y) * dx - (point.x - source.x) * dy

  require across.abs() + down.abs() == steps
  require crosswise.abs() <= dx.abs() + dy.abs() and lengthwise.abs() <= dx.abs() + dy.abs()

  claim span * (across * point.x + down * point.y - 4 * steps)
    <= (span * across - 2 * lean * dx) * source.x
      + (span * down - 2 * lean * dy) * source.y
      - lean * offset

  is_a_small_error(across, down, dx, dy, crosswise)
  is_a_small_error(down, -across, dx, dy, lengthwise)
}

proof fn is_a_small_error(across: Int, down: Int, dx: Int, dy: Int, error: Int) {
  require across.abs() + down.abs() == steps and error.abs() <= dx.abs() + dy.abs()
  claim (across * dx + down * dy) * error <= 2 * steps * (dx * dx + dy * dy)

  longer = max(dx.abs(), dy.abs())
  product_is_within(across * dx + down * dy, steps * longer, error, 2 * longer)
}

proof fn product_is_within(a: Int, most_a: Int, b: Int, most_b: Int) {
  require a.abs() <= most_a and b.abs() <= most_b
  claim a * b <= most_a * most_b
}
