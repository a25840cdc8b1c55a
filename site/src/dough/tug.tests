type Step = Int where -longest_tug <= it <= longest_tug
type Nearby = Int where -260 <= it <= 260

fn tug_to_middle(dx: Step, dy: Step) -> Tug {
  Tug { from: Spot { x: -dx, y: -dy }, to: Spot { x: 0, y: 0 } }
}

test "a tug thins the dough behind the hand and bunches the dough in front" {
  tug = tug_to_middle(24, 0)
  (behind, in_front) = (Point { x: -120_000, y: 0 }, Point { x: 120_000, y: 0 })
  expect tug.source(behind) == Point { x: -132_000, y: 0 }
  expect tug.squeeze(behind) == whole * 8 / 10
  expect tug.squeeze(in_front) == whole * 12 / 10
}

test "thickness changes by just as much as area does" (dx: Step, dy: Step, x: Nearby, y: Nearby) {
  tug = tug_to_middle(dx, dy)
  point = Spot { x, y }.point()
  left = tug.source(Point { ..point, x: point.x - 1000 })
  right = tug.source(Point { ..point, x: point.x + 1000 })
  above = tug.source(Point { ..point, y: point.y - 1000 })
  below = tug.source(Point { ..point, y: point.y + 1000 })
  area_before = (right.x - left.x) * (below.y - above.y) - (right.y - left.y) * (below.x - above.x)
  expect (F64(area_before) / 4_000_000.0).is_near(F64(tug.squeeze(point)) / F64(whole), 0.003)
}

test "carrying a point undoes finding its source" (dx: Step, dy: Step, x: Nearby, y: Nearby) {
  tug = tug_to_middle(dx, dy)
  point = Spot { x, y }.point()
  back = tug.source(tug.carry(point))
  expect (back.x - point.x).abs() <= 1 and (back.y - point.y).abs() <= 1
}
