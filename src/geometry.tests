fn box(left: F64, bottom: F64, right: F64, top: F64) -> Polygon {
  Polygon {
    corners: [point(left, bottom), point(right, bottom), point(right, top), point(left, top)],
  }
}

type Place = Int where -6 <= it <= 6
type Side = Int where 0 <= it <= 8
data GridBox { x: Place, y: Place, width: Side, height: Side }

fn GridBox.turned(self, radians: F64) -> Polygon {
  upright = box(F64(@x), F64(@y), F64(@x + @width), F64(@y + @height))
  Polygon {
    corners: upright.corners.map(corner => corner.rotate(point(radians.cos(), radians.sin()))),
  }
}

// On a small grid, boxes often share an edge, a corner or a line, or lie inside one another.
test "the gap between boxes is the same however they're turned" (a: GridBox, b: GridBox, turn: u8) {
  across = max(0, max(a.x - b.x - b.width, b.x - a.x - a.width))
  up = max(0, max(a.y - b.y - b.height, b.y - a.y - a.height))
  expected = F64(across).hypot(F64(up))
  expect a.turned(F64(turn)).gap(b.turned(F64(turn))).is_near(expected, 1e-9)
}

test "bars that cross overlap, though no corner is inside the other" {
  expect box(-5.0, -1.0, 5.0, 1.0).gap(box(-1.0, -5.0, 1.0, 5.0)) == 0.0
}

test "a notch is outside its polygon" {
  notched = Polygon {
    corners: [point(-4.0, 4.0), point(0.0, 1.0), point(4.0, 4.0), point(0.0, -4.0)],
  }

  expect notched.distance(point(0.0, 3.5)).is_near(2.0, 1e-12)
  expect notched.distance(point(0.0, 0.0)) == 0.0
}

test "a segment has no inside" {
  segment = Polygon { corners: [point(0.0, -3.0), point(0.0, 3.0)] }
  expect segment.distance(point(-2.0, 1.0)) == 2.0
  expect segment.gap(box(-9.0, -9.0, 9.0, 9.0)) == 0.0
}

test "a half is cut off at x = 0" {
  expect box(-1.0, 0.0, 3.0, 2.0).half(1.0) == box(0.0, 0.0, 3.0, 2.0)
  expect box(-1.0, 0.0, 3.0, 2.0).half(-1.0) == box(-1.0, 0.0, 0.0, 2.0)
}

test "a bow tie crosses itself, and a box doesn't" {
  bow_tie = Polygon {
    corners: [point(0.0, 0.0), point(2.0, 2.0), point(2.0, 0.0), point(0.0, 2.0)],
  }

  expect bow_tie.crosses_itself()
  expect not box(0.0, 0.0, 2.0, 3.0).crosses_itself()
  expect box(0.0, 0.0, 2.0, 3.0).signed_area() == 6.0
}

test "the bounds hold every corner" (shape: GridBox, turn: u8) {
  polygon = shape.turned(F64(turn))
  bounds = polygon.bounds()
  expect polygon.corners.all(corner => (corner - bounds.center).length() <= bounds.radius + 1e-9)
}
