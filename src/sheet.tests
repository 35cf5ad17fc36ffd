import ./fixtures { folded }

// The middle of the sheet's edge, which is a skin past the end of its core.
fn Half.tip(self) -> Point {
  corners = @pieces[@pieces.size - 1].core.corners
  along = corners[1] - corners[0]
  corners[1].mix(corners[2], 0.5) + along * (skin / along.length())
}

fn is_at(found: Point, x: F64, y: F64) -> Bool { (found - point(x, y)).length() < 1e-9 }

test "a bend that isn't made yet is part of the leg" {
  side = half(folded([10.0, 20.0, 30.0], [90.0, 90.0]), [false, false], 0, :b)
  expect side.leg(:as_made).length.is_near(50.0 + 1.5 * math.pi, 1e-9)
  expect is_at(side.tip(), side.leg(:as_made).length, 1.0)
  expect side.pieces.map(piece => piece.section) == [:straight(1), :bend(1), :straight(2)]
  expect side.pieces.map(piece => piece.outermost_bend) == [0, 1, 1]
  expect side.pieces.all(
    piece => piece.lie.is_leg() and piece.lie.is_over_die and piece.lie.is_under_punch
  )
}

test "a shallow bend stops the real leg, and a steep one stops it even with those flat" {
  part = folded([30.0, 2.0, 4.0, 8.0, 30.0], [90.0, 10.0, -3.0, 90.0])
  side = half(part, [false, true, true, true], 0, :b)
  expect side.leg(:as_made)
    == Leg { length: 2.0, outermost_bend: 1, is_stopped_by_shallow_bend: true }
  expect side.leg(:as_flat) is Leg { length, outermost_bend: 2, is_stopped_by_shallow_bend: false }
    and length.is_near(6.0 + math.pi / 6.0, 1e-9)
}

test "a flap with the working bend's direction rises toward the punch" {
  angle = each(90.0, -90.0)
  side = half(folded([10.0, 20.0, 30.0], [angle, angle]), [true, false], 1, :a)
  expect side.leg(:as_made).length == 20.0 and side.leg(:as_made).outermost_bend == 0
  expect is_at(side.tip(), 23.0, 14.0)
  expect side.pieces.map(piece => piece.lie.is_over_die) == [true, true, true]
  expect side.pieces.map(piece => piece.lie.is_under_punch) == [true, false, false]
}

test "a flap with the other direction hangs toward the die" {
  side = half(folded([10.0, 20.0, 30.0], [90.0, -90.0]), [false, true], 0, :b)
  expect is_at(side.tip(), 23.0, -32.0)
  expect side.pieces.map(piece => piece.lie.is_over_die) == [true, false, false]
  expect side.pieces.map(piece => piece.lie.is_under_punch) == [true, true, true]
}

test "a return flap turns back over the leg" {
  side = half(folded([9.0, 20.0, 30.0, 15.0], [90.0, 90.0, 90.0]), [false, true, true], 0, :b)
  expect is_at(side.tip(), 5.0, 37.0)
  expect side.pieces.map(piece => piece.lie.is_over_die) == [true, true, true, true, false]
}

test "chords stay close to their arc" (radius: u16, degrees: u8) {
  center = point(3.0, 4.0)
  points = arc_points(center, F64(radius) / 16.0, 1.0, F64(degrees).to_radians())
  for index in 1..points.size {
    middle = points[index - 1].mix(points[index], 0.5)
    expect F64(radius) / 16.0 - (middle - center).length() <= max_sag
  }
}
