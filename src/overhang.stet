// The parts of a punch that a bend's legs can run into. They're meant to touch the rest.
import ./geometry { Edge, Point, Polygon, point, rounding }
import ./motion { Motion }
import ./sweep { skin }

// The stretches of the punch's edges that are outside the finished bend's V, with its legs taken
// as endless. The V only narrows during the stroke, and a raised punch is only farther inside it,
// so the legs can't cut into the rest of the punch.
pub fn punch_overhang(punch: Polygon, bending: Motion) -> List<Polygon> {
  var overhang = List<Polygon>()
  for index in 0..punch.corners.size {
    Edge { from, to } = punch.edge(index)

    // The V is convex, so an edge that starts and ends in it never leaves it.
    match (fits_in_bend(from, bending), fits_in_bend(to, bending)) {
      (true, true) => {}
      (true, false) => overhang.push(Polygon { corners: [exit_point(from, to, bending), to] })
      (false, true) => overhang.push(Polygon { corners: [exit_point(to, from, bending), from] })
      (false, false) => overhang.push(Polygon { corners: [from, to] })
    }
  }

  overhang
}

// Whether a point of the lowered punch is within the finished bend's V, or no deeper than its skin.
fn fits_in_bend(corner: Point, bending: Motion) -> Bool {
  along = point(bending.final_tilt.cos(), bending.final_tilt.sin())
  offset = point(corner.x.abs(), corner.y - bending.radius)
  depth = if offset.dot(along) >= 0.0 { offset.cross(along) } else { offset.length() }
  depth <= bending.radius + skin
}

// Finds, by bisection, where an edge leaves the V.
fn exit_point(inside: Point, outside: Point, bending: Motion) -> Point {
  var near = inside, far = outside
  while (far - near).length() > rounding {
    middle = near.mix(far, 0.5)
    if fits_in_bend(middle, bending) { near = middle } else { far = middle }
  }

  near
}
