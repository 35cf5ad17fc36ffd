// Sweeps a body through the stroke, against the machine or against another body.
part of stroke

fn Stroke.check_machine(self, body: Body) -> Finding {
  claim if result.found is some(found) { found.depends_on(@outermost_bend(body)) }

  // No contact with the frame is intended, so none of it is ever left out, and nor is its margin.
  claim every part in @job.machine.frame {
    if result.found is none
        and @approach(body, part.shape, part.on_ram, @job.machine.margin) returns swept {
      swept.found is none
    }
  }

  var worst = nothing()

  // The sheet is meant to touch the punch and the die at the bend, and may lie against them next
  // to it. Where it can't cut into them, those surfaces are left out.
  if body is :rigid(piece, _) and not piece.lie.is_over_die {
    worst = @check_body(body, :die, @job.machine.die, false)
  } else if body is :rigid(piece, side) and not piece.lie.is_leg() {
    // A short leg can end below the die's top, and its flap then reaches across the groove.
    far_half = if side > 0.0 { @job.machine.die_front } else { @job.machine.die_back }
    worst = @check_body(body, :die, far_half, false)
  }

  if body is :rigid(piece, _) and not piece.lie.is_under_punch {
    keep_worst(edit worst, () => @check_body(body, :punch, @job.machine.punch, true))
  } else {
    for edge in @overhang {
      keep_worst(edit worst, () => @check_body(body, :punch, edge, true))
    }
  }

  margin = @job.machine.margin
  for part in @job.machine.frame {
    keep_worst(edit worst, () => {
      obstacle: Obstacle = if margin > 0.0 { :margin(part.name) } else { :frame(part.name) }
      @check_body(body, obstacle, part.shape, part.on_ram, margin)
    })
  }

  worst
}

fn Stroke.check_body(
  self,
  body: Body,
  obstacle: Obstacle,
  shape: Polygon,
  on_ram: Bool,
  margin: F64 = 0.0,
) -> Finding {
  found = @approach(body, shape, on_ram, margin)
  @describe(found, :meets(@section(body), obstacle), @setup.bend, @outermost_bend(body))
}

// Sweeps the body against all that's within `margin` of the shape.
fn Stroke.approach(
  self,
  body: Body,
  shape: Polygon,
  on_ram: Bool,
  margin: F64 = 0.0,
) -> Counted<Approach> {
  swing = @swing(body)
  sweep.first_approach(motion.duration, time => {
    pose = @pose(time)
    origin = point(0.0, if on_ram { pose.punch_height } else { 0.0 })
    bounds = @bounds(body, pose)
    var gap = shape.distance(bounds.center - origin) - bounds.radius - margin
    var edges: Int = shape.corners.size
    if not is_ample(gap, bounds) {
      core = @core(body, pose, origin)
      gap = max(0.0, shape.gap(core) - margin)
      edges += gap_edges(shape, core)
    }

    odometer = swing * pose.tilt + if on_ram { pose.slid } else { pose.sunk }
    Reading { gap, odometer, work: @reading_work(time, edges) }
  })
}

// Whether two bodies can move into each other. Pieces of one half keep their places, which were
// checked when their bends were made. The legs only spread apart from the working bend, which can
// only meet a piece that reaches back over it.
fn can_meet(body: Body, nearer: Body) -> Bool {
  :rigid(piece, side) = body else return false
  match nearer {
    :working_bend => piece.core.corners.any(corner => corner.x < -rounding)
    :rigid(other, other_side) =>
      side != other_side and not (piece.lie.is_leg() and other.lie.is_leg())
  }
}

fn Stroke.check_pair(self, body: Body, other: Body) -> Finding {
  claim if result.found is some(found) {
    found.depends_on(@outermost_bend(body)) and found.depends_on(@outermost_bend(other))
  }

  if not can_meet(body, other) { return nothing() }
  swing = @swing(body) + @swing(other)
  origin = point(0.0, 0.0)
  found = sweep.first_approach(motion.duration, time => {
    pose = @pose(time)
    (ours, theirs) = (@bounds(body, pose), @bounds(other, pose))
    var gap = (ours.center - theirs.center).length() - ours.radius - theirs.radius, edges = 0
    if not (is_ample(gap, ours) and is_ample(gap, theirs)) {
      (our_core, their_core) = (@core(body, pose, origin), @core(other, pose, origin))
      gap = our_core.gap(their_core)
      edges = gap_edges(our_core, their_core)
    }

    // A gap between two cores has twice the error, so this is measured at half scale.
    Reading { gap: gap / 2.0, odometer: swing * pose.tilt / 2.0, work: @reading_work(time, edges) }
  })

  cause: Cause = :meets(@section(body), :sheet(@section(other)))
  @describe(found, cause, @outermost_bend(body), @outermost_bend(other))
}

// A gap that's measured from a bounding circle is too small, which is safe. It's used where it's
// large enough that it can't be taken for a close call, or slow the sweep down.
fn is_ample(rough_gap: F64, bounds: Circle) -> Bool { rough_gap > 1.0 + bounds.radius / 2.0 }

// The gap between two polygons is measured from each corner to each of the other's edges.
fn gap_edges(one: Polygon, other: Polygon) -> Int { 2 * one.corners.size * other.corners.size }
