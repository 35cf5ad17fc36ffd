// Decides whether one stroke clears the machine, and keeps the sheet clear of itself.
import math
import ./geometry { Circle, Edge, Point, Polygon, point }
import ./job { Job }
import ./motion { Motion, Phase, Pose }
import ./part { End }
import ./sheet { Half, Piece, Section }
import ./sweep { Approach, Reading, Severity, skin }

// A bend to make, and the end of the sheet that points into the machine. The face that's up isn't
// a choice, since the punch only folds upward.
pub data Setup { bend: Size, back: End }

pub type Obstacle = punch | die | frame(Text) | sheet(Section)

pub type Cause =
  | meets(Section, Obstacle)
  | slips(End)    // The leg toward this end is too short to stay on the die's shoulder.
  | rests_on_arc  // The bend's radius is too large for the groove.

pub data Obstruction {
  severity: Severity,
  cause: Cause,
  phase: Phase,
  degrees: F64,  // How far the bend had got.
  // Only these bends and the ones between them matter. The same thing happens whichever of the
  // others are made.
  first_bend: Size,
  last_bend: Size,
}

// Returns none if the stroke is clear. Otherwise it prefers a collision to a close call, and then
// what's nearest to the working bend, since that rules out the most orders.
pub fn obstruction(job: Job, made: [Bool], setup: Setup) -> Obstruction? {
  stroke = Stroke {
    job,
    setup,
    motion: Motion(job.part, job.part.bends[setup.bend], job.machine),
    back: sheet.half(job.part, made, setup.bend, setup.back),
    front: sheet.half(job.part, made, setup.bend, setup.back.other()),
  }

  var close_call: Obstruction? = none
  stroke.check(found => {
    if found.severity is :collision { fail found }
    if close_call is none { close_call = found }
  }) catch collision {
    return collision
  }

  close_call
}

data Stroke { job: read Job, setup: Setup, motion: Motion, back: Half, front: Half }

// A stretch of the sheet that's checked as one. The working bend changes its shape as it wraps,
// and every other piece is rigid. `side` is 1 behind the punch and -1 in front of it.
type Body = working_bend | rigid(piece: read Piece, side: F64)

fn Stroke.check<E>(self, report: fn(Obstruction) fails E) {
  @check_support(report)

  overhang = punch_overhang(@job.machine.punch, @motion)
  bodies = @bodies()
  for index, body in bodies {
    // The sheet is meant to touch the punch and the die at the bend, and may lie against them next
    // to it. Where it can't cut into them, those surfaces are left out.
    if body is :rigid(piece, _) and not piece.is_over_die {
      @check_body(body, :die, @job.machine.die, false, report)
    }

    if body is :rigid(piece, _) and not piece.is_under_punch {
      @check_body(body, :punch, @job.machine.punch, true, report)
    } else {
      for edge in overhang { @check_body(body, :punch, edge, true, report) }
    }

    for part in @job.machine.frame {
      @check_body(body, :frame(part.name), part.shape, part.on_ram, report)
    }

    for nearer in bodies[..index] {
      if can_meet(body, nearer) { @check_pair(body, nearer, report) }
    }
  }
}

// Lists the whole sheet, from the working bend outward.
fn Stroke.bodies(self) -> List<Body> {
  var bodies: List<Body> = [:working_bend]
  for index in 0..max(@back.pieces.size, @front.pieces.size) {
    if index < @back.pieces.size { bodies.push(:rigid(@back.pieces[index], 1.0)) }
    if index < @front.pieces.size { bodies.push(:rigid(@front.pieces[index], -1.0)) }
  }

  bodies
}

// Checks that the die can form this bend at all.
fn Stroke.check_support<E>(self, report: fn(Obstruction) fails E) {
  working = @setup.bend
  if @bottoming() is some(found) {
    report(@describe(found, :meets(:bend(working), :die), working, working))
  }

  if not @motion.rests_on_legs(@motion.pose(motion.bottom), skin) {
    stuck = Approach { severity: :collision, time: motion.bottom }
    report(@describe(stuck, :rests_on_arc, working, working))
  }

  if @slip(@back) is some(found) {
    report(@describe(found, :slips(@setup.back), working, @back.leg_end().outermost_bend))
  }

  if @slip(@front) is some(found) {
    report(@describe(found, :slips(@setup.back.other()), working, @front.leg_end().outermost_bend))
  }
}

// Finds when the working bend runs into the groove's walls or floor. Its underside is meant to
// touch the shoulders all along, so a sweep would crawl. But the bend only sinks, so once it's in
// the die it stays there, and bisection will do.
fn Stroke.bottoming(self) -> Approach? {
  if not @has_cut_die(motion.bottom) { return none }
  var before = 0.0, after = motion.bottom
  for _ in 0..16 {
    middle = (before + after) / 2.0
    if @has_cut_die(middle) { after = middle } else { before = middle }
  }

  Approach { severity: :collision, time: after }
}

// Whether any of the die is above the underside of the working bend's core.
fn Stroke.has_cut_die(self, time: F64) -> Bool {
  pose = @motion.pose(time)
  end = @motion.place(pose, point(0.0, skin))
  top = max(end.y, 0.0) + 1.0
  above = Polygon { corners: @working_face(pose, skin) + [point(end.x, top), point(-end.x, top)] }
  above.gap(@job.machine.die) == 0.0
}

// Follows how far a leg reaches past the die's shoulder.
fn Stroke.slip(self, half: Half) -> Approach? {
  leg_length = half.leg_end().leg_length
  shoulder = point(@job.machine.half_opening(), 0.0)
  farthest_center = max(@motion.outer_radius(), -@motion.pose(motion.bottom).center.y)
  swing = @motion.neutral_radius + shoulder.x + farthest_center
  sweep.first_approach(motion.duration, time => {
    pose = @motion.pose(time)
    spare = leg_length + pose.slack - (shoulder - pose.center).dot(pose.along)
    Reading { gap: max(0.0, spare + skin), odometer: swing * pose.tilt + pose.sunk }
  })
}

fn Stroke.check_body<E>(
  self,
  body: Body,
  obstacle: Obstacle,
  shape: Polygon,
  on_ram: Bool,
  report: fn(Obstruction) fails E,
) {
  found = @approach(body, shape, on_ram) else return
  report(@describe(found, :meets(@section(body), obstacle), @setup.bend, @outermost_bend(body)))
}

fn Stroke.approach(self, body: Body, shape: Polygon, on_ram: Bool) -> Approach? {
  swing = @swing(body)
  sweep.first_approach(motion.duration, time => {
    pose = @motion.pose(time)
    origin = point(0.0, if on_ram { pose.punch_height } else { 0.0 })
    bounds = @bounds(body, pose)
    rough_gap = shape.distance(bounds.center - origin) - bounds.radius
    gap = if is_ample(rough_gap, bounds) { rough_gap } else { shape.gap(@core(body, pose, origin)) }
    Reading { gap, odometer: swing * pose.tilt + if on_ram { pose.slid } else { pose.sunk } }
  })
}

// Whether two bodies can move into each other. Pieces of one half keep their places, which were
// checked when their bends were made. The legs only spread apart from the working bend, which can
// only meet a piece that reaches back over it.
fn can_meet(body: Body, nearer: Body) -> Bool {
  :rigid(piece, side) = body else return false
  match nearer {
    :working_bend => piece.core.corners.any(corner => corner.x < -sheet.rounding)
    :rigid(other, other_side) => side != other_side and not (piece.is_leg and other.is_leg)
  }
}

fn Stroke.check_pair<E>(self, body: Body, other: Body, report: fn(Obstruction) fails E) {
  swing = @swing(body) + @swing(other)
  origin = point(0.0, 0.0)
  approach = sweep.first_approach(motion.duration, time => {
    pose = @motion.pose(time)
    (ours, theirs) = (@bounds(body, pose), @bounds(other, pose))
    rough_gap = (ours.center - theirs.center).length() - ours.radius - theirs.radius
    gap = if is_ample(rough_gap, ours) and is_ample(rough_gap, theirs) {
      rough_gap
    } else {
      @core(body, pose, origin).gap(@core(other, pose, origin))
    }

    // A gap between two cores has twice the error, so this is measured at half scale.
    Reading { gap: gap / 2.0, odometer: swing * pose.tilt / 2.0 }
  })

  found = approach else return
  cause: Cause = :meets(@section(body), :sheet(@section(other)))
  report(@describe(found, cause, @outermost_bend(body), @outermost_bend(other)))
}

// A gap that's measured from a bounding circle is too small, which is safe. It's used where it's
// large enough that it can't be taken for a close call, or slow the sweep down.
fn is_ample(rough_gap: F64, bounds: Circle) -> Bool { rough_gap > 1.0 + bounds.radius / 2.0 }

fn Stroke.describe(self, found: Approach, cause: Cause, bend: Size, other: Size) -> Obstruction {
  pose = @motion.pose(found.time)
  Obstruction {
    severity: found.severity,
    cause,
    phase: pose.phase,
    degrees: (2.0 * pose.tilt).to_degrees(),
    first_bend: min(bend, other),
    last_bend: max(bend, other),
  }
}

fn Stroke.section(self, body: Body) -> Section {
  match body {
    :working_bend => :bend(@setup.bend)
    :rigid(piece, _) => piece.section
  }
}

fn Stroke.outermost_bend(self, body: Body) -> Size {
  match body {
    :working_bend => @setup.bend
    :rigid(piece, _) => piece.outermost_bend
  }
}

fn Stroke.swing(self, body: Body) -> F64 {
  match body {
    :working_bend => @motion.swing(@motion.outer_radius())
    :rigid(piece, _) => @motion.swing(piece.bounds.center.length() + piece.bounds.radius)
  }
}

fn Stroke.bounds(self, body: Body, pose: Pose) -> Circle {
  match body {
    :working_bend => Circle { center: pose.center, radius: @motion.outer_radius() + pose.slack }
    :rigid(piece, side) => Circle {
      center: @place(pose, piece.bounds.center, side),
      radius: piece.bounds.radius,
    }
  }
}

// The body's core, as seen from `origin`.
fn Stroke.core(self, body: Body, pose: Pose, origin: Point) -> Polygon {
  var corners = match body {
    :working_bend =>
      @working_face(pose, skin) + @working_face(pose, @motion.thickness - skin).reversed()
    :rigid(piece, side) => piece.core.corners.map(corner => @place(pose, corner, side))
  }

  for edit corner in corners { corner -= origin }
  Polygon { corners }
}

// The layer of the working bend's allowance that's `height` above its underside, front to back.
fn Stroke.working_face(self, pose: Pose, height: F64) -> List<Point> {
  radius = @motion.outer_radius() - height
  arc = sheet.arc_points(pose.center, radius, -math.pi / 2.0 - pose.tilt, 2.0 * pose.tilt)
  [@place(pose, point(0.0, height), -1.0)] + arc + [@place(pose, point(0.0, height), 1.0)]
}

fn Stroke.place(self, pose: Pose, local: Point, side: F64) -> Point {
  behind = @motion.place(pose, local)
  point(behind.x * side, behind.y)
}

// The stretches of the punch's edges that are outside the finished bend's V, with its legs taken
// as endless. The V only narrows during the stroke, and a raised punch is only farther inside it,
// so the legs can't cut into the rest of the punch.
fn punch_overhang(punch: Polygon, bending: Motion) -> List<Polygon> {
  var overhang = List<Polygon>()
  for index in 0..punch.corners.size {
    Edge { from, to } = punch.edge(index)

    // The V is convex, so an edge that starts and ends in it never leaves it.
    match (fits_in_bend(from, bending), fits_in_bend(to, bending)) {
      (true, true) => {}
      (true, false) => overhang.push(Polygon { corners: [exit_point(from, to, bending), to] })
      (false, true) => overhang.push(Polygon { corners: [exit_point(to, from, bending), from] })
      (false, false) => overhang.push(Polygon { corners: [from, to] })
    }
  }

  overhang
}

// Whether a point of the lowered punch is within the finished bend's V, or no deeper than its skin.
fn fits_in_bend(corner: Point, bending: Motion) -> Bool {
  along = point(bending.final_tilt.cos(), bending.final_tilt.sin())
  offset = point(corner.x.abs(), corner.y - bending.radius)
  depth = if offset.dot(along) >= 0.0 { offset.cross(along) } else { offset.length() }
  depth <= bending.radius + skin
}

// Finds, by bisection, where an edge leaves the V.
fn exit_point(inside: Point, outside: Point, bending: Motion) -> Point {
  var near = inside, far = outside
  while (far - near).length() > sheet.rounding {
    middle = near.mix(far, 0.5)
    if fits_in_bend(middle, bending) { near = middle } else { far = middle }
  }

  near
}
