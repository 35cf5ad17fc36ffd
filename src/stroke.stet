// Decides whether one stroke clears the machine, and keeps the sheet clear of itself.
part proofs/stroke

import math
import ./geometry { Circle, Edge, Point, Polygon, point }
import ./job { Job }
import ./motion { Motion, Phase, Pose, Rise, Support }
import ./part { End, Part }
import ./sheet { Half, Piece, Section, Side }
import ./sweep { Approach, Reading, Severity, skin }
import ./work { Counted }

// A bend to make, and the end of the sheet that points into the machine. The face that's up isn't
// a choice, since the punch only folds upward.
pub data Setup { bend: Size, back: End }

// If the machine has a margin, each frame part is replaced by `margin`: all that's within that
// distance of it. To collide with that is only to come too near.
pub type Obstacle = punch | die | frame(Text) | margin(Text) | sheet(Section)

pub type Cause =
  | meets(Section, Obstacle)
  | slips(End)         // The leg toward this end is too short to stay on the die's shoulder.
  | shallow_bend(End)  // It's only that short because of a shallow bend. This is a close call.
  | rests_on_arc       // The bend's radius is too large for the groove.

pub data Obstruction {
  severity: Severity,
  cause: Cause,
  phase: Phase,
  degrees: F64,  // How far the bend had got.
  // Only these bends and the ones between them matter. The same thing happens whichever of the
  // others are made, though they may make a close call into a collision.
  first_bend: Size,
  last_bend: Size,
}

pub fn Obstruction.depends_on(self, bend: Size) -> Bool { @first_bend <= bend <= @last_bend }

// Returns none if the stroke is clear. Otherwise it prefers a collision to a close call, and then
// what's nearest to the working bend, since that rules out the most orders.
pub fn obstruction(job: Job, made: [Bool], setup: Setup, rise: Rise) -> Obstruction? {
  // Nothing that `examine` finds is dropped, so its claims carry over.
  claim identical(result, examine(job, made, setup, rise).found)

  examine(job, made, setup, rise).found
}

pub type Finding = Counted<Obstruction>

// A constant would be copied at each use, which is slower.
fn nothing() -> Finding { Counted { found: none, work: 0 } }

// Finds the stroke's obstruction, and counts the work that takes.
pub fn examine(job: Job, made: [Bool], setup: Setup, rise: Rise) -> Finding {
  // No check is skipped, and a close call never hides a collision.
  claim every check: Check {
    if Stroke(job, setup, rise).run(Sheet(job.part, made, setup), check) returns found {
      gravity(found) <= gravity(result)
    }
  }

  claim Sheet(job.part, made, setup) returns _

  stroke = Stroke(job, setup, rise)
  shape = Sheet(job.part, made, setup)
  var worst = stroke.run(shape, :seating)
  worst.work += stroke.setup_work() + shape.drawing_work()
  stroke.also_run(shape, :leg(setup.back), edit worst)
  stroke.also_run(shape, :leg(setup.back.other()), edit worst)
  for rank in 0..shape.rank_count() {
    invariant every check: Check {
      if check.outermost_rank() < rank and stroke.run(shape, check) returns found {
        gravity(found) <= gravity(worst)
      }
    }

    if worst.found?.severity == :collision { return worst }
    spec before = worst
    stroke.also_run(shape, :machine(rank), edit worst)
    spec after = worst
    for nearer in 0..rank {
      invariant gravity(worst) >= gravity(after)
      invariant every done in 0..nearer {
        if stroke.run(shape, :pair(rank, done)) returns found { gravity(found) <= gravity(worst) }
      }

      stroke.also_run(shape, :pair(rank, nearer), edit worst)
    }
  }

  worst
}

// Whether the stroke runs into just this obstruction. Only the check that finds it is run, so this
// is quick, and it doesn't matter what else is in the way.
pub fn runs_into(job: Job, made: [Bool], setup: Setup, rise: Rise, found: Obstruction) -> Bool {
  found.depends_on(setup.bend)
    and Stroke(job, setup, rise)
        .run(Sheet(job.part, made, setup), check_for(found.cause, setup)).found
      == found
}

// A sheet in its stroke, ready to be swept against shapes that stand still.
pub type Swing { stroke: Stroke, shape: Sheet }

// The sheet moves in the same way however far the ram rises.
pub fn Swing.new(job: Job, made: [Bool], setup: Setup) -> Swing {
  Swing { stroke: Stroke(job, setup, :full), shape: Sheet(job.part, made, setup) }
}

pub fn Swing.setup_work(self) -> Int { @stroke.setup_work() + @shape.drawing_work() }

// Finds a moment at which some of the sheet hits or grazes the shape, if there is one.
pub fn Swing.approach(self, fixed: Polygon) -> Counted<Approach> {
  // No section is left out.
  claim every rank in 0..@shape.rank_count() {
    if result.found is none and @shape.body(rank) is some(body) {
      @stroke.approach(body, fixed, false).found is none
    }
  }

  var spent = 0
  for rank in 0..@shape.rank_count() {
    body = @shape.body(rank) else continue
    swept = @stroke.approach(body, fixed, false)
    spent += work.per_check + swept.work
    if swept.found is not none { return Counted { found: swept.found, work: spent } }
  }

  Counted { found: none, work: spent }
}

fn check_for(cause: Cause, setup: Setup) -> Check {
  match cause {
    :rests_on_arc => :seating
    :meets(section, :die) if section == :bend(setup.bend) => :seating
    :slips(end) | :shallow_bend(end) => :leg(end)
    :meets(section, :sheet(other)) => :pair(rank_of(section, setup), rank_of(other, setup))
    :meets(section, _) => :machine(rank_of(section, setup))
  }
}

fn rank_of(section: Section, setup: Setup) -> Size {
  steps_toward_b = match section {
    :straight(index) => 2 * (index - setup.bend) - 1
    :bend(index) => 2 * (index - setup.bend)
  }

  is_behind = if setup.back is :b { steps_toward_b > 0 } else { steps_toward_b < 0 }
  2 * steps_toward_b.abs() - if is_behind { 1 } else { 0 }
}

spec fn gravity(finding: Finding) -> Int {
  if finding.found is some(obstruction) {
    if obstruction.severity is :collision { 2 } else { 1 }
  } else {
    0
  }
}

// One of the things that could go wrong in a stroke. The numbers are the ranks of bodies.
type Check = seating | leg(End) | machine(Size) | pair(Size, nearer: Size)

spec fn Check.outermost_rank(self) -> Int {
  match self {
    :seating | :leg(_) => -1
    :machine(rank) | :pair(rank, _) => rank
  }
}

// A stretch of the sheet that's checked as one. The working bend changes its shape as it wraps,
// and every other piece is rigid. `side` is 1 behind the punch and -1 in front of it.
type Body = working_bend | rigid(piece: read Piece, side: F64)

data Sheet { back: Half, front: Half }

fn Sheet.new(part: Part, made: [Bool], setup: Setup) -> Sheet {
  claim result.is_drawn(part, made, setup)

  Sheet {
    back: sheet.half(part, made, setup.bend, setup.back),
    front: sheet.half(part, made, setup.bend, setup.back.other()),
  }
}

// The working bend has rank 0. From there outward, the back half's pieces have the odd ranks, and
// the front half's have the even ones.
fn Sheet.body(self, rank: Size) -> Body? {
  if rank == 0 { return :working_bend }
  index = (rank - 1) / 2
  if rank % 2 == 1 {
    :rigid(try @back.pieces.get(index), 1.0)
  } else {
    :rigid(try @front.pieces.get(index), -1.0)
  }
}

fn Sheet.rank_count(self) -> Int { 2 * max(@back.pieces.size, @front.pieces.size) + 1 }

fn Sheet.drawing_work(self) -> Int {
  corners = @back.pieces.sum(piece => piece.core.corners.size)
    + @front.pieces.sum(piece => piece.core.corners.size)
  corners * work.per_angle
}

// All of a stroke that's the same whichever of the other bends are made.
data Stroke {
  job: read Job,
  setup: Setup,
  motion: Motion,
  supports: List<Support>,
  overhang: List<Polygon>,
  first_pose: Pose,
  last_pose: Pose,
}

fn Stroke.new(job: Job, setup: Setup, rise: Rise) -> Stroke {
  bending = Motion(job.part, job.part.bends[setup.bend], job.machine, rise)
  Stroke {
    job,
    setup,
    motion: bending,
    supports: bending.supports(),
    overhang: punch_overhang(job.machine.punch, bending),
    first_pose: bending.pose(0.0),
    last_pose: bending.pose(motion.duration),
  }
}

// Finding the overhang takes in each corner of the punch, and finding a support each of the groove.
fn Stroke.setup_work(self) -> Int {
  (@job.machine.punch.corners.size + @supports.size * @motion.groove.size) * work.per_angle
}

// Most sweeps are settled by the two ends of the stroke, so those are only worked out once.
fn Stroke.pose(self, time: F64) -> Pose {
  if time == 0.0 { return @first_pose }
  if time == motion.duration { @last_pose } else { @motion.pose(time) }
}

// The work of a reading that measures from a point to an edge this many times.
fn Stroke.reading_work(self, time: F64, edges: Int) -> Int {
  is_cached = time == 0.0 or time == motion.duration
  posing = if is_cached { 0 } else { work.per_angle + @motion.groove.size * work.per_edge }
  work.per_reading + posing + edges * work.per_edge
}

inline fn Stroke.run(self, shape: Sheet, check: Check) -> Finding {
  match check {
    :seating => @check_seating()
    :leg(end) => @check_leg(if end == @setup.back { shape.back } else { shape.front }, end)
    :machine(rank) => @check_machine(shape.body(rank) else return nothing())
    :pair(rank, nearer) => if nearer < rank {
      @check_pair(shape.body(rank) else return nothing(), shape.body(nearer) else return nothing())
    } else {
      nothing()
    }
  }
}

inline fn Stroke.also_run(self, shape: Sheet, check: Check, edit worst: Finding) {
  claim gravity(worst) >= gravity(old worst)
  claim if @run(shape, check) returns found { gravity(found) <= gravity(worst) }

  keep_worst(edit worst, () => @run(shape, check))
}

// Keeps the first collision, or else the first shallow bend in the groove, or else the first close
// call, and adds up the work.
fn keep_worst(edit worst: Finding, find: fn() -> Finding) {
  if worst.found?.severity == :collision { return }
  next = find()
  worst.work += work.per_check + next.work
  found = next.found else return
  is_worse = found.severity is :collision
    or (found.cause is :shallow_bend(_) and worst.found?.cause is not some(:shallow_bend(_)))
  if worst.found is none or is_worse { worst.found = found }
}

// Checks that the die can form this bend at all.
fn Stroke.check_seating(self) -> Finding {
  working = @setup.bend
  var seating = @bottoming()
  if seating.found is not none {
    return @describe(seating, :meets(:bend(working), :die), working, working)
  }

  if not @motion.rests_on_legs(@motion.pose(motion.bottom), skin) {
    seating.found = Approach { severity: :collision, time: motion.bottom }
  }

  @describe(seating, :rests_on_arc, working, working)
}

// Finds when the working bend runs into the groove's walls or floor. Its underside is meant to
// touch the shoulders all along, so a sweep would crawl. But the bend only sinks, so once it's in
// the die it stays there, and bisection will do.
fn Stroke.bottoming(self) -> Counted<Approach> {
  var spent = 0
  if not @has_cut_die(motion.bottom, edit spent) { return Counted { found: none, work: spent } }
  var before = 0.0, after = motion.bottom
  for _ in 0..16 {
    middle = (before + after) / 2.0
    if @has_cut_die(middle, edit spent) { after = middle } else { before = middle }
  }

  Counted { found: Approach { severity: :collision, time: after }, work: spent }
}

// Whether any of the die is above the underside of the working bend's core.
fn Stroke.has_cut_die(self, time: F64, edit spent: Int) -> Bool {
  pose = @motion.pose(time)
  end = @motion.place(pose, point(0.0, skin))
  top = max(end.y, 0.0) + 1.0
  above = Polygon { corners: @working_face(pose, skin) + [point(end.x, top), point(-end.x, top)] }
  spent += @reading_work(time, gap_edges(above, @job.machine.die))
  above.gap(@job.machine.die) == 0.0
}

// A stroke with a short leg is never clear. But the sheet beyond a shallow bend may still lie on
// the shoulder, in a way that isn't modeled, so that only counts as a close call.
fn Stroke.check_leg(self, half: Half, end: End) -> Finding {
  // A short leg never passes, and only rules the stroke out if it's too short when flattened.
  claim (result.found is none)
    == (@check_reach(half.leg_end().leg_length, end, half.leg_end().outermost_bend).found is none)
  claim if result.found is some(found)
      and found.severity is :collision
      and half.flattened_leg_end() is some(flat) {
    @check_reach(flat.flattened_length, end, flat.outermost_bend).found?.severity == :collision
      and found.depends_on(flat.outermost_bend)
  }

  claim if result.found is some(found) { found.depends_on(half.leg_end().outermost_bend) }

  leg_end = half.leg_end()
  leg = @check_reach(leg_end.leg_length, end, leg_end.outermost_bend)
  slip = leg.found else return leg
  if slip.severity is :too_close { return leg }

  flattened_end = half.flattened_leg_end() else return leg
  flattened = @check_reach(flattened_end.flattened_length, end, flattened_end.outermost_bend)
  found = if flattened.found is some(also) and also.severity is :collision {
    // It takes both answers to rule the stroke out, so this depends on all that they do.
    first_bend = min(slip.first_bend, also.first_bend)
    Obstruction { ..slip, first_bend, last_bend: max(slip.last_bend, also.last_bend) }
  } else {
    Obstruction { ..slip, severity: :too_close, cause: :shallow_bend(end) }
  }

  Counted { found, work: leg.work + flattened.work }
}

// Checks that a leg reaches each corner of the die's shoulder for as long as it lies on it.
fn Stroke.check_reach(self, length: F64, end: End, outermost_bend: Size) -> Finding {
  claim if result.found is some(found) { found.depends_on(outermost_bend) }

  var worst = nothing()
  for support in @supports {
    keep_worst(
      edit worst,
      () => @describe(@slip(length, support), :slips(end), @setup.bend, outermost_bend),
    )
  }

  worst
}

// Follows how far a leg reaches past one corner. Before that carries it, a corner farther out does.
fn Stroke.slip(self, leg_length: F64, support: Support) -> Counted<Approach> {
  Support { corner, until } = support
  farthest_center = max(@motion.outer_radius(), -@last_pose.center.y)
  swing = @motion.neutral_radius + corner.length() + farthest_center
  sweep.first_approach(until, time => {
    pose = @pose(time)
    spare = leg_length + pose.slack - (corner - pose.center).dot(pose.along)
    Reading {
      gap: max(0.0, spare + skin),
      odometer: swing * pose.tilt + pose.sunk,
      work: @reading_work(time, 0),
    }
  })
}

fn Stroke.check_machine(self, body: Body) -> Finding {
  claim if result.found is some(found) { found.depends_on(@outermost_bend(body)) }

  // No contact with the frame is intended, so none of it is ever left out, and nor is its margin.
  claim every part in @job.machine.frame {
    if result.found is none
        and @approach(body, part.shape, part.on_ram, @job.machine.margin) returns swept {
      swept.found is none
    }
  }

  var worst = nothing()

  // The sheet is meant to touch the punch and the die at the bend, and may lie against them next
  // to it. Where it can't cut into them, those surfaces are left out.
  if body is :rigid(piece, _) and not piece.is_over_die {
    worst = @check_body(body, :die, @job.machine.die, false)
  } else if body is :rigid(piece, side) and not piece.is_leg {
    // A short leg can end below the die's top, and its flap then reaches across the groove.
    far_half = if side > 0.0 { @job.machine.die_front } else { @job.machine.die_back }
    worst = @check_body(body, :die, far_half, false)
  }

  if body is :rigid(piece, _) and not piece.is_under_punch {
    keep_worst(edit worst, () => @check_body(body, :punch, @job.machine.punch, true))
  } else {
    for edge in @overhang {
      keep_worst(edit worst, () => @check_body(body, :punch, edge, true))
    }
  }

  margin = @job.machine.margin
  for part in @job.machine.frame {
    keep_worst(edit worst, () => {
      obstacle: Obstacle = if margin > 0.0 { :margin(part.name) } else { :frame(part.name) }
      @check_body(body, obstacle, part.shape, part.on_ram, margin)
    })
  }

  worst
}

fn Stroke.check_body(
  self,
  body: Body,
  obstacle: Obstacle,
  shape: Polygon,
  on_ram: Bool,
  margin: F64 = 0.0,
) -> Finding {
  found = @approach(body, shape, on_ram, margin)
  @describe(found, :meets(@section(body), obstacle), @setup.bend, @outermost_bend(body))
}

// Sweeps the body against all that's within `margin` of the shape.
fn Stroke.approach(
  self,
  body: Body,
  shape: Polygon,
  on_ram: Bool,
  margin: F64 = 0.0,
) -> Counted<Approach> {
  swing = @swing(body)
  sweep.first_approach(motion.duration, time => {
    pose = @pose(time)
    origin = point(0.0, if on_ram { pose.punch_height } else { 0.0 })
    bounds = @bounds(body, pose)
    var gap = shape.distance(bounds.center - origin) - bounds.radius - margin
    var edges: Int = shape.corners.size
    if not is_ample(gap, bounds) {
      core = @core(body, pose, origin)
      gap = max(0.0, shape.gap(core) - margin)
      edges += gap_edges(shape, core)
    }

    odometer = swing * pose.tilt + if on_ram { pose.slid } else { pose.sunk }
    Reading { gap, odometer, work: @reading_work(time, edges) }
  })
}

// Whether two bodies can move into each other. Pieces of one half keep their places, which were
// checked when their bends were made. The legs only spread apart from the working bend, which can
// only meet a piece that reaches back over it.
fn can_meet(body: Body, nearer: Body) -> Bool {
  :rigid(piece, side) = body else return false
  match nearer {
    :working_bend => piece.core.corners.any(corner => corner.x < -sheet.rounding)
    :rigid(other, other_side) => side != other_side and not (piece.is_leg and other.is_leg)
  }
}

fn Stroke.check_pair(self, body: Body, other: Body) -> Finding {
  claim if result.found is some(found) {
    found.depends_on(@outermost_bend(body)) and found.depends_on(@outermost_bend(other))
  }

  if not can_meet(body, other) { return nothing() }
  swing = @swing(body) + @swing(other)
  origin = point(0.0, 0.0)
  found = sweep.first_approach(motion.duration, time => {
    pose = @pose(time)
    (ours, theirs) = (@bounds(body, pose), @bounds(other, pose))
    var gap = (ours.center - theirs.center).length() - ours.radius - theirs.radius, edges = 0
    if not (is_ample(gap, ours) and is_ample(gap, theirs)) {
      (our_core, their_core) = (@core(body, pose, origin), @core(other, pose, origin))
      gap = our_core.gap(their_core)
      edges = gap_edges(our_core, their_core)
    }

    // A gap between two cores has twice the error, so this is measured at half scale.
    Reading { gap: gap / 2.0, odometer: swing * pose.tilt / 2.0, work: @reading_work(time, edges) }
  })

  cause: Cause = :meets(@section(body), :sheet(@section(other)))
  @describe(found, cause, @outermost_bend(body), @outermost_bend(other))
}

// A gap that's measured from a bounding circle is too small, which is safe. It's used where it's
// large enough that it can't be taken for a close call, or slow the sweep down.
fn is_ample(rough_gap: F64, bounds: Circle) -> Bool { rough_gap > 1.0 + bounds.radius / 2.0 }

// The gap between two polygons is measured from each corner to each of the other's edges.
fn gap_edges(one: Polygon, other: Polygon) -> Int { 2 * one.corners.size * other.corners.size }

fn Stroke.describe(
  self,
  swept: Counted<Approach>,
  cause: Cause,
  bend: Size,
  other: Size,
) -> Finding {
  approach = swept.found else return Counted { found: none, work: swept.work }
  pose = @motion.pose(approach.time)
  found = Obstruction {
    severity: approach.severity,
    cause,
    phase: pose.phase,
    degrees: (2.0 * pose.tilt).to_degrees(),
    first_bend: min(bend, other),
    last_bend: max(bend, other),
  }

  Counted { found, work: swept.work }
}

fn Stroke.section(self, body: Body) -> Section {
  match body {
    :working_bend => :bend(@setup.bend)
    :rigid(piece, _) => piece.section
  }
}

fn Stroke.outermost_bend(self, body: Body) -> Size {
  match body {
    :working_bend => @setup.bend
    :rigid(piece, _) => piece.outermost_bend
  }
}

fn Stroke.swing(self, body: Body) -> F64 {
  match body {
    :working_bend => @motion.swing(@motion.outer_radius())
    :rigid(piece, _) => @motion.swing(piece.bounds.center.length() + piece.bounds.radius)
  }
}

fn Stroke.bounds(self, body: Body, pose: Pose) -> Circle {
  match body {
    :working_bend => Circle { center: pose.center, radius: @motion.outer_radius() + pose.slack }
    :rigid(piece, side) => Circle {
      center: @place(pose, piece.bounds.center, side),
      radius: piece.bounds.radius,
    }
  }
}

// The body's core, as seen from `origin`.
fn Stroke.core(self, body: Body, pose: Pose, origin: Point) -> Polygon {
  var corners = match body {
    :working_bend =>
      @working_face(pose, skin) + @working_face(pose, @motion.thickness - skin).reversed()
    :rigid(piece, side) => piece.core.corners.map(corner => @place(pose, corner, side))
  }

  for edit corner in corners { corner -= origin }
  Polygon { corners }
}

// The layer of the working bend's allowance that's `height` above its underside, front to back.
fn Stroke.working_face(self, pose: Pose, height: F64) -> List<Point> {
  radius = @motion.outer_radius() - height
  arc = sheet.arc_points(pose.center, radius, -math.pi / 2.0 - pose.tilt, 2.0 * pose.tilt)
  [@place(pose, point(0.0, height), -1.0)] + arc + [@place(pose, point(0.0, height), 1.0)]
}

fn Stroke.place(self, pose: Pose, local: Point, side: F64) -> Point {
  behind = @motion.place(pose, local)
  point(behind.x * side, behind.y)
}

// The stretches of the punch's edges that are outside the finished bend's V, with its legs taken
// as endless. The V only narrows during the stroke, and a raised punch is only farther inside it,
// so the legs can't cut into the rest of the punch.
fn punch_overhang(punch: Polygon, bending: Motion) -> List<Polygon> {
  var overhang = List<Polygon>()
  for index in 0..punch.corners.size {
    Edge { from, to } = punch.edge(index)

    // The V is convex, so an edge that starts and ends in it never leaves it.
    match (fits_in_bend(from, bending), fits_in_bend(to, bending)) {
      (true, true) => {}
      (true, false) => overhang.push(Polygon { corners: [exit_point(from, to, bending), to] })
      (false, true) => overhang.push(Polygon { corners: [exit_point(to, from, bending), from] })
      (false, false) => overhang.push(Polygon { corners: [from, to] })
    }
  }

  overhang
}

// Whether a point of the lowered punch is within the finished bend's V, or no deeper than its skin.
fn fits_in_bend(corner: Point, bending: Motion) -> Bool {
  along = point(bending.final_tilt.cos(), bending.final_tilt.sin())
  offset = point(corner.x.abs(), corner.y - bending.radius)
  depth = if offset.dot(along) >= 0.0 { offset.cross(along) } else { offset.length() }
  depth <= bending.radius + skin
}

// Finds, by bisection, where an edge leaves the V.
fn exit_point(inside: Point, outside: Point, bending: Motion) -> Point {
  var near = inside, far = outside
  while (far - near).length() > sheet.rounding {
    middle = near.mix(far, 0.5)
    if fits_in_bend(middle, bending) { near = middle } else { far = middle }
  }

  near
}
