// Decides whether one stroke clears the machine, and keeps the sheet clear of itself. This file
// runs the checks in order, and chooses what to report. The checks themselves are in stroke/.
part stroke/bodies, stroke/seating, stroke/clearance, stroke/swing, proofs/stroke

import math
import ./geometry { Circle, Point, Polygon, point, rounding }
import ./job { Job }
import ./motion { Motion, Phase, Pose, Rise, Support }
import ./overhang { punch_overhang }
import ./part { End, Part }
import ./sheet { Half, Leg, Piece, Section, Side }
import ./sweep { Approach, Reading, Severity, skin }
import ./work { Counted }

// A bend to make, and the end of the sheet that points into the machine. The face that's up isn't
// a choice, since the punch only folds upward.
pub data Setup { bend: Size, back: End }

// If the machine has a margin, each frame part is replaced by `margin`: all that's within that
// distance of it. To collide with that is only to come too near.
pub type Obstacle = punch | die | frame(Text) | margin(Text) | sheet(Section)

pub type Cause =
  | meets(Section, Obstacle)
  | slips(End)         // The leg toward this end is too short to stay on the die's shoulder.
  | shallow_bend(End)  // It's only that short because of a shallow bend. This is a close call.
  | rests_on_arc       // The bend's radius is too large for the groove.

pub data Obstruction {
  severity: Severity,
  cause: Cause,
  phase: Phase,
  degrees: F64,  // How far the bend had got.
  // Only these bends and the ones between them matter. The same thing happens whichever of the
  // others are made, though they may make a close call into a collision.
  first_bend: Size,
  last_bend: Size,
}

pub fn Obstruction.depends_on(self, bend: Size) -> Bool { @first_bend <= bend <= @last_bend }

// Returns none if the stroke is clear. Otherwise it prefers a collision to a close call, and then
// what's nearest to the working bend, since that rules out the most orders.
pub fn obstruction(job: Job, made: [Bool], setup: Setup, rise: Rise) -> Obstruction? {
  // Nothing that `examine` finds is dropped, so its claims carry over.
  claim identical(result, examine(job, made, setup, rise).found)

  examine(job, made, setup, rise).found
}

pub type Finding = Counted<Obstruction>

// A constant would be copied at each use, which is slower.
fn nothing() -> Finding { Counted { found: none, work: 0 } }

// Finds the stroke's obstruction, and counts the work that takes.
pub fn examine(job: Job, made: [Bool], setup: Setup, rise: Rise) -> Finding {
  // No check is skipped, and a close call never hides a collision.
  claim every check: Check {
    if Stroke(job, setup, rise).run(Sheet(job.part, made, setup), check) returns found {
      gravity(found) <= gravity(result)
    }
  }

  claim Sheet(job.part, made, setup) returns _

  stroke = Stroke(job, setup, rise)
  shape = Sheet(job.part, made, setup)
  var worst = stroke.run(shape, :seating)
  worst.work += stroke.setup_work() + shape.drawing_work()
  stroke.also_run(shape, :leg(setup.back), edit worst)
  stroke.also_run(shape, :leg(setup.back.other()), edit worst)
  for rank in 0..shape.rank_count() {
    invariant every check: Check {
      if check.outermost_rank() < rank and stroke.run(shape, check) returns found {
        gravity(found) <= gravity(worst)
      }
    }

    if worst.found?.severity == :collision { return worst }
    spec before = worst
    stroke.also_run(shape, :machine(rank), edit worst)
    spec after = worst
    for nearer in 0..rank {
      invariant gravity(worst) >= gravity(after)
      invariant every done in 0..nearer {
        if stroke.run(shape, :pair(rank, done)) returns found { gravity(found) <= gravity(worst) }
      }

      stroke.also_run(shape, :pair(rank, nearer), edit worst)
    }
  }

  worst
}

// Whether the stroke runs into just this obstruction. Only the check that finds it is run, so this
// is quick, and it doesn't matter what else is in the way.
pub fn runs_into(job: Job, made: [Bool], setup: Setup, rise: Rise, found: Obstruction) -> Bool {
  found.depends_on(setup.bend)
    and Stroke(job, setup, rise)
        .run(Sheet(job.part, made, setup), check_for(found.cause, setup)).found
      == found
}

// One of the things that could go wrong in a stroke. The numbers are the ranks of bodies.
type Check = seating | leg(End) | machine(Size) | pair(Size, nearer: Size)

spec fn Check.outermost_rank(self) -> Int {
  match self {
    :seating | :leg(_) => -1
    :machine(rank) | :pair(rank, _) => rank
  }
}

fn check_for(cause: Cause, setup: Setup) -> Check {
  match cause {
    :rests_on_arc => :seating
    :meets(section, :die) if section == :bend(setup.bend) => :seating
    :slips(end) | :shallow_bend(end) => :leg(end)
    :meets(section, :sheet(other)) => :pair(rank_of(section, setup), rank_of(other, setup))
    :meets(section, _) => :machine(rank_of(section, setup))
  }
}

inline fn Stroke.run(self, shape: Sheet, check: Check) -> Finding {
  match check {
    :seating => @check_seating()
    :leg(end) => @check_leg(if end == @setup.back { shape.back } else { shape.front }, end)
    :machine(rank) => @check_machine(shape.body(rank) else return nothing())
    :pair(rank, nearer) => if nearer < rank {
      @check_pair(shape.body(rank) else return nothing(), shape.body(nearer) else return nothing())
    } else {
      nothing()
    }
  }
}

inline fn Stroke.also_run(self, shape: Sheet, check: Check, edit worst: Finding) {
  claim gravity(worst) >= gravity(old worst)
  claim if @run(shape, check) returns found { gravity(found) <= gravity(worst) }

  keep_worst(edit worst, () => @run(shape, check))
}

// Keeps the first of the most serious obstructions, and adds up the work. Nothing is worse than a
// collision, so after one there's no need to look.
fn keep_worst(edit worst: Finding, find: fn() -> Finding) {
  if worst.found?.severity == :collision { return }
  next = find()
  worst.work += work.per_check + next.work
  found = next.found else return
  if worst.found is some(known) and seriousness(known) >= seriousness(found) { return }
  worst.found = found
}

// A shallow bend in the groove outranks a graze, since the stroke surely can't be offered.
fn seriousness(found: Obstruction) -> Int {
  match (found.severity, found.cause) {
    (:collision, _) => 3
    (:too_close, :shallow_bend(_)) => 2
    (:too_close, _) => 1
  }
}

// The claims only tell a collision from a close call.
spec fn gravity(finding: Finding) -> Int {
  if finding.found is some(obstruction) {
    if obstruction.severity is :collision { 2 } else { 1 }
  } else {
    0
  }
}

// All of a stroke that's the same whichever of the other bends are made.
data Stroke {
  job: read Job,
  setup: Setup,
  motion: Motion,
  supports: List<Support>,
  overhang: List<Polygon>,
  first_pose: Pose,
  last_pose: Pose,
}

fn Stroke.new(job: Job, setup: Setup, rise: Rise) -> Stroke {
  bending = Motion(job.part, job.part.bends[setup.bend], job.machine, rise)
  Stroke {
    job,
    setup,
    motion: bending,
    supports: bending.supports(),
    overhang: punch_overhang(job.machine.punch, bending),
    first_pose: bending.pose(0.0),
    last_pose: bending.pose(motion.duration),
  }
}

// Finding the overhang takes in each corner of the punch, and finding a support each of the groove.
fn Stroke.setup_work(self) -> Int {
  (@job.machine.punch.corners.size + @supports.size * @motion.groove.size) * work.per_angle
}

// Most sweeps are settled by the two ends of the stroke, so those are only worked out once.
fn Stroke.pose(self, time: F64) -> Pose {
  if time == 0.0 { return @first_pose }
  if time == motion.duration { @last_pose } else { @motion.pose(time) }
}

// The work of a reading that measures from a point to an edge this many times.
fn Stroke.reading_work(self, time: F64, edges: Int) -> Int {
  is_cached = time == 0.0 or time == motion.duration
  posing = if is_cached { 0 } else { work.per_angle + @motion.groove.size * work.per_edge }
  work.per_reading + posing + edges * work.per_edge
}

fn Stroke.describe(
  self,
  swept: Counted<Approach>,
  cause: Cause,
  bend: Size,
  other: Size,
) -> Finding {
  approach = swept.found else return Counted { found: none, work: swept.work }
  pose = @motion.pose(approach.time)
  found = Obstruction {
    severity: approach.severity,
    cause,
    phase: pose.phase,
    degrees: (2.0 * pose.tilt).to_degrees(),
    first_bend: min(bend, other),
    last_bend: max(bend, other),
  }

  Counted { found, work: swept.work }
}
