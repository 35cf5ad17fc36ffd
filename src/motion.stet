// How the sheet and the punch move during one stroke.
//
// The sheet lies across the die's groove, and wraps around the punch's tip at the bend's inside
// radius. Its two legs rise equally and slide over the groove's shoulders, so the bend sinks as it
// closes. The part of the bend's allowance that isn't wrapped yet is still straight.
import ./geometry { Point, point }
import ./machine { Machine }
import ./part { Bend, Part }

pub type Phase = descent | bending | retreat

// How far the ram goes back up with the sheet still in the press. A `short` rise is for a step that
// ends with a stop. It's just the sheet's thickness, and never goes past the open height.
pub type Rise = full | short

// Time runs from 0 to this, with one unit for each phase.
pub const duration = 3.0

// The time at which the bend is finished.
pub const bottom = 2.0

pub data Motion {
  thickness: F64,
  radius: F64,
  neutral_radius: F64,
  final_tilt: F64,
  open_height: F64,
  rise: Rise,
  groove: List<Point>,
}

pub fn Motion.new(part: Part, bend: Bend, press: Machine, rise: Rise) -> Motion {
  Motion {
    thickness: part.thickness,
    radius: bend.radius,
    neutral_radius: part.neutral_radius(bend),
    final_tilt: bend.angle.to_radians() / 2.0,
    open_height: press.open_height,
    rise,
    groove: press.groove,
  }
}

pub data Pose {
  phase: Phase,
  tilt: F64,          // How many radians each leg has risen, which is half the bend so far.
  along: Point,       // The direction of the back leg.
  slack: F64,         // How much of the allowance is still straight, on each side.
  center: Point,      // The center of the bend's arc.
  punch_height: F64,  // Where the punch's tip is.
  sunk: F64,          // How far the center has come down.
  slid: F64,          // How far the punch has traveled apart from the center.
}

pub fn Motion.outer_radius(self) -> F64 { @radius + @thickness }

pub fn Motion.pose(self, time: F64) -> Pose {
  phase: Phase = if time < 1.0 { :descent } else if time <= bottom { :bending } else { :retreat }
  tilt = @final_tilt * (time - 1.0).clamp(0.0, 1.0)
  along = point(tilt.cos(), tilt.sin())
  center = point(0.0, @rest_height(along))
  inside = center.y - @radius
  descent = @open_height - @thickness
  (lift, slid) = match phase {
    :descent => (descent * (1.0 - time), descent * time)
    :bending => (0.0, descent)
    :retreat => {
      headroom = @open_height - inside
      climb = if @rise is :short { min(@thickness, headroom) } else { headroom }
      risen = climb * (time - bottom)
      (risen, descent + risen)
    }
  }

  Pose {
    phase,
    tilt,
    along,
    slack: (@final_tilt - tilt) * @neutral_radius,
    center,
    punch_height: inside + lift,
    sunk: @outer_radius() - center.y,
    slid,
  }
}

// The height of the arc's center when the sheet rests on the groove. It never rises with the tilt.
fn Motion.rest_height(self, along: Point) -> F64 {
  var height = -F64.infinity()
  for corner in @groove { height = max(height, @height_on(corner, along)) }
  height
}

// The height of the arc's center when the sheet's underside passes through this corner.
fn Motion.height_on(self, corner: Point, along: Point) -> F64 {
  outer = @outer_radius()
  if @is_under_leg(corner, along) { return corner.y + (outer - corner.x * along.y) / along.x }
  corner.y + ((outer - corner.x) * (outer + corner.x)).sqrt()
}

fn Motion.is_under_leg(self, corner: Point, along: Point) -> Bool {
  corner.x >= @outer_radius() * along.y
}

// A corner of the groove that carries the back leg, and the time at which it stops doing so.
pub data Support { corner: Point, until: F64 }

// A leg starts on the groove's top edge. As it rises, it may roll on to corners farther in.
pub fn Motion.supports(self) -> List<Support> {
  var supports = List<Support>(), corner = @groove[0], tilt = 0.0
  while @next_support(corner, tilt) is some((next, next_tilt)) and next_tilt < @final_tilt {
    supports.push(Support { corner, until: 1.0 + next_tilt / @final_tilt })
    corner = next
    tilt = next_tilt
  }

  supports + [Support { corner, until: duration }]
}

// The next corner that a leg meets as it turns about this one from `since`, and its tilt by then.
fn Motion.next_support(self, corner: Point, since: F64) -> (Point, F64)? {
  @groove
    .filter_map(inner => {
      if inner.x >= corner.x { return none }
      tilt = max(since, (corner.y - inner.y).atan2(corner.x - inner.x))
      if @is_under_leg(inner, point(tilt.cos(), tilt.sin())) { (inner, tilt) } else { none }
    })
    .min_by(((_, tilt)) => tilt)
}

// Once the sheet rests on its arc, it can't sink, and the die no longer lifts its legs. A corner
// may be within `tolerance` of a leg, below it or short of its start.
pub fn Motion.rests_on_legs(self, pose: Pose, tolerance: F64) -> Bool {
  @groove.any(
    corner => (corner - pose.center).dot(pose.along) >= -tolerance
      and @height_on(corner, pose.along) >= pose.center.y - tolerance
  )
}

// Places a point of the sheet that's behind the bend. Its x is measured along the leg from the end
// of the bend's allowance, and its y from the leg's underside.
pub fn Motion.place(self, pose: Pose, local: Point) -> Point {
  pose.center + point(local.x + pose.slack, local.y - @outer_radius()).rotate(pose.along)
}

// The farthest that a point within `reach` of the local origin can move around the arc's center,
// for each radian of tilt. It turns about the neutral layer, where that leaves the arc.
pub fn Motion.swing(self, reach: F64) -> F64 { reach + @final_tilt * @neutral_radius + @thickness }
