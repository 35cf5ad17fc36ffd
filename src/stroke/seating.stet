// Whether the die can carry the sheet: the bend has to fit the groove, and each leg has to reach
// its shoulder.
part of stroke

// Checks that the die can form this bend at all.
fn Stroke.check_seating(self) -> Finding {
  working = @setup.bend
  var seating = @bottoming()
  if seating.found is not none {
    return @describe(seating, :meets(:bend(working), :die), working, working)
  }

  if not @motion.rests_on_legs(@motion.pose(motion.bottom), skin) {
    seating.found = Approach { severity: :collision, time: motion.bottom }
  }

  @describe(seating, :rests_on_arc, working, working)
}

// Finds when the working bend runs into the groove's walls or floor. Its underside is meant to
// touch the shoulders all along, so a sweep would crawl. But the bend only sinks, so once it's in
// the die it stays there, and bisection will do.
fn Stroke.bottoming(self) -> Counted<Approach> {
  var spent = 0
  if not @has_cut_die(motion.bottom, edit spent) { return Counted { found: none, work: spent } }
  var before = 0.0, after = motion.bottom
  for _ in 0..16 {
    middle = (before + after) / 2.0
    if @has_cut_die(middle, edit spent) { after = middle } else { before = middle }
  }

  Counted { found: Approach { severity: :collision, time: after }, work: spent }
}

// Whether any of the die is above the underside of the working bend's core.
fn Stroke.has_cut_die(self, time: F64, edit spent: Int) -> Bool {
  pose = @motion.pose(time)
  end = @motion.place(pose, point(0.0, skin))
  top = max(end.y, 0.0) + 1.0
  above = Polygon { corners: @working_face(pose, skin) + [point(end.x, top), point(-end.x, top)] }
  spent += @reading_work(time, gap_edges(above, @job.machine.die))
  above.gap(@job.machine.die) == 0.0
}

// A stroke with a short leg is never clear. But the sheet beyond a shallow bend may still lie on
// the shoulder, in a way that isn't modeled, so that only counts as a close call.
fn Stroke.check_leg(self, half: Half, end: End) -> Finding {
  // A short leg never passes, and only rules the stroke out if it's too short when flattened.
  spec real = half.leg(:as_made)
  spec flat = half.leg(:as_flat)
  claim (result.found is none) == (@check_reach(real, end).found is none)
  claim if result.found is some(found)
      and found.severity is :collision
      and real.is_stopped_by_shallow_bend {
    @check_reach(flat, end).found?.severity == :collision and found.depends_on(flat.outermost_bend)
  }

  claim if result.found is some(found) { found.depends_on(real.outermost_bend) }

  leg = half.leg(:as_made)
  as_made = @check_reach(leg, end)
  slip = as_made.found else return as_made
  if slip.severity is :too_close or not leg.is_stopped_by_shallow_bend { return as_made }

  as_flat = @check_reach(half.leg(:as_flat), end)
  found = if as_flat.found is some(also) and also.severity is :collision {
    // It takes both answers to rule the stroke out, so this depends on all that they do.
    first_bend = min(slip.first_bend, also.first_bend)
    Obstruction { ..slip, first_bend, last_bend: max(slip.last_bend, also.last_bend) }
  } else {
    Obstruction { ..slip, severity: :too_close, cause: :shallow_bend(end) }
  }

  Counted { found, work: as_made.work + as_flat.work }
}

// Checks that a leg reaches each corner of the die's shoulder for as long as it lies on it.
fn Stroke.check_reach(self, leg: Leg, end: End) -> Finding {
  claim if result.found is some(found) { found.depends_on(leg.outermost_bend) }

  var worst = nothing()
  for support in @supports {
    keep_worst(
      edit worst,
      () => @describe(@slip(leg.length, support), :slips(end), @setup.bend, leg.outermost_bend),
    )
  }

  worst
}

// Follows how far a leg reaches past one corner. Before that carries it, a corner farther out does.
fn Stroke.slip(self, leg_length: F64, support: Support) -> Counted<Approach> {
  Support { corner, until } = support
  farthest_center = max(@motion.outer_radius(), -@last_pose.center.y)
  swing = @motion.neutral_radius + corner.length() + farthest_center
  sweep.first_approach(until, time => {
    pose = @pose(time)
    spare = leg_length + pose.slack - (corner - pose.center).dot(pose.along)
    Reading {
      gap: max(0.0, spare + skin),
      odometer: swing * pose.tilt + pose.sunk,
      work: @reading_work(time, 0),
    }
  })
}
