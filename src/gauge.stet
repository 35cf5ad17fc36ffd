// Sets the back gauge for one stroke.
import ./geometry { Band, Polygon, point, rounding }
import ./job { Job }
import ./machine { BackGauge, Machine }
import ./motion { Motion }
import ./profile { Profile }
import ./stroke { Setup, Swing }
import ./sweep { Approach }
import ./work { Counted }

// The position and the height are rounded as they're printed.
pub data Setting { position: F64, height: F64, back_off: Int }

// Some sheet has to be this near the finger's face, and this far from its top and its underside.
const contact_gap = 0.01
const corner_room = 0.5

// A tool that's this near the finger grazes it, as it would the sheet.
const graze = 0.005

// The finger has no back end. This is 1000 km, where rounding is still far below the tolerances.
const far_back = 1e9

// Uses the first listed height that works. If none does, the step is scribed.
pub fn setting(job: Job, gauge: BackGauge, made: [Bool], setup: Setup) -> Counted<Setting> {
  claim if result.found is some(found) { stays_in_travel(gauge, found) }

  // No height is passed over if it works.
  spec ready = LaidSheet { job, gauge, made, setup, profile: Profile(job.part, made, setup) }
  claim if result.found is none {
    every height in gauge.heights { ready.setting_at(height).found is none }
  } else {
    any at in 0..gauge.heights.size {
      identical(result.found, ready.setting_at(gauge.heights[at]).found)
        and every earlier in 0..at { ready.setting_at(gauge.heights[earlier]).found is none }
    }
  }

  laid = LaidSheet { job, gauge, made, setup, profile: Profile(job.part, made, setup) }
  var spent = laid.profile.tracing_work()
  for height in gauge.heights {
    tried = laid.setting_at(height)
    spent += tried.work
    if tried.found is not none { return Counted { found: tried.found, work: spent } }
  }

  Counted { found: none, work: spent }
}

// The finger always backs off, and is never sent past either end of its travel.
spec fn stays_in_travel(gauge: BackGauge, found: Setting) -> Bool {
  found.back_off >= 1
    and found.position >= gauge.nearest
    and found.position + F64(found.back_off) <= gauge.farthest + 1e-7
}

// A sheet that lies on the die, ready for its stroke, with the gauge still to be set.
data LaidSheet {
  job: read Job,
  gauge: read BackGauge,
  made: [Bool],
  setup: Setup,
  profile: Profile,
}

fn LaidSheet.setting_at(self, height: F64) -> Counted<Setting> {
  claim if result.found is some(found) { stays_in_travel(@gauge, found) }

  // The back-off that's given passes the sweep, and a millimeter less doesn't.
  spec bar = Finger(height, @gauge.finger)
  claim if result.found is some(found) {
    face = min(found.position, @profile.reach(bar.whole.widened(rounding)))
    moving = Swing(@job, @made, @setup)
    bar.sweep(moving, face, found.back_off).found is none
      and (found.back_off == 1 or bar.sweep(moving, face, found.back_off - 1).found is not none)
  }

  finger = Finger(height, @gauge.finger)
  reach = @profile.reach(finger.whole.widened(rounding))
  contact = @profile.reach(finger.middle.widened(rounding))
  var spent = work.per_height + 2 * @profile.reach_work()
  if not reach.is_finite() or contact < reach - contact_gap - rounding {
    return Counted { found: none, work: spent }
  }

  // The finger stays at its position while the ram comes down to the sheet.
  (press, position) = (@job.machine, as_printed(reach))
  if not is_in_range(@gauge, position, 1)
      or not finger.clears_tools(press, position, @job.part.thickness, edit spent) {
    return Counted { found: none, work: spent }
  }

  // Rounding the position mustn't be what makes room for the sheet.
  swing = Swing(@job, @made, @setup)
  spent += swing.setup_work()
  back_off =
    least_back_off(edit spent, distance => finger.sweep(swing, min(position, reach), distance))

  // It's backed off for the rest of the stroke. A stop would only shorten the ram's way back up.
  bending = Motion(@job.part, @job.part.bends[@setup.bend], press, :full)
  lowest_tip = bending.pose(motion.bottom).punch_height
  if not is_in_range(@gauge, position, back_off)
      or not finger.clears_tools(press, position + F64(back_off), lowest_tip, edit spent) {
    return Counted { found: none, work: spent }
  }

  Counted { found: Setting { position, height: as_printed(height), back_off }, work: spent }
}

// Adding 0 turns -0 into 0.
fn as_printed(length: F64) -> F64 {
  (length.to_fixed(2).to_float() else panic("a number reads back")) + 0.0
}

fn is_in_range(gauge: BackGauge, position: F64, back_off: Int) -> Bool {
  gauge.nearest <= position and position + F64(back_off) <= gauge.farthest + rounding
}

// A finger that's farther back only takes up less room, so doubling and then halving will do.
fn least_back_off(edit spent: Int, sweep_at: fn(Int) -> Counted<Approach>) -> Int {
  claim result >= 1 and sweep_at(result).found is none
  claim result == 1 or sweep_at(result - 1).found is not none

  var too_little = 0, enough = 1
  while not is_clear(sweep_at(enough), edit spent) {
    too_little = enough
    enough *= 2
  }

  while enough - too_little > 1 {
    middle = (too_little + enough) / 2
    if is_clear(sweep_at(middle), edit spent) { enough = middle } else { too_little = middle }
  }

  enough
}

fn is_clear(swept: Counted<Approach>, edit spent: Int) -> Bool {
  spent += work.finger_sweep_factor * swept.work
  swept.found is none
}

// A height has to work both as it's listed and as it's printed. `whole` is what the finger takes up
// at either, and `middle` is the part of its face that's away from the corners at both.
data Finger { whole: Band, middle: Band }

fn Finger.new(height: F64, thickness: F64) -> Finger {
  printed = as_printed(height)
  (low, high) = (min(height, printed), max(height, printed))
  Finger {
    whole: Band { bottom: low, top: high + thickness },
    middle: Band { bottom: high, top: low + thickness }.widened(-corner_room),
  }
}

// Sweeps the sheet against the finger, once that has backed off from `position`.
fn Finger.sweep(self, swing: Swing, position: F64, back_off: Int) -> Counted<Approach> {
  Band { bottom, top } = @whole
  face = position + F64(back_off)
  swing.approach(Polygon {
    corners: [point(face, bottom), point(far_back, bottom), point(far_back, top), point(face, top)],
  })
}

// Whether it clears the die, and all that's on the ram while the punch's tip is anywhere from
// `lowest_tip` up to its open height.
fn Finger.clears_tools(self, press: Machine, face: F64, lowest_tip: F64, edit spent: Int) -> Bool {
  // As seen from the ram, the finger passes over this band.
  passed = Band { bottom: @whole.bottom - press.open_height, top: @whole.top - lowest_tip }
  if not ends_before(press.die, @whole, face, edit spent) { return false }
  if not ends_before(press.punch, passed, face, edit spent) { return false }
  press.frame.all(part => not part.on_ram or ends_before(part.shape, passed, face, edit spent))
}

fn ends_before(tool: Polygon, band: Band, face: F64, edit spent: Int) -> Bool {
  spent += work.per_check + tool.corners.size * work.per_edge
  tool.reach(band.widened(graze)) < face - graze
}
