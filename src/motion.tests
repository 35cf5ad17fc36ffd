import ./fixtures { press }
import ./part { Angle }
import ./units

const machine_under_test: Machine = press()

fn motion_for(angle: Angle, radius: units.Length = 2.0, rise: Rise = :full) -> Motion {
  bend = Bend { angle, radius, direction: :up }
  sheet = Part { thickness: 2.0, k_factor: 0.4, straights: [30.0, 30.0], bends: [bend] }
  Motion(sheet, bend, machine_under_test, rise)
}

test "the punch comes down onto a flat sheet, and goes back up from a bent one" {
  motion = motion_for(90.0)
  expect motion.pose(0.0).punch_height == 10.0
  expect motion.pose(1.0).punch_height == 2.0
  expect motion.place(motion.pose(0.5), point(30.0, 0.0)).y == 0.0
  expect motion.pose(duration).punch_height.is_near(10.0, 1e-12)
  expect motion.pose(duration).tilt == 45.0.to_radians()
}

test "a short rise is the sheet's thickness, but never goes past the open height" {
  steep = motion_for(90.0, rise: :short)
  expect steep.pose(0.0).punch_height == 10.0
  expect steep.pose(duration).punch_height.is_near(steep.pose(bottom).punch_height + 2.0, 1e-12)

  // This bend only sinks by about 0.7 mm.
  shallow = Motion { ..motion_for(10.0, rise: :short), open_height: 2.5 }
  expect shallow.pose(duration).punch_height.is_near(2.5, 1e-12)
}

test "a right angle sinks until its legs pass through the shoulders" {
  // The legs' undersides meet 8 mm down, and the center is 4√2 mm above that.
  expect motion_for(90.0).pose(bottom).center.y.is_near(4.0 * 2.0.sqrt() - 8.0, 1e-12)
}

test "a radius that's too large for the groove rests on its arc" {
  (radius, is_on_legs) = each((9.0, true), (9.5, false))
  motion = motion_for(90.0, radius)
  expect motion.rests_on_legs(motion.pose(bottom), 0.01) == is_on_legs
}

type Time = F64 where 0.0 <= it <= 2.999

// The sweep is only safe if these bounds hold.
test "nothing moves farther than its bound" (angle: Angle, radius: u8, time: Time, x: i8, y: i8) {
  motion = motion_for(angle, F64(radius) / 8.0, each(Rise.all))
  local = point(F64(x), F64(y))
  (early, late) = (motion.pose(time), motion.pose(time + 0.001))
  moved = motion.place(late, local) - motion.place(early, local)
  swung = motion.swing(local.length()) * (late.tilt - early.tilt) + 1e-9
  expect moved.length() <= swung + late.sunk - early.sunk

  punch_moved = point(0.0, late.punch_height - early.punch_height)
  expect (moved - punch_moved).length() <= swung + late.slid - early.slid
}
