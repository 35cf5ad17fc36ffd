// Something that travels a meter, and passes a point at the distance `nearest`. If that's negative,
// they overlap by that much.
fn pass_by(at: F64, nearest: F64) -> Approach? {
  first_approach(1.0, time => {
    Reading { gap: max(0.0, (time - at).abs() * 1000.0 + nearest), odometer: time * 1000.0 }
  }).found
}

type Time = F64 where 0.0 <= it <= 1.0

test "a collision is found however briefly it lasts" (at: Time) {
  expect pass_by(at, -0.01) is some(found)
    and found.severity == :collision
    and found.time.is_near(at, 2e-5)
}

test "a gap within the error is neither clear nor a collision" (at: Time) {
  expect pass_by(at, each(0.0001, max_error))?.severity == :too_close
}

test "a gap a little over the error is clear" (at: Time) { expect pass_by(at, 0.021) is none }

test "a collision counts for more than an earlier close call" {
  found = first_approach(1.0, time => {
    Reading { gap: max(0.0, min(0.01 + time, 0.9 - time)), odometer: time }
  }).found

  expect found is some(hit) and hit.severity == :collision and hit.time.is_near(0.9, skin)
}

test "shapes that don't move are judged by their gap" {
  expect first_approach(1.0, _ => Reading { gap: 1.0, odometer: 0.0 }).found is none
  expect first_approach(1.0, _ => Reading { gap: 0.01, odometer: 0.0 }).found?.severity
    == :too_close
  expect first_approach(1.0, _ => Reading { gap: 0.0, odometer: 0.0 }).found?.severity == :collision
}

test "every reading's work is counted, however the sweep ends" (at: Time) {
  nearest = each(-0.01, 0.01, 5.0)
  var readings = 0
  swept = first_approach(1.0, time => {
    readings += 1
    Reading { gap: max(0.0, (time - at).abs() + nearest), odometer: time * 1000.0, work: 7 }
  })

  expect swept.work == 7 * readings
}
