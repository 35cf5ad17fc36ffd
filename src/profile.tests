import random
import ./fixtures { folded }
import ./model
import ./shop { between }

// The reach of a 90° flange that's 44.36 mm behind the punch on its inside, and 29 mm tall.
fn flange_reach(angle: F64, bottom: F64, top: F64) -> F64 {
  part = folded([25.0, 40.0, 60.0], [angle, 90.0])
  Profile(part, [true, false], Setup { bend: 1, back: :a }).reach(Band { bottom, top })
}

// Where the flange's arc starts. Half of the working bend's allowance is 3π / 4.
const arc_start = 42.356194490192344

test "a band meets a flange, the outside of its arc, or nothing" {
  expect flange_reach(90.0, 10.0, 20.0).is_near(arc_start + 4.0, 1e-9)
  expect flange_reach(90.0, -5.0, 2.0).is_near(arc_start + 12.0.sqrt(), 1e-9)
  expect flange_reach(-90.0, 1.0, 9.0).is_near(arc_start + 7.0.sqrt(), 1e-9)
  expect flange_reach(90.0, 29.001, 50.0) == -F64.infinity()
  expect flange_reach(90.0, -9.0, -0.001) == -F64.infinity()
}

test "an acute bend reaches farthest in the middle of its arc" {
  expect flange_reach(135.0, 0.2, 10.2).is_near(arc_start + 4.0, 1e-9)
}

test "the reach is the model's, for any sheet and band" (seed: u64) {
  var rng = random.new(seed)
  trial = shop.trial(edit rng)
  (profile, lay) = (Profile(trial.part, trial.made, trial.setup), trial.lay(0.0))
  for _ in 0..20 {
    bottom = between(edit rng, -30.0, 30.0)
    top = bottom + between(edit rng, 1.0, 12.0)

    // The model's chords may be off by their sag, both across and up.
    error = 2.0 * model.sag
    reach = profile.reach(Band { bottom, top })
    expect lay.reach(bottom + error, top - error) - error <= reach
    expect reach <= lay.reach(bottom - error, top + error) + error
  }
}
