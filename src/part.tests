import math { pi }

test "a right angle uses up a quarter of the neutral circle" {
  bend = Bend { angle: 90.0, radius: 3.0, direction: :up }
  part = Part { thickness: 2.0, k_factor: 0.5, straights: [10.0, 20.0], bends: [bend] }
  expect part.blank().length.is_near(30.0 + 2.0 * pi, 1e-12)
  expect part.blank().bend_lines[0].is_near(10.0 + pi, 1e-12)
}

test "each bend has its own allowance, whichever way it folds" {
  bends: List<Bend> = [
    Bend { angle: 45.0, radius: 1.0, direction: :down },
    Bend { angle: 135.0, radius: 4.0, direction: :up },
  ]
  blank = Part { thickness: 1.5, k_factor: 0.4, straights: [12.0, 0.0, 7.5], bends }.blank()

  // By hand, the allowances are 1.2566 and 10.8385.
  expect blank.length.to_fixed(3) == "31.595"
  expect blank.bend_lines.map(line => line.to_fixed(3)) == ["12.628", "18.676"]
}

test "a blank is between the lengths of the bend's inner and outer faces" (
  thickness: Thickness,
  k_factor: KFactor,
  bend: Bend,
  before: Length,
  after: Length,
) {
  length = Part { thickness, k_factor, straights: [before, after], bends: [bend] }.blank().length
  turns = bend.angle / 360.0
  expect length >= before + after + turns * 2.0 * pi * bend.radius - 1e-6
  expect length <= before + after + turns * 2.0 * pi * (bend.radius + thickness) + 1e-6
}
