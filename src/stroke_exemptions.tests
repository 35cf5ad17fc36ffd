// The stroke check leaves out pairs of sections that can't meet, and surfaces that the sheet is
// meant to touch. These cases are worked by hand to lie at the edge of each, and the model judges
// them too.
import ./fixtures { folded, mirrored, stepped_die, straight_punch, stub_punch, vee_die, wide_die }
import ./judge { Trial }
import ./machine { Drawing, Outline }
import ./part { End, Part }
import ./sheet { Section }
import ./stroke { Cause, Obstruction, Setup }
import ./sweep { Severity }

// The ram barely rises, so that only the bend itself can go wrong.
fn brake(punch: Outline, die: Outline = vee_die) -> Drawing {
  Drawing { open_height: 2.0, punch, die, frame: [] }
}

// Makes a bend with either end in, after the bends between it and end A.
fn answer(part: Part, bend: Size, tools: Drawing) -> Obstruction? {
  made = List.filled_by(part.bends.size, other => other < bend)
  Trial { part, brake: tools, made, setup: Setup { bend, back: each(End.all) } }.expect_agreement()
}

fn is_collision(found: Obstruction?, cause: Cause) -> Bool {
  found?.severity == :collision and found?.cause == cause
}

fn is_between(found: Obstruction, one: Section, other: Section) -> Bool {
  found.cause == :meets(one, :sheet(other)) or found.cause == :meets(other, :sheet(one))
}

// How far two sections overlap, and the answer that's due.
const overlaps: List<(F64, Severity?)> = [(-0.05, none), (0.0, :too_close), (0.05, :collision)]

test "the working bend closes on a flap that reaches back over it" {
  (overlap, severity) = each(overlaps)

  // The flap runs 16 mm above its leg, which is 4 mm short of the center of the finished arc.
  reach = (20.0 * 20.0 - 4.0 * 4.0).sqrt()
  var part = folded([30.0 + reach + overlap, 12.0, 30.0, 30.0], [90.0, 90.0, 90.0])
  part.bends[2].radius = 20.0
  found = answer(part, 2, brake(stub_punch, wide_die))
  expect found?.severity == severity
  if found is some(contact) { expect is_between(contact, :straight(0), :bend(2)) }
}

test "the other leg closes on a flap, even beyond bends that aren't made yet" {
  (overlap, severity) = each(overlaps)

  // The other leg ends up square to the flap, and 2 mm past the end of the flap's own leg.
  part = folded([32.0 + overlap, 40.0, 30.0, 5.0, 5.0, 60.0], [90.0, 90.0, 90.0, 90.0, 90.0])
  found = answer(part, 2, brake(stub_punch))
  expect found?.severity == severity
  if found is some(contact) { expect is_between(contact, :straight(0), :straight(5)) }
}

// Over 10 mm, a bend of 0.2° takes the sheet 0.035 mm out of line.
test "a flap that's barely out of line with its leg is no longer meant to touch the die" {
  tools = brake(straight_punch, wide_die)
  expect answer(folded([10.0, 25.0, 30.0], [0.2, 90.0]), 1, tools) is none
  found = answer(folded([10.0, 25.0, 30.0], [-0.2, 90.0]), 1, tools)
  expect is_collision(found, :meets(:straight(0), :die))
}

test "a flap that's barely out of line with its leg is no longer meant to touch the punch" {
  tools = brake(mirrored([(0.0, 0.0), (40.0, 40.0)]))
  var part = folded([10.0, 25.0, 30.0], [-0.2, 90.0])
  part.bends[1].radius = 0.0
  expect answer(part, 1, tools) is none

  part.bends[0].direction = :up
  expect is_collision(answer(part, 1, tools), :meets(:straight(0), :punch))
}

test "a flap that rises from its leg can still hit the far side of the groove" {
  // The legs end 7 mm below the die's top, and the flap starts 13.4 mm from the far wall.
  tools = brake(stub_punch, stepped_die)
  found = answer(folded([14.0, 14.5, 14.5], [90.0, 170.0]), 1, tools)
  expect is_collision(found, :meets(:straight(0), :die))
  expect answer(folded([1.0, 14.5, 14.5], [90.0, 170.0]), 1, tools) is none
}

test "a leg hits an arm of the punch that hangs outside the finished bend" {
  hooked = mirrored([
    (0.0, 0.0),
    (5.0, 90.0),
    (58.0, 90.0),
    (58.0, 12.0),
    (25.0, 11.0),
    (60.0, 10.0),
    (60.0, 92.0),
  ])

  expect answer(folded([20.0, 20.0], [90.0]), 0, brake(hooked)) is none
  found = answer(folded([20.0, 30.0], [90.0]), 0, brake(hooked))
  expect is_collision(found, :meets(:straight(1), :punch))
}

test "the punch's nose may fill the bend's arc, but not cut into it" {
  part = folded([30.0, 30.0], [90.0])

  // The inside of the arc passes through (1.2, 0.4).
  expect answer(part, 0, brake(mirrored([(0.0, 0.0), (1.2, 0.4), (1.2, 50.0)]))) is none
  found = answer(part, 0, brake(mirrored([(0.0, 0.0), (1.2, 0.37), (1.2, 50.0)])))
  expect is_collision(found, :meets(:bend(0), :punch))
}

test "the bend may touch a ridge in the groove, but not rest on it" {
  (overlap, is_clear) = each((0.0, true), (0.005, true), (0.02, false))

  // The finished arc's center is 8 - 4√2 mm down, and its underside 4 mm further.
  ridge = 4.0 * 2.0.sqrt() - 12.0 + overlap
  die = mirrored([(0.0, ridge), (4.0, -11.0), (8.0, 0.0), (14.0, 0.0), (14.0, -30.0)])
  found = answer(folded([30.0, 30.0], [90.0]), 0, brake(straight_punch, die))
  expect if is_clear { found is none } else { is_collision(found, :rests_on_arc) }
}

test "a short leg still lies on the shoulder when the arc has only just passed that" {
  // At 60°, an outer radius of 16 mm ends right on the shoulders.
  var part = folded([4.0, 2.0], [-60.0715])
  part.thickness = 4.0
  part.bends[0].radius = 12.0
  expect answer(part, 0, Drawing { ..brake(stub_punch), open_height: 4.0 }) is none
}
