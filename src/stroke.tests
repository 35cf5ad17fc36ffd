import ./fixtures { block, folded, press, straight_punch, vee_die }
import ./machine { Drawing, FrameDrawing, Machine, Outline }
import ./part { Part }
import ./units { Length }

// Checks the last bend, with all the others made.
fn last_stroke(part: Part, machine: Machine = press(), back: End = :a) -> Obstruction? {
  bend = part.bends.size - 1
  made = List.filled_by(bend + 1, at => at < bend)
  obstruction(Job { part, machine }, made, Setup { bend, back }, :full)
}

fn collision(found: Obstruction?) -> Cause? {
  if found?.severity == :collision { found?.cause } else { none }
}

const angle_iron: Part = folded([100.0, 30.0], [90.0])

test "touching the punch's tip and the die's shoulders is no obstruction" {
  expect last_stroke(folded([30.0, 30.0], [each(1.0, 45.0, 90.0, -90.0, 110.0)])) is none
}

test "tools may fit the finished bend exactly, even beside an earlier flap" {
  punch: Outline = [(0.0, 0.0), (30.0, 30.0), (-30.0, 30.0)]
  die: Outline = [(-9.0, 0.0), (-8.0, 0.0), (0.0, -8.0), (8.0, 0.0), (9.0, 0.0), (0.0, -40.0)]
  var zed = folded([5.0, 25.0, 30.0], [-90.0, 90.0])
  zed.bends[1].radius = 0.0
  expect last_stroke(zed, press(punch, die)) is none

  // Any further, and the sheet is squeezed.
  zed.bends[1].angle = 91.0
  expect collision(last_stroke(zed, press(die: die))) == :meets(:bend(1), :die)
  expect collision(last_stroke(zed, press(punch))) is some(:meets(_, :punch))
}

test "a blunt punch only matters as far as the legs reach" {
  punch: Outline = [(0.0, 0.0), (60.0, 58.0), (-60.0, 58.0)]
  expect last_stroke(folded([20.0, 20.0], [90.0]), press(punch)) is none
  expect collision(last_stroke(folded([20.0, 60.0], [90.0]), press(punch)))
    == :meets(:straight(1), :punch)
}

test "a leg has to stay on its shoulder to the end of the stroke" {
  // It needs 8√2 - 4 = 7.314 mm at the end, and only 5.644 mm at the start.
  expect last_stroke(folded([30.0, 7.35], [90.0])) is none
  expect last_stroke(folded([30.0, 7.314], [90.0]))?.severity == :too_close
  expect collision(last_stroke(folded([30.0, 7.28], [90.0]))) == :slips(:b)
  expect collision(last_stroke(folded([30.0, 7.0, 30.0], [90.0, 90.0]))) == :slips(:a)
}

test "a short leg is only ruled out if it's still too short with its shallow bends flat" {
  // The leg needs 7.314 mm, and each shallow bend adds 0.524 mm to it.
  (first, severity): (F64, Severity) =
    each((2.3, :too_close), (2.266, :too_close), (2.23, :collision))
  sign = each(1.0, -1.0)
  part = folded([30.0, first, 2.0, 2.0, 30.0], [11.0, 10.0, 10.0, 90.0].map(angle => sign * angle))
  found = last_stroke(part, back: each(End.all))
  expect found?.severity == severity
  if severity is :collision {
    expect found?.cause == :slips(:a) and found?.first_bend == 0
  } else {
    expect found?.cause == :shallow_bend(:a) and found?.first_bend == 2
  }
}

test "any other collision still rules out a stroke with a shallow bend in the groove" {
  part = folded([100.0, 5.0, 30.0], [3.0, 90.0])
  machine = press(frame: [block("wall", 60.0, -50.0, 70.0, 300.0)])
  expect last_stroke(part, machine, :b)?.cause == :shallow_bend(:a)
  expect collision(last_stroke(part, machine, :a)) == :meets(:straight(0), :frame("wall"))
  expect collision(last_stroke(folded([100.0, 5.0, 3.0], [3.0, 90.0]))) == :slips(:b)
}

test "a shallow bend in the groove is named before a graze" {
  part = folded([30.0, 5.0, 7.314], [3.0, 90.0])
  expect last_stroke(part, back: each(End.all))?.cause == :shallow_bend(:a)
}

test "a radius can be too large for the groove" {
  var part = angle_iron
  part.bends[0].radius = 12.0
  expect collision(last_stroke(part)) == :rests_on_arc
}

test "a radius that only just fills the groove isn't too large" {
  // At 60°, an outer radius of 16 mm ends right on the shoulders.
  var part = folded([30.0, 30.0], [60.0])
  part.bends[0].radius = each(14.0, 14.001)
  expect last_stroke(part) is none

  part.bends[0].radius = 14.04
  expect collision(last_stroke(part)) == :rests_on_arc
}

const rounded_die: Outline = [
  (-15.0, 0.0),
  (-10.0, 0.0),
  (-8.5, -0.3),
  (-7.5, -1.2),
  (0.0, -12.0),
  (7.5, -1.2),
  (8.5, -0.3),
  (10.0, 0.0),
  (15.0, 0.0),
  (0.0, -60.0),
]

test "a rounded shoulder carries the leg" {
  expect last_stroke(angle_iron, press(die: rounded_die)) is none
}

test "a leg may leave the top of a rounded shoulder once it has rolled on" {
  // It needs 10 - 3π/4 = 7.644 mm to lie on the die, and only 7.5√2 - 4 = 6.607 mm at the end.
  machine = press(die: rounded_die)
  expect last_stroke(folded([30.0, 7.7], [90.0]), machine) is none
  expect collision(last_stroke(folded([30.0, 7.6], [90.0]), machine)) == :slips(:b)
}

test "an earlier flap may rise from the die's top, but not hang into it" {
  expect last_stroke(folded([30.0, 10.0, 30.0], [each(2.0, 30.0), 90.0])) is none
  expect collision(last_stroke(folded([30.0, 10.0, 30.0], [-90.0, 90.0]))) == :meets(:bend(0), :die)
}

test "the tall side of a narrow channel swings into the punch" {
  expect last_stroke(folded([20.0, 30.0, 20.0], [90.0, 90.0])) is none
  found = last_stroke(folded([40.0, 30.0, 40.0], [90.0, 90.0]))
  expect collision(found) == :meets(:straight(0), :punch) and found?.phase == :bending
  expect found?.first_bend == 0 and found?.last_bend == 1
}

test "a wire that's only in the way in mid-stroke is found, on its own side" {
  machine = press(frame: [block("wire", 80.0, 30.0, 80.01, 30.01)])
  expect last_stroke(angle_iron, machine, :b) is none
  expect last_stroke(angle_iron, machine, :a) is some(found)
    and found.severity == :collision
    and found.cause == :meets(:straight(0), :frame("wire"))
    and 40.0 < found.degrees < 45.0
}

test "a part on the ram moves with the punch" {
  // The leg's top corner ends about 67 mm above the die, and 73 mm above the punch's tip.
  beam = block("beam", 0.0, 70.0, 200.0, 90.0)
  expect last_stroke(angle_iron, press(frame: [beam])) is none
  expect collision(last_stroke(angle_iron, press(frame: [FrameDrawing { ..beam, on_ram: true }])))
    == :meets(:straight(0), :frame("beam"))
}

test "the ram's way down and its way back up are checked" {
  // This passes through the leg on the way down, and is below it by the time the bend starts.
  low_pin = FrameDrawing { ..block("pin", 50.0, -5.0, 51.0, -4.0), on_ram: true }
  expect last_stroke(angle_iron, press(frame: [low_pin]))?.phase == :descent

  // The channel's side closes in over this ledge, which then rises into it.
  channel = folded([20.0, 30.0, 20.0], [90.0, 90.0])
  ledge = FrameDrawing { ..block("ledge", 0.0, 30.0, 10.0, 31.0), on_ram: true }
  expect last_stroke(channel, press(frame: [ledge]))?.phase == :retreat
}

test "a sheet that's wholly inside the frame isn't clear" {
  expect collision(last_stroke(angle_iron, press(frame: [
    block("box", -900.0, -900.0, 900.0, 900.0),
  ]))) == :meets(:bend(0), :frame("box"))
}

test "grazing the frame is a close call, and not a collision" {
  arm = block("arm", 40.0, -10.0, 90.0, 0.0)
  expect last_stroke(angle_iron, press(frame: [arm]))?.severity == :too_close
}

// An end that touched at all once counted as a collision, so rounding could rule a part out.
test "the sheet's end grazes with the same tolerance as its faces" {
  (overlap, severity): (F64, Severity?) =
    each((-0.02, none), (0.0, :too_close), (0.001, :too_close), (0.02, :collision))

  // The flap hangs 2 mm further than its length below the die's top.
  bed = block("bed", -50.0, -400.0, 50.0, -60.0)
  part = folded([58.0 + overlap, 30.0, 30.0], [-90.0, 90.0])
  expect last_stroke(part, press(frame: [bed]))?.severity == severity
}

test "an end with next to no straight after its bend grazes with the usual tolerance" {
  (overlap, severity): (F64, Severity?) =
    each((-0.02, none), (0.0, :too_close), (0.002, :too_close), (0.02, :collision))

  // The arc ends 2 mm below the die's top.
  straight = each(0.0, 0.001)
  arm = block("arm", 20.0, -9.0, 50.0, -2.0 - straight + overlap)
  part = folded([straight, 30.0, 30.0], [-90.0, 90.0])
  expect last_stroke(part, press(frame: [arm]))?.severity == severity
}

test "a margin is a straight line, at corners too, and has the usual tolerance" {
  (spare, severity): (F64, Severity?) = each((0.02, none), (0.0, :too_close), (-0.02, :collision))

  // The flat sheet's lower corner is 3 and 4 units from the block's, and then swings away from it.
  unit = each(0.1, 1.0, 10_000.0)
  (left, top) = (100.0 + 0.75 * math.pi + 3.0 * unit, -4.0 * unit)
  frame = [block("bed", left, top - 9.0, left + 9.0, top)]
  found = last_stroke(angle_iron, press(frame: frame, margin: Length(5.0 * unit - spare)))
  expect found?.severity == severity
  expect found is none or found?.cause is some(:meets(_, :margin("bed")))
}

test "a margin doesn't apply to the punch, the die or the sheet itself" {
  machine = press([(0.0, 0.0), (5.0, 10.0), (-5.0, 10.0)], margin: 100_000.0)
  part = folded([45.0, 50.0, 50.0, 45.0], [90.0, 90.0, 90.0])
  expect obstruction(Job { part, machine }, [true, false, true], Setup { bend: 1, back: :a }, :full)
    is none
}

test "flaps that close on each other above a short punch are found" {
  machine = press([(0.0, 0.0), (5.0, 10.0), (-5.0, 10.0)])
  made = [true, false, true]
  setup = Setup { bend: 1, back: each(:a, :b) }
  open = folded([45.0, 50.0, 50.0, 45.0], [90.0, 90.0, 90.0])
  expect obstruction(Job { part: open, machine }, made, setup, :full) is none

  closed = folded([60.0, 50.0, 50.0, 60.0], [90.0, 90.0, 90.0])
  found = obstruction(Job { part: closed, machine }, made, setup, :full)
  expect collision(found) is some(:meets(:straight(0 | 3), :sheet(:straight(0 | 3))))
  expect found?.first_bend == 0 and found?.last_bend == 2
}

test "a bend can't pass through a thin floor" {
  die: Outline = [
    (-9.0, 0.0),
    (-8.0, 0.0),
    (-8.0, -1.0),
    (8.0, -1.0),
    (8.0, 0.0),
    (9.0, 0.0),
    (9.0, -1.5),
    (-9.0, -1.5),
  ]
  found = last_stroke(folded([30.0, 30.0], [120.0]), press(die: die))
  expect collision(found) == :meets(:bend(0), :die)
  expect found is some(hit) and 14.0 < hit.degrees < 16.0
}

// This took minutes when the working bend was swept against the die.
test "a vast bend that slides on the shoulders is judged quickly" {
  var part = folded([2.0, 70_000.0], [24.0])
  part.thickness = 95_000.0
  drawing = Drawing { open_height: 95_000.0, punch: straight_punch, die: vee_die, frame: [] }
  expect collision(last_stroke(part, Machine(drawing))) == :rests_on_arc
}

// The work of a stroke with a plate on the ram, which comes down `gap` beyond the sheet's end.
fn work_beside_plate(gap: F64, extra_corners: Size) -> Int {
  left = 100.0 + 0.75 * math.pi + gap
  var plate = FrameDrawing { ..block("plate", left, -200.0, 300.0, 0.0), on_ram: true }
  plate.outline += List.filled_by(extra_corners, at => (left, -0.1 * F64(at + 1)))
  job = Job { part: angle_iron, machine: press(frame: [plate]) }
  examine(job, [false], Setup { bend: 0, back: :a }, :full).work
}

test "a stroke takes more work if an outline has many corners, or passes close by" {
  plain = work_beside_plate(50.0, 0)
  expect work_beside_plate(50.0, 1000) > 5 * plain
  expect work_beside_plate(0.02, 0) > 5 * plain
}
