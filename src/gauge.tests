// These cases are worked by hand, to lie at the edge of each rule.
import ./fixtures { block, folded, press }
import ./machine { FrameDrawing, Heights }
import ./part { Part }

fn at(heights: Heights) -> BackGauge {
  BackGauge { nearest: 0.0, farthest: 500.0, finger: 10.0, heights }
}

// Sets the gauge for the last bend, with the others made and end A in.
fn last_setting(part: Part, gauge: BackGauge, frame: [FrameDrawing] = []) -> Setting? {
  bend = part.bends.size - 1
  made = List.filled_by(part.bends.size, other => other < bend)
  setting(Job { part, machine: press(frame: frame) }, gauge, made, Setup { bend, back: :a }).found
}

// Its end is 27.356 mm behind the punch.
const angle_bar: Part = folded([25.0, 60.0], [90.0])

// Its flange hangs 46.356 mm behind the punch, from y = -2 down to -27.
const zed: Part = folded([25.0, 40.0, 60.0], [-90.0, 90.0])

test "the first listed height that works is used" {
  expect last_setting(angle_bar, at([15.0, -5.0, 0.2]))
    == Setting { position: 27.36, height: -5.0, back_off: 1 }
  expect last_setting(angle_bar, at([15.0, -12.0])) is none
}

test "the sheet has to meet the face half a millimeter from its corners" {
  (height, works) = each((1.5, true), (1.51, false), (-9.5, true), (-9.51, false))
  expect (last_setting(angle_bar, at([height])) is not none) == works
}

// Over half a millimeter, a slope of 1.146° comes to 0.01 mm.
test "a flange may lean by just a little" {
  (angle, works) = each((88.86, true), (88.85, false), (91.14, true), (91.15, false))
  part = folded([40.0, 60.0, 60.0], [angle, 90.0])
  expect (last_setting(part, at([15.0])) is not none) == works
}

// Its flange stands 46.356 mm behind the punch, and has a lip that runs backward, 25 mm up.
fn lipped() -> Part {
  var part = folded([10.0, 21.0, 40.0, 60.0], [-90.0, 90.0, 90.0])
  part.bends[0].radius = 0.0
  part
}

test "sheet that's level with the finger's top stops it" {
  expect last_setting(lipped(), at([15.0])) is none
  expect last_setting(lipped(), at([14.99]))?.position == 46.36
}

test "a height has to work both as it's listed and as it's printed" {
  expect last_setting(angle_bar, at([1.504])) is none
  expect last_setting(angle_bar, at([1.496]))?.height == 1.5
  expect last_setting(angle_bar, at([-0.004])) is some(found) and found.height.to_fixed(2) == "0.00"

  // At 14.996 it would pass under the lip, and at 15.00 it wouldn't.
  expect last_setting(lipped(), at([14.996])) is none
}

test "the finger mustn't hit or graze the die's top or its back" {
  (straight, height, works) = each(
    (10.0, 0.03, true),
    (10.0, 0.0, false),
    (10.0, -5.0, false),
    (12.644, -5.0, false),
    (12.674, -5.0, true),
  )

  expect (last_setting(folded([straight, 60.0], [90.0]), at([height])) is not none) == works
}

test "a tall finger mustn't reach the punch's flank" {
  (straight, works) = each((2.644, false), (2.674, true))
  gauge = BackGauge { ..at([0.2]), finger: 30.0 }
  expect (last_setting(folded([straight, 60.0], [90.0]), gauge) is not none) == works
}

fn clamp(bottom: F64, right: F64) -> FrameDrawing {
  FrameDrawing { ..block("clamp", 20.0, bottom, right, bottom + 1.0), on_ram: true }
}

// The tip touches the sheet at y = 2, and ends up at 4√2 - 10. The finger's top is at 10.2.
test "what's on the ram has to clear the finger where it is at the time" {
  (bottom, right, works) = each(
    (8.2, 28.0, false),    // It grazes the finger as the punch touches the sheet.
    (8.23, 28.0, true),    // By the time that it's lower, the finger has backed off.
    (8.23, 28.36, false),  // But not far enough.
    (14.543, 90.0, false),
    (14.573, 90.0, true),
    (-10.8, 28.0, false),  // It's only level with the finger at the open height.
    (-10.83, 28.0, true),
  )

  expect (last_setting(angle_bar, at([0.2]), [clamp(bottom, right)]) is not none) == works
}

test "the finger passes between fixed parts of the frame" {
  frame = [block("back gauge", 40.0, -50.0, 90.0, 50.0)]
  expect last_setting(angle_bar, at([0.2]), frame)?.position == 27.36
}

// Its lower corner gets 7.96 mm farther back before it rises past the finger.
test "a hanging flange swings out, so the finger backs off farther" {
  expect last_setting(zed, at([-12.0])) == Setting { position: 46.36, height: -12.0, back_off: 8 }
}

test "the range applies to the printed position, and includes its ends" {
  (nearest, farthest, works) =
    each((46.36, 54.36, true), (46.361, 500.0, false), (0.0, 54.359, false))

  expect (last_setting(zed, BackGauge { ..at([-12.0]), nearest, farthest }) is not none) == works
}

type Distance = Int where 1 <= it <= 1_000_000

test "the least back-off is found, however large" (least: Distance) {
  var spent = 0
  hit = Approach { severity: :collision, time: 1.5 }
  expect least == least_back_off(edit spent, distance => {
    Counted { found: if distance < least { hit } else { none }, work: 0 }
  })
}
