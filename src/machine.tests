import ./fixtures { press, straight_punch, vee_die }

test "the groove is found wherever the outline starts, and whichever way it runs" {
  start = each(0..vee_die.size)
  var outline = vee_die[start..] + vee_die[..start]
  if each(false, true) { outline.reverse() }
  if each(false, true) { outline.push(outline[0]) }
  expect press(die: outline).groove == [point(8.0, 0.0), point(0.0, -12.0)]
}

test "a die may have other grooves" {
  die: Outline = [
    (-9.0, 0.0),
    (-4.0, 0.0),
    (-4.0, -6.0),
    (4.0, -6.0),
    (4.0, 0.0),
    (10.0, 0.0),
    (15.0, -5.0),
    (20.0, 0.0),
    (20.0, -30.0),
    (-9.0, -30.0),
  ]
  expect press(die: die).groove == [point(4.0, 0.0), point(4.0, -6.0)]
}

fn moved(outline: Outline, across: F64, up: F64) -> Outline {
  outline.map(((x, y)) => (x + across, y + up))
}

test "a die in the wrong place is refused" {
  expect press(die: moved(vee_die, 0.0, each(1.0, -1.0))) fails BadOutline { flaw: :above_zero, .. }
  expect press(die: moved(vee_die, 1.0, 0.0)) fails BadOutline { flaw: :uneven_groove, .. }
  expect press(die: moved(vee_die, each(10.0, 50.0, -50.0), 0.0)) fails BadOutline {
    flaw: :no_groove,
    ..,
  }
}

test "a punch whose tip is out of place is refused" {
  (across, up) = each((1.0, 0.0), (0.0, 1.0), (0.0, -1.0), (5.0, -10.0))
  expect press(punch: moved(straight_punch, across, up)) fails BadOutline {
    field: "punch",
    flaw: :no_tip,
  }
}

test "an outline has to be a solid shape" {
  expect press(punch: straight_punch[..each(0..3)]) fails BadOutline { flaw: :no_area, .. }
  outline: Outline = [(50.0, 0.0), (60.0, 9.0), (60.0, 0.0), (50.0, 5.0)]
  expect press(frame: [FrameDrawing { name: "post", on_ram: false, outline }]) fails BadOutline {
    field: "frame[0]",
    flaw: :crossed,
  }
}

fn with_frame(outline: Outline) -> Machine {
  press(frame: [FrameDrawing { name: "post", on_ram: false, outline }])
}

// Such a frame was once taken for hollow, so a sheet inside it got a plan.
test "an outline that goes around twice is refused" {
  square: Outline = [(-900.0, -900.0), (900.0, -900.0), (900.0, 900.0), (-900.0, 900.0)]
  expect with_frame(square + square) fails BadOutline { field: "frame[0]", flaw: :touching }
  expect press(die: vee_die + vee_die) fails BadOutline { field: "die", flaw: :touching }
}

test "an outline can't cross itself at a corner" {
  var outline: Outline = [(50.0, 0.0), (70.0, 20.0), (70.0, -10.0), (55.0, 5.0), (50.0, 10.0)]
  if each(false, true) { outline.insert(1, (55.0, 5.0)) }
  expect with_frame(outline) fails BadOutline { flaw: :touching, .. }
}

test "an outline may have a corner in the middle of a side" {
  outline: Outline = [(50.0, 0.0), (55.0, 0.0), (60.0, 0.0), (60.0, 9.0)]
  expect with_frame(outline).frame[0].shape.corners.size == 4
}

test "a groove has to come back up, and can't be undercut" {
  one_shoulder: Outline = [(0.0, -12.0), (8.0, 0.0), (0.0, -60.0)]
  dovetail: Outline = [
    (-15.0, 0.0),
    (-8.0, 0.0),
    (-9.0, -12.0),
    (9.0, -12.0),
    (8.0, 0.0),
    (15.0, 0.0),
    (0.0, -60.0),
  ]
  expect press(die: each(one_shoulder, dovetail)) fails BadOutline { flaw: :no_groove, .. }
}
