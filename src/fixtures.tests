// Every tool that tests share, and short ways to write a machine or a part. Nothing here is drawn
// at random. src/shop.tests does that.
import ./machine { Drawing, FrameDrawing, Machine, Outline }
import ./part { Bend, Part }
import ./units { Length }

// Completes an outline from its back half.
pub fn mirrored(half: Outline) -> Outline { half + half.reversed().map(((x, y)) => (-x, y)) }

// A blade 10 mm thick, with a 53° point.
pub const straight_punch: Outline = [
  (0.0, 0.0),
  (5.0, 10.0),
  (5.0, 120.0),
  (-5.0, 120.0),
  (-5.0, 10.0),
]

pub const gooseneck: Outline = [
  (0.0, 0.0),
  (3.0, 5.0),
  (25.0, 32.0),
  (25.0, 70.0),
  (-8.0, 100.0),
  (-8.0, 70.0),
  (14.0, 50.0),
  (14.0, 32.0),
  (-3.0, 8.0),
]

// The punch of examples/gooseneck.json.
pub const deep_gooseneck: Outline = [
  (0.0, 0.0),
  (50.0, 54.0),
  (50.0, 120.0),
  (-8.0, 120.0),
  (-8.0, 105.0),
  (35.0, 85.0),
  (35.0, 52.0),
  (-3.0, 6.0),
]

// Flaps can meet above this one, and it fits into any bend with a radius of 1 mm or more.
pub const stub_punch: Outline = mirrored([(0.0, 0.0), (0.1, 1.0)])

pub const punches: List<Outline> = [
  straight_punch,
  gooseneck,
  stub_punch,
  mirrored([(0.0, 0.0), (0.2, 2.0), (0.2, 150.0)]),    // a blade
  mirrored([(0.0, 0.0), (20.0, 20.0), (20.0, 60.0)]),  // a right angle
  // A round nose.
  mirrored([(0.0, 0.0), (1.0, 0.27), (1.73, 1.0), (2.0, 2.0), (2.0, 40.0), (12.0, 50.0)]),
]

// A block 30 mm wide and 60 mm tall, with a 67° groove that's 16 mm wide.
pub const vee_die: Outline = [
  (-15.0, 0.0),
  (-8.0, 0.0),
  (0.0, -12.0),
  (8.0, 0.0),
  (15.0, 0.0),
  (15.0, -60.0),
  (-15.0, -60.0),
]

pub const wide_die: Outline = mirrored([(0.0, -22.0), (20.0, 0.0), (45.0, 0.0), (45.0, -40.0)])

// This is deep enough for acute bends.
pub const slot_die: Outline =
  mirrored([(6.0, -400.0), (6.0, -1.0), (7.0, 0.0), (9.0, 0.0), (9.0, -410.0)])

// A slot at the bottom of a wide recess, where a short leg ends up well below the die's top.
pub const stepped_die: Outline =
  mirrored([(5.0, -60.0), (5.0, -10.0), (12.0, -10.0), (12.0, 0.0), (15.0, 0.0), (15.0, -70.0)])

pub const dies: List<Outline> = [
  vee_die,
  // Rounded shoulders, so that the legs roll from corner to corner.
  mirrored([(0.0, -14.0), (7.5, -1.2), (8.5, -0.3), (10.0, 0.0), (15.0, 0.0), (15.0, -60.0)]),
  wide_die,
  slot_die,
  stepped_die,
  // A shallow floor.
  mirrored([(6.0, -3.0), (8.0, 0.0), (12.0, 0.0), (12.0, -20.0)]),
  // A ridge in the groove.
  mirrored([(0.0, -4.0), (5.0, -11.0), (9.0, 0.0), (14.0, 0.0), (14.0, -30.0)]),
  // A narrow V with knife edges, on a wide foot.
  mirrored([(0.0, -9.0), (3.0, 0.0), (4.0, -25.0), (40.0, -25.0), (40.0, -35.0)]),
  // A second groove behind the first.
  vee_die[..4]
    + [(12.0, 0.0), (20.0, -9.0), (28.0, 0.0), (31.0, 0.0), (31.0, -60.0), (-15.0, -60.0)],
]

pub fn press(
  punch: Outline = straight_punch,
  die: Outline = vee_die,
  frame: [FrameDrawing] = [],
  margin: Length = 0.0,
) -> Machine {
  Machine(Drawing { open_height: 10.0, punch, die, frame, margin })
}

// A part that's 2 mm thick, with 2 mm radii. A negative angle is a bend down.
pub fn folded(straights: [F64], angles: [F64]) -> Part {
  bends = angles.map(angle => {
    Bend { angle: angle.abs(), radius: 2.0, direction: if angle > 0.0 { :up } else { :down } }
  })

  Part { thickness: 2.0, k_factor: 0.5, straights: straights.map(length => Length(length)), bends }
}

pub fn block(name: Str, left: F64, bottom: F64, right: F64, top: F64) -> FrameDrawing {
  outline: Outline = [(left, bottom), (right, bottom), (right, top), (left, top)]
  FrameDrawing { name, on_ram: false, outline }
}

// Its sides close in over a ledge on the ram, whichever end is in.
pub const shallow_channel: Part = folded([20.0, 30.0, 20.0], [90.0, 90.0])

pub fn ledge(reach: F64) -> FrameDrawing {
  FrameDrawing { ..block("ledge", -reach, 30.0, reach, 31.0), on_ram: true }
}
