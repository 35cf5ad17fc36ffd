// Tools and parts that several modules' tests share.
import ./machine { Drawing, FrameDrawing, Machine, Outline }
import ./part { Bend, Part }
import ./units { Length }

// A blade 10 mm thick, with a 53° point.
pub const straight_punch: Outline = [
  (0.0, 0.0),
  (5.0, 10.0),
  (5.0, 120.0),
  (-5.0, 120.0),
  (-5.0, 10.0),
]

// A block 30 mm wide and 60 mm tall, with a 67° groove that's 16 mm wide.
pub const vee_die: Outline = [
  (-15.0, 0.0),
  (-8.0, 0.0),
  (0.0, -12.0),
  (8.0, 0.0),
  (15.0, 0.0),
  (15.0, -60.0),
  (-15.0, -60.0),
]

pub fn press(
  punch: Outline = straight_punch,
  die: Outline = vee_die,
  frame: [FrameDrawing] = [],
  margin: Length = 0.0,
) -> Machine {
  Machine(Drawing { open_height: 10.0, punch, die, frame, margin })
}

// A part that's 2 mm thick, with 2 mm radii. A negative angle is a bend down.
pub fn folded(straights: [F64], angles: [F64]) -> Part {
  bends = angles.map(angle => {
    Bend { angle: angle.abs(), radius: 2.0, direction: if angle > 0.0 { :up } else { :down } }
  })

  Part { thickness: 2.0, k_factor: 0.5, straights: straights.map(length => Length(length)), bends }
}

pub fn block(name: Str, left: F64, bottom: F64, right: F64, top: F64) -> FrameDrawing {
  outline: Outline = [(left, bottom), (right, bottom), (right, top), (left, top)]
  FrameDrawing { name, on_ram: false, outline }
}
