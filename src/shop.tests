// Draws jobs at random, from the tools in src/fixtures.tests.
import random { Rng }
import ./fixtures { block, dies, gooseneck, punches, slot_die, straight_punch, stub_punch, vee_die }
import ./judge { Trial }
import ./machine { BackGauge, Drawing, FingerThickness, FrameDrawing, Outline }
import ./part { Angle, Bend, End, KFactor, Part, Thickness }
import ./stroke { Setup }
import ./units { Coordinate, Length }

pub fn between(edit rng: Rng, low: F64, high: F64) -> F64 { low + (high - low) * rng.float() }

fn pick<T: Copy>(edit rng: Rng, items: [T]) -> T { items[rng.below(items.size)] }

// Half of these are whole, so that faces often line up exactly.
fn measure(edit rng: Rng, low: F64, high: F64) -> F64 {
  exact = between(edit rng, low, high)
  if rng.chance(0.5) { exact.ceil() } else { exact }
}

fn part(edit rng: Rng, bend_count: Size) -> Part {
  up_share = pick(edit rng, [0.0, 0.5, 1.0])  // Parts that curl one way meet themselves.
  bends = List.filled_by(bend_count, _ => {
    (low, high) = pick(edit rng, [(0.0, 90.0), (90.0, 90.0), (60.0, 135.0), (110.0, 179.0)])
    widest = pick(edit rng, [0.0, 2.0, 2.0, 4.0, 12.0])
    Bend {
      angle: Angle(measure(edit rng, low, high)),
      radius: Length(measure(edit rng, 0.0, widest)),
      direction: if rng.chance(up_share) { :up } else { :down },
    }
  })

  straights = List.filled_by(bend_count + 1, _ => {
    (low, high) = pick(edit rng, [
      (0.0, 0.0),
      (0.0, 15.0),
      (10.0, 40.0),
      (10.0, 40.0),
      (20.0, 90.0),
      (20.0, 90.0),
    ])
    Length(measure(edit rng, low, high))
  })

  Part {
    thickness: Thickness(pick(edit rng, [0.05, 0.5, 1.0, 2.0, 4.0])),
    k_factor: KFactor(pick(edit rng, [0.0, 0.33, 0.5, 1.0])),
    straights,
    bends,
  }
}

fn brake(edit rng: Rng, thickness: F64) -> Drawing {
  frame = List.filled_by(rng.below(3), index => {
    (x, y) = (measure(edit rng, -90.0, 90.0), measure(edit rng, -40.0, 90.0))
    (width, height) = (pick(edit rng, [0.01, 6.0, 40.0]), pick(edit rng, [0.01, 6.0]))
    FrameDrawing { ..block("block {index}", x, y, x + width, y + height), on_ram: rng.chance(0.5) }
  })

  die = pick(edit rng, dies)
  open_height = Length(pick(edit rng, [thickness, 10.0, 40.0, 200.0]))
  Drawing { open_height, punch: pick(edit rng, punches), die, frame }
}

// Most parts from `part` are stopped by the tools. These get as far as meeting themselves.
fn curled_part(edit rng: Rng, bend_count: Size) -> Part {
  var curled = part(edit rng, bend_count)
  for edit straight in curled.straights { straight = Length(measure(edit rng, 12.0, 70.0)) }
  for edit bend in curled.bends {
    bend.radius = Length(measure(edit rng, 1.0, 2.0))
    if rng.chance(0.8) { bend.direction = :up }
  }

  curled
}

pub fn part_and_brake(edit rng: Rng, bend_count: Size) -> (Part, Drawing) {
  is_curled = rng.chance(0.5)
  drawn = if is_curled { curled_part(edit rng, bend_count) } else { part(edit rng, bend_count) }
  var tools = brake(edit rng, drawn.thickness)
  if is_curled {
    tools.punch = stub_punch
    tools.die = slot_die
  }

  (drawn, tools)
}

// Channels, whose sides often close in over a gooseneck's nose, or over a ledge on the ram.
pub fn hooked_part_and_brake(edit rng: Rng, bend_count: Size) -> (Part, Drawing) {
  var hooked = fixtures.folded(
    List.filled_by(bend_count + 1, _ => measure(edit rng, 9.0, 45.0)),
    List.filled_by(bend_count, _ => pick(edit rng, [90.0, 90.0, 90.0, 75.0, -90.0])),
  )

  hooked.thickness = Thickness(pick(edit rng, [0.5, 1.5, 2.0, 4.0]))
  height = measure(edit rng, 15.0, 45.0)
  ledge = FrameDrawing { ..block("ledge", -10.0, height, 10.0, height + 1.0), on_ram: true }
  open_height = Length(pick(edit rng, [10.0, 40.0, 100.0]))
  if rng.chance(0.5) {
    (hooked, Drawing { open_height, punch: gooseneck, die: vee_die, frame: [] })
  } else {
    (hooked, Drawing { open_height, punch: stub_punch, die: vee_die, frame: [ledge] })
  }
}

// Bends that are closer than half a groove's width, many of them at or near the limit of shallow.
pub fn bumped_part_and_brake(edit rng: Rng, bend_count: Size) -> (Part, Drawing) {
  var bumped = fixtures.folded(
    List.filled_by(bend_count + 1, _ => measure(edit rng, 0.0, 9.0)),
    List.filled_by(bend_count, _ => pick(edit rng, [
      0.5, 3.0, 3.0, 10.0, 10.01, -3.0, 90.0, 110.0,
    ])),
  )

  for end in [0, bend_count] {
    if rng.chance(0.7) { bumped.straights[end] = 50.0 }
  }

  for edit bend in bumped.bends { bend.radius = Length(pick(edit rng, [2.0, 2.0, 2.0, 20.0])) }
  (bumped, brake(edit rng, bumped.thickness))
}

pub fn back_gauge(edit rng: Rng) -> BackGauge {
  heights = List.filled_by(1 + rng.below(4), _ => {
    (low, high) = pick(edit rng, [(0.2, 0.2), (-3.0, 1.0), (-30.0, 0.0), (0.0, 30.0), (4.0, 12.0)])
    Coordinate(if low == high { low } else { measure(edit rng, low, high) })
  })

  BackGauge {
    nearest: Length(pick(edit rng, [0.0, 10.0, 30.0])),
    farthest: Length(pick(edit rng, [50.0, 90.0, 500.0])),
    finger: FingerThickness(pick(edit rng, [2.0, 10.0, 10.0, 25.0])),
    heights,
  }
}

// From less than the tolerance to more than a flange's length.
pub fn margin(edit rng: Rng) -> Length {
  (low, high) = pick(edit rng, [(0.001, 0.03), (0.0, 3.0), (0.0, 10.0), (0.0, 10.0), (10.0, 50.0)])
  Length(measure(edit rng, low, high))
}

// Mostly square bends either way, whose flanges a gauge can use, under a ram with a low clamp.
pub fn flanged_part_and_brake(edit rng: Rng, bend_count: Size) -> (Part, Drawing) {
  flanged = fixtures.folded(
    List.filled_by(bend_count + 1, _ => measure(edit rng, 8.0, 60.0)),
    List.filled_by(bend_count, _ => pick(edit rng, [90.0, 90.0, -90.0, -90.0, 45.0, -105.0])),
  )

  (x, y) = (measure(edit rng, 10.0, 90.0), measure(edit rng, 25.0, 70.0))
  clamp = FrameDrawing { ..block("clamp", x, y, x + 6.0, y + 6.0), on_ram: true }
  punch = pick(edit rng, [straight_punch, gooseneck])
  open_height = Length(pick(edit rng, [10.0, 40.0]))
  (flanged, Drawing { open_height, punch, die: vee_die, frame: [clamp] })
}

// One stroke on a part with up to five bends, most of which are made.
pub fn trial(edit rng: Rng) -> Trial {
  bend_count = 1 + rng.below(5)
  (drawn, tools) = part_and_brake(edit rng, bend_count)
  trial_on(edit rng, drawn, tools)
}

pub fn bumped_trial(edit rng: Rng) -> Trial {
  (drawn, tools) = bumped_part_and_brake(edit rng, 2 + rng.below(4))
  trial_on(edit rng, drawn, tools)
}

fn trial_on(edit rng: Rng, drawn: Part, tools: Drawing) -> Trial {
  bend_count = drawn.bends.size
  setup = Setup { bend: rng.below(bend_count), back: pick(edit rng, End.all) }
  made = List.filled_by(bend_count, bend => bend != setup.bend and rng.chance(0.7))
  Trial { part: drawn, brake: tools, made, setup, has_stop: rng.chance(0.3) }
}
