// Draws jobs at random, from the tools in src/fixtures.tests.
import random { Rng }
import ./fixtures { block, dies, gooseneck, punches, slot_die, straight_punch, stub_punch, vee_die }
import ./job { Job }
import ./judge { Trial }
import ./machine { BackGauge, Drawing, FingerThickness, FrameDrawing, Machine }
import ./part { Angle, Bend, End, KFactor, Part, Thickness }
import ./stroke { Setup }
import ./units { Coordinate, Length }

// A job as its file would give it.
pub data WorkOrder { part: Part, brake: Drawing }

// Each style is drawn by the function below that has its name.
pub type Style = varied | hooked | bumped | flanged | cramped

// A job in one of these styles, with from `fewest` to `most` bends, no margin and no gauge.
pub fn work_order(edit rng: Rng, styles: [Style], fewest: Size, most: Size) -> WorkOrder {
  bend_count = fewest + rng.below(most - fewest + 1)
  in_style(edit rng, if styles is [only] { only } else { pick(edit rng, styles) }, bend_count)
}

pub fn in_style(edit rng: Rng, style: Style, bend_count: Size) -> WorkOrder {
  match style {
    :varied => varied(edit rng, bend_count)
    :hooked => hooked(edit rng, bend_count)
    :bumped => bumped(edit rng, bend_count)
    :flanged => flanged(edit rng, bend_count)
    :cramped => cramped(edit rng, bend_count)
  }
}

pub fn WorkOrder.with_margin(self, edit rng: Rng) -> WorkOrder {
  WorkOrder { part: @part, brake: Drawing { ..@brake, margin: margin(edit rng) } }
}

pub fn WorkOrder.with_gauge(self, edit rng: Rng) -> WorkOrder {
  WorkOrder { part: @part, brake: Drawing { ..@brake, back_gauge: back_gauge(edit rng) } }
}

pub fn WorkOrder.job(self) -> Job { Job { part: @part, machine: Machine(@brake) } }

pub fn between(edit rng: Rng, low: F64, high: F64) -> F64 { low + (high - low) * rng.float() }

fn pick<T: Copy>(edit rng: Rng, items: [T]) -> T { items[rng.below(items.size)] }

// Half of these are whole, so that faces often line up exactly.
fn measure(edit rng: Rng, low: F64, high: F64) -> F64 {
  exact = between(edit rng, low, high)
  if rng.chance(0.5) { exact.ceil() } else { exact }
}

fn part(edit rng: Rng, bend_count: Size) -> Part {
  up_share = pick(edit rng, [0.0, 0.5, 1.0])  // Parts that curl one way meet themselves.
  bends = List.filled_by(bend_count, _ => {
    (low, high) = pick(edit rng, [(0.0, 90.0), (90.0, 90.0), (60.0, 135.0), (110.0, 179.0)])
    widest = pick(edit rng, [0.0, 2.0, 2.0, 4.0, 12.0])
    Bend {
      angle: Angle(measure(edit rng, low, high)),
      radius: Length(measure(edit rng, 0.0, widest)),
      direction: if rng.chance(up_share) { :up } else { :down },
    }
  })

  straights = List.filled_by(bend_count + 1, _ => {
    (low, high) = pick(edit rng, [
      (0.0, 0.0),
      (0.0, 15.0),
      (10.0, 40.0),
      (10.0, 40.0),
      (20.0, 90.0),
      (20.0, 90.0),
    ])
    Length(measure(edit rng, low, high))
  })

  Part {
    thickness: Thickness(pick(edit rng, [0.05, 0.5, 1.0, 2.0, 4.0])),
    k_factor: KFactor(pick(edit rng, [0.0, 0.33, 0.5, 1.0])),
    straights,
    bends,
  }
}

fn brake(edit rng: Rng, thickness: F64) -> Drawing {
  frame = List.filled_by(rng.below(3), index => {
    (x, y) = (measure(edit rng, -90.0, 90.0), measure(edit rng, -40.0, 90.0))
    (width, height) = (pick(edit rng, [0.01, 6.0, 40.0]), pick(edit rng, [0.01, 6.0]))
    FrameDrawing { ..block("block {index}", x, y, x + width, y + height), on_ram: rng.chance(0.5) }
  })

  die = pick(edit rng, dies)
  open_height = Length(pick(edit rng, [thickness, 10.0, 40.0, 200.0]))
  Drawing { open_height, punch: pick(edit rng, punches), die, frame }
}

// Most parts from `part` are stopped by the tools. These get as far as meeting themselves.
fn curled_part(edit rng: Rng, bend_count: Size) -> Part {
  var curled = part(edit rng, bend_count)
  for edit straight in curled.straights { straight = Length(measure(edit rng, 12.0, 70.0)) }
  for edit bend in curled.bends {
    bend.radius = Length(measure(edit rng, 1.0, 2.0))
    if rng.chance(0.8) { bend.direction = :up }
  }

  curled
}

// Any numbers, in any of the tools.
fn varied(edit rng: Rng, bend_count: Size) -> WorkOrder {
  is_curled = rng.chance(0.5)
  drawn = if is_curled { curled_part(edit rng, bend_count) } else { part(edit rng, bend_count) }
  var tools = brake(edit rng, drawn.thickness)
  if is_curled {
    tools.punch = stub_punch
    tools.die = slot_die
  }

  WorkOrder { part: drawn, brake: tools }
}

// Channels, whose sides often close in over a gooseneck's nose, or over a ledge on the ram.
fn hooked(edit rng: Rng, bend_count: Size) -> WorkOrder {
  var channel = fixtures.folded(
    List.filled_by(bend_count + 1, _ => measure(edit rng, 9.0, 45.0)),
    List.filled_by(bend_count, _ => pick(edit rng, [90.0, 90.0, 90.0, 75.0, -90.0])),
  )

  channel.thickness = Thickness(pick(edit rng, [0.5, 1.5, 2.0, 4.0]))
  height = measure(edit rng, 15.0, 45.0)
  ledge = FrameDrawing { ..block("ledge", -10.0, height, 10.0, height + 1.0), on_ram: true }
  open_height = Length(pick(edit rng, [10.0, 40.0, 100.0]))
  if rng.chance(0.5) {
    WorkOrder {
      part: channel,
      brake: Drawing { open_height, punch: gooseneck, die: vee_die, frame: [] },
    }
  } else {
    WorkOrder {
      part: channel,
      brake: Drawing { open_height, punch: stub_punch, die: vee_die, frame: [ledge] },
    }
  }
}

// Bends that are closer than half a groove's width, many of them at or near the limit of shallow.
fn bumped(edit rng: Rng, bend_count: Size) -> WorkOrder {
  var curve = fixtures.folded(
    List.filled_by(bend_count + 1, _ => measure(edit rng, 0.0, 9.0)),
    List.filled_by(bend_count, _ => pick(edit rng, [
      0.5, 3.0, 3.0, 10.0, 10.01, -3.0, 90.0, 110.0,
    ])),
  )

  for end in [0, bend_count] {
    if rng.chance(0.7) { curve.straights[end] = 50.0 }
  }

  for edit bend in curve.bends { bend.radius = Length(pick(edit rng, [2.0, 2.0, 2.0, 20.0])) }
  WorkOrder { part: curve, brake: brake(edit rng, curve.thickness) }
}

// Mostly square bends either way, whose flanges a gauge can use, under a ram with a low clamp.
fn flanged(edit rng: Rng, bend_count: Size) -> WorkOrder {
  drawn = fixtures.folded(
    List.filled_by(bend_count + 1, _ => measure(edit rng, 8.0, 60.0)),
    List.filled_by(bend_count, _ => pick(edit rng, [90.0, 90.0, -90.0, -90.0, 45.0, -105.0])),
  )

  (x, y) = (measure(edit rng, 10.0, 90.0), measure(edit rng, 25.0, 70.0))
  clamp = FrameDrawing { ..block("clamp", x, y, x + 6.0, y + 6.0), on_ram: true }
  punch = pick(edit rng, [straight_punch, gooseneck])
  open_height = Length(pick(edit rng, [10.0, 40.0]))
  WorkOrder { part: drawn, brake: Drawing { open_height, punch, die: vee_die, frame: [clamp] } }
}

// Between a wall, and an arm that a flat sheet grazes.
fn cramped(edit rng: Rng, bend_count: Size) -> WorkOrder {
  drawn = fixtures.folded(
    List.filled_by(bend_count + 1, _ => F64(8 + rng.below(50))),
    List.filled_by(bend_count, _ => pick(edit rng, [90.0, -90.0, 90.0, 45.0, -60.0, 110.0])),
  )

  wall = F64(30 + rng.below(100))
  frame = [block("wall", wall, -50.0, 200.0, 300.0), block("arm", -90.0, -9.0, -80.0, 0.0)]
  tools = Drawing { open_height: 10.0, punch: straight_punch, die: vee_die, frame }
  WorkOrder { part: drawn, brake: tools }
}

pub fn back_gauge(edit rng: Rng) -> BackGauge {
  heights = List.filled_by(1 + rng.below(4), _ => {
    (low, high) = pick(edit rng, [(0.2, 0.2), (-3.0, 1.0), (-30.0, 0.0), (0.0, 30.0), (4.0, 12.0)])
    Coordinate(if low == high { low } else { measure(edit rng, low, high) })
  })

  BackGauge {
    nearest: Length(pick(edit rng, [0.0, 10.0, 30.0])),
    farthest: Length(pick(edit rng, [50.0, 90.0, 500.0])),
    finger: FingerThickness(pick(edit rng, [2.0, 10.0, 10.0, 25.0])),
    heights,
  }
}

// From less than the tolerance to more than a flange's length.
pub fn margin(edit rng: Rng) -> Length {
  (low, high) = pick(edit rng, [(0.001, 0.03), (0.0, 3.0), (0.0, 10.0), (0.0, 10.0), (10.0, 50.0)])
  Length(measure(edit rng, low, high))
}

// One stroke on a part with up to five bends, most of which are made.
pub fn trial(edit rng: Rng) -> Trial { work_order(edit rng, [:varied], 1, 5).trial(edit rng) }

pub fn bumped_trial(edit rng: Rng) -> Trial {
  work_order(edit rng, [:bumped], 2, 5).trial(edit rng)
}

fn WorkOrder.trial(self, edit rng: Rng) -> Trial {
  bend_count = @part.bends.size
  setup = Setup { bend: rng.below(bend_count), back: pick(edit rng, End.all) }
  made = List.filled_by(bend_count, bend => bend != setup.bend and rng.chance(0.7))
  Trial { part: @part, brake: @brake, made, setup, has_stop: rng.chance(0.3) }
}
