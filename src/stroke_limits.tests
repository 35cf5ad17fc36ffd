// Random strokes seldom come close to anything. These tests look for the ones that do.
import math
import random { Rng }
import ./fixtures { block, mirrored, stub_punch }
import ./judge { Trial, sure_overlap }
import ./machine { Drawing, FrameDrawing, Outline }
import ./motion { Phase }
import ./part { Angle, End }
import ./shop { between }
import ./stroke { Setup }
import ./sweep { Severity }
import ./units { Length }

// A straight at the end needs some length, if the model is to measure a depth at its edge.
fn clear_trial(edit rng: Rng, shortest_end: Length = 1.0) -> Trial {
  loop {
    var trial = shop.trial(edit rng)
    for end in [0, trial.made.size] {
      trial.part.straights[end] = max(trial.part.straights[end], shortest_end)
    }

    if trial.obstruction() is none { return trial }
  }
}

// Adds a wire that's `depth` inside the sheet's outline at one moment of the stroke.
fn Trial.with_wire(self, edit rng: Rng, depth: F64) -> Trial {
  phase = Phase.all[rng.below(3)]
  lay = @lay(match phase {
    :descent => 0.0
    :bending => between(edit rng, 0.0, @angle())
    :retreat => @angle()
  })

  // A corner may touch the wire for just an instant.
  dots = lay.shape(lay.strips[rng.below(lay.strips.size)], depth).dots
  at = rng.below(dots.size)
  share = if rng.chance(0.5) { 0.0 } else { rng.float() }
  spot = dots[at].toward(dots[(at + 1) % dots.size], share)

  on_ram = rng.chance(0.5)
  top = @highest_tip(lay, phase)
  y = spot.y - if on_ram { between(edit rng, lay.tip_height, top) } else { 0.0 }
  var wired = self
  wired.brake.frame.push(FrameDrawing {
    ..block("wire", spot.x, y, spot.x + 1e-4, y + 1e-4),
    on_ram,
  })

  wired
}

test "a wire is found wherever and whenever any of the sheet reaches it" (seed: u64) {
  set_time_limit(120s)
  var rng = random.new(seed)
  trial = clear_trial(edit rng)
  for _ in 0..10 {
    expect trial.with_wire(edit rng, 0.0).obstruction()?.cause is some(:meets(_, :frame("wire")))

    wired = trial.with_wire(edit rng, sure_overlap)
    expect wired.expect_agreement()?.severity == :collision
  }
}

test "a wire is found wherever a sheet that ends in a bend reaches it" (seed: u64) {
  set_time_limit(120s)
  var rng = random.new(seed), trial = clear_trial(edit rng, 0.0)
  while trial.part.straights[0] > 0.0 and trial.part.straights[trial.made.size] > 0.0 {
    trial = clear_trial(edit rng, 0.0)
  }

  for _ in 0..30 {
    expect trial.with_wire(edit rng, 0.0).obstruction()?.cause is some(:meets(_, :frame("wire")))
  }
}

test "a margin finds a wire that's been moved that far from the sheet, in any direction" (
  seed: u64,
) {
  set_time_limit(120s)
  var rng = random.new(seed)
  trial = clear_trial(edit rng)
  for _ in 0..10 {
    var wired = trial.with_wire(edit rng, 0.0)
    (margin, heading) = (shop.margin(edit rng), between(edit rng, 0.0, math.tau))
    wire = wired.brake.frame.pop() else panic("there's a wire")
    outline: Outline =
      wire.outline.map(((x, y)) => (x + margin * heading.cos(), y + margin * heading.sin()))
    wired.brake = Drawing { ..wired.brake, frame: [FrameDrawing { ..wire, outline }], margin }
    expect wired.expect_agreement()?.cause is some(:meets(_, :margin("wire")))
  }
}

type Knob = straight(Size) | angle(Size) | radius | open_height | margin

fn Trial.turned(self, knob: Knob, share: F64) -> Trial {
  var trial = self
  edit part = trial.part
  match knob {
    :straight(index) => {
      goal = if part.straights[index] > 40.0 { 1.0 } else { 200.0 }
      part.straights[index] = Length(mix(part.straights[index], goal, share))
    }
    :angle(index) => part.bends[index].angle = Angle(mix(part.bends[index].angle, 178.9, share))
    :radius =>
      part.bends[@setup.bend].radius = Length(mix(part.bends[@setup.bend].radius, 30.0, share))
    :open_height => trial.brake.open_height = Length(mix(@brake.open_height, 300.0, share))
    :margin => trial.brake.margin = Length(mix(@brake.margin, 300.0, share))
  }

  trial
}

fn mix(from: F64, to: F64, share: F64) -> F64 { from + (to - from) * share }

// Finds two trials that barely differ, of which only the first has an answer that's accepted.
fn Trial.threshold(self, knob: Knob, accepts: fn(Severity?) -> Bool) -> (Trial, Trial) {
  var near = 0.0, far = 1.0
  for _ in 0..20 {
    middle = (near + far) / 2.0
    if accepts(@turned(knob, middle).obstruction()?.severity) {
      near = middle
    } else {
      far = middle
    }
  }

  (@turned(knob, near), @turned(knob, far))
}

// Returns false if the knob that it draws never leads to a collision.
fn try_a_limit(edit rng: Rng) -> Bool {
  trial = clear_trial(edit rng)
  bend = rng.below(trial.made.size)
  knobs: List<Knob> = [
    :straight(bend),
    :straight(bend + 1),
    :angle(bend),
    :angle(trial.setup.bend),
    :radius,
    :open_height,
  ]
  knob = knobs[rng.below(knobs.size)]
  if trial.turned(knob, 1.0).obstruction()?.severity != :collision { return false }
  expect_tight_limit(trial, knob)
  true
}

// Turns a knob of a clear stroke until it collides, and checks each side of each change of answer.
fn expect_tight_limit(trial: Trial, knob: Knob) {
  (last_clear, first_unclear) = trial.threshold(knob, severity => severity is none)
  (last_unsure, first_hit) = trial.threshold(knob, severity => severity != :collision)
  for each_side in [last_clear, first_unclear, last_unsure] { _ = each_side.expect_agreement() }

  // The slightest collision shows the moment at which the others come closest.
  hit = first_hit.expect_agreement() else panic("the bisection keeps a collision")
  for (nearby, allowed) in [(last_clear, 0.0), (last_unsure, sure_overlap)] {
    degrees = hit.degrees / first_hit.angle() * nearby.angle()
    expect nearby.overlap(degrees, hit.phase, allowed) == none
  }
}

test "the answer changes within the tolerance of where the model touches" (seed: u64) {
  set_time_limit(120s)
  var rng = random.new(seed)
  while not try_a_limit(edit rng) {}
}

test "a margin is only too large if the model comes within the tolerance of it" (seed: u64) {
  set_time_limit(120s)
  var rng = random.new(seed), trial = clear_trial(edit rng)
  while trial.turned(:margin, 1.0).obstruction() is none { trial = clear_trial(edit rng) }
  expect_tight_limit(trial, :margin)
}

// A groove of any shape, with up to five corners on each side below its top edge.
fn any_die(edit rng: Rng) -> Outline {
  var half: Outline = [(10.0, 0.0), (15.0, 0.0), (15.0, -90.0)]
  for _ in 0..1 + rng.below(5) {
    (x, y) = half[0]
    half.insert(0, (x * between(edit rng, 0.6, 1.0), between(edit rng, max(-80.0, y - 4.0), -0.01)))
  }

  mirrored([(0.0, -85.0)] + half)
}

// One bend with long legs, that clears a groove of any shape.
fn clear_angle_iron(edit rng: Rng) -> Trial {
  loop {
    var part = fixtures.folded([60.0, 60.0], [between(edit rng, 1.0, 170.0)])
    part.bends[0].radius = Length(between(edit rng, 1.0, 4.0))
    brake = Drawing { open_height: 2.0, punch: stub_punch, die: any_die(edit rng), frame: [] }
    trial = Trial {
      part,
      brake,
      made: [false],
      setup: Setup { bend: 0, back: End.all[rng.below(2)] },
    }

    if trial.expect_agreement() is none { return trial }
  }
}

test "a leg is only too short if it comes off the corner that it lies on" (seed: u64) {
  set_time_limit(120s)
  var rng = random.new(seed)
  expect_tight_limit(clear_angle_iron(edit rng), :straight(0))
}

test "a radius is only too large if the die misses the legs by more than a graze" (seed: u64) {
  set_time_limit(120s)
  var rng = random.new(seed), trial = clear_angle_iron(edit rng)
  while trial.turned(:radius, 1.0).obstruction() is none { trial = clear_angle_iron(edit rng) }
  expect_tight_limit(trial, :radius)
}
