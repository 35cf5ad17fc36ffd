// Compares the stroke check with the plain model, on generated parts and machines.
import random
import ./fixtures { block, gooseneck, straight_punch, vee_die }
import ./judge { Trial }
import ./machine { Drawing, FrameDrawing, Outline }
import ./part { Bend, Direction, End, Part }
import ./shop
import ./stroke { Obstruction, Setup }
import ./units { Length }

type Degrees = Int where 5 <= it <= 110
type Millimeters = Int where 0 <= it <= 50
type Small = Int where 0 <= it <= 3

data Fold {
  degrees: Degrees,
  radius: Small,
  direction: Direction,
  straight: Millimeters,
  is_made: Bool,
}

data Scene {
  folds: [Fold; 4],
  first_straight: Millimeters,
  half_millimeters_thick: Small,
  working: Small,
  back: End,
  has_gooseneck: Bool,
  post_x: Millimeters,
  post_y: Millimeters,
  is_post_on_ram: Bool,
}

fn Scene.punch(self) -> Outline {
  if @has_gooseneck { gooseneck } else { straight_punch }
}

fn Scene.post(self) -> FrameDrawing {
  (x, y) = (F64(@post_x) + 25.0, F64(@post_y) * 2.0 - 30.5)
  FrameDrawing { ..block("post", x, y, x + 6.0, y + 6.0), on_ram: @is_post_on_ram }
}

fn Scene.trial(self) -> Trial {
  part = Part {
    thickness: F64(@half_millimeters_thick + 1) / 2.0,
    k_factor: 0.4,
    straights: [Length(F64(@first_straight + 6))]
      + @folds.map(fold => Length(F64(fold.straight + 6))),
    bends: @folds.map(fold => {
      Bend { angle: F64(fold.degrees), radius: F64(fold.radius), direction: fold.direction }
    }),
  }

  Trial {
    part,
    brake: Drawing { open_height: 10.0, punch: @punch(), die: vee_die, frame: [@post()] },
    made: List.filled_by(4, bend => bend != @working and @folds[bend].is_made),
    setup: Setup { bend: @working, back: @back },
  }
}

test "a clear stroke is clear in the model, and a collision is there too" (scene: Scene) {
  set_time_limit(120s)
  _ = scene.trial().expect_agreement()
}

// Generated scenes lean toward shallow bends, whose flaps seldom reach anything.
test "a stroke's check agrees with the model for parts with steep bends" (drawn: Scene, seed: u64) {
  set_time_limit(120s)
  var scene = drawn, rng = random.new(seed)
  for edit fold in scene.folds {
    fold.degrees = 70 + rng.below(41)
    fold.straight = 6 + rng.below(35)
    fold.is_made = rng.below(5) > 0
  }

  _ = scene.trial().expect_agreement()
}

test "a stroke's check agrees with the model for any tools, open height and angle" (seed: u64) {
  set_time_limit(120s)
  var rng = random.new(seed)
  for _ in 0..10 { _ = shop.trial(edit rng).expect_agreement() }
}

test "with a margin, a stroke's check agrees with the model, and its collisions stay" (seed: u64) {
  set_time_limit(120s)
  var rng = random.new(seed)
  for _ in 0..10 {
    var trial = shop.trial(edit rng)
    trial.brake.margin = shop.margin(edit rng)
    _ = trial.expect_agreement()
    expect_stays(trial)
  }
}

test "with close, shallow bends, a stroke's check agrees with the model, and its collisions stay" (
  seed: u64,
) {
  set_time_limit(120s)
  var rng = random.new(seed)
  for _ in 0..10 {
    trial = shop.bumped_trial(edit rng)
    _ = trial.expect_agreement()
    expect_stays(trial)
  }
}

fn kind_of_answer(trial: Trial, answer: Obstruction?) -> Text {
  found = answer else return if trial.angle() > 150.0 { "clear and acute" } else { "clear" }
  if found.severity is :too_close { return "close call" }
  match found.cause {
    :meets(_, :punch) => "punch in {found.phase}"
    :meets(section, :die) => if section == :bend(trial.setup.bend) { "groove" } else { "die" }
    :meets(_, :frame(_) | :margin(_)) => "frame in {found.phase}"
    :meets(_, :sheet(_)) => "sheet"
    :slips(_) => "slip in {found.phase}"
    :shallow_bend(_) => panic("that's a close call")
    :rests_on_arc => "arc"
  }
}

// Otherwise the tests that draw from the shop could pass without trying much.
test "the shop's strokes get every kind of answer" {
  set_time_limit(120s)
  var rng = random.new(1), kinds = Map<Text, Int>()
  for _ in 0..3000 {
    trial = shop.trial(edit rng)
    kinds.increment(kind_of_answer(trial, trial.expect_agreement()))
  }

  common = kinds.keys().filter(kind => kinds[kind] >= 5 and kind != "close call")
  expect common.sorted().join(", ")
    == "arc, clear, clear and acute, die, frame in bending, frame in descent, frame in retreat, "
      + "groove, punch in bending, punch in descent, punch in retreat, sheet, slip in bending, "
      + "slip in descent"
}

test "of the shop's strokes with close, shallow bends, many are spared and many ruled out" {
  set_time_limit(120s)
  var rng = random.new(1), spared = 0, ruled_out = 0
  for _ in 0..1000 {
    trial = shop.bumped_trial(edit rng)
    found = trial.expect_agreement() else continue
    if found.cause is :shallow_bend(_) { spared += 1 }
    if found.cause is :slips(end) and trial.flattened(end).made != trial.made { ruled_out += 1 }
  }

  expect spared >= 30 and ruled_out >= 10
}

test "a collision stays, whatever is done to the bends that it doesn't depend on" (scene: Scene) {
  expect_stays(scene.trial())
}

test "with any of the shop's tools, a collision stays whatever is done to other bends" (seed: u64) {
  var rng = random.new(seed)
  expect_stays(shop.trial(edit rng))
}

fn expect_stays(take given: Trial) {
  var trial = given
  found = trial.obstruction() else return
  for changes in 0..1 << trial.made.size {
    for bend in 0..trial.made.size {
      if bend < found.first_bend or bend > found.last_bend {
        trial.made[bend] = ((changes >> bend) & 1) == 1
      }
    }

    expect trial.obstruction() is some(still)
      and (still.severity is :collision or found.severity is :too_close)
  }
}
