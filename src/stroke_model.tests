// Compares the stroke check with a plain model, which dots the sheet's faces with points and looks
// at each of them in many poses. It shares no geometry with the code.
import math { pi }
import random
import ./fixtures { block, press, straight_punch, vee_die }
import ./job { Job }
import ./machine { FrameDrawing, Outline }
import ./part { Bend, Direction, End, Part }
import ./stroke { Setup }
import ./units { Length }

data Dot { x: F64, y: F64 }

// Walks the middle of the sheet outward from the punch, and leaves a dot on each face.
data Walker { x: F64, y: F64, heading: F64, side: F64, thickness: F64, dots: List<Dot> = [] }

fn Walker.walk(edit self, length: F64, turn: F64) {
  steps = (length / 0.25).to_int(0, 100_000) else panic("the parts are small")
  step_turn = turn / F64(steps + 1)
  chord = if turn == 0.0 {
    length / F64(steps + 1)
  } else {
    2.0 * length / turn * (step_turn / 2.0).sin()
  }

  for _ in 0..=steps {
    @x += chord * (@heading + step_turn / 2.0).cos()
    @y += chord * (@heading + step_turn / 2.0).sin()
    @heading += step_turn
    @mark(-0.5)
    @mark(0.5)
  }
}

// Leaves a dot this share of the thickness away from the middle.
fn Walker.mark(edit self, share: F64) {
  out = share * @thickness
  @dots.push(Dot { x: @side * (@x - out * @heading.sin()), y: @y + out * @heading.cos() })
}

// The sheet's dots with the working bend closed to `degrees`, as seen from the punch's tip.
fn dots(part: Part, made: [Bool], setup: Setup, degrees: F64) -> List<Dot> {
  thickness = part.thickness
  working = part.bends[setup.bend]
  var all = List<Dot>()
  for end in End.all {
    side = if end == setup.back { 1.0 } else { -1.0 }
    var walker = Walker { x: 0.0, y: -thickness / 2.0, heading: 0.0, side, thickness }
    walker.walk(degrees * pi / 360.0 * (working.radius + thickness / 2.0), degrees * pi / 360.0)
    walker.walk(
      (working.angle - degrees) * pi / 360.0 * (working.radius + part.k_factor * thickness),
      0.0,
    )

    step = if end is :a { -1 } else { 1 }
    var next = setup.bend + step
    walker.walk(part.straights[max(setup.bend, next)], 0.0)
    while part.bends.get(next) is some(bend) {
      radians = bend.angle * pi / 180.0
      if made[next] {
        turn = if bend.direction == working.direction { radians } else { -radians }
        walker.walk(radians * (bend.radius + thickness / 2.0), turn)
      } else {
        walker.walk(radians * (bend.radius + part.k_factor * thickness), 0.0)
      }

      walker.walk(part.straights[max(next, next + step)], 0.0)
      next += step
    }

    for eighths in -3..=3 { walker.mark(F64(eighths) / 8.0) }
    all.append(walker.dots)
  }

  all
}

// The height of the sheet's inside above the die, when its legs pass through shoulders at ±8.
fn inside_height(part: Part, setup: Setup, degrees: F64) -> F64 {
  tilt = degrees * pi / 360.0
  radius = part.bends[setup.bend].radius
  (radius + part.thickness) / tilt.cos() - 8.0 * tilt.tan() - radius
}

// How deep the deepest dot is in an outline that's raised by `raised`. It's negative if all are
// outside.
fn deepest(sheet: [Dot], outline: Outline, raised: F64) -> F64 {
  var most = -F64.infinity()
  for dot in sheet {
    var winding = 0, nearest = F64.infinity()
    for index, (x, y) in outline {
      (next_x, next_y) = outline[(index + 1) % outline.size]
      (run, rise, dx, dy) = (next_x - x, next_y - y, dot.x - x, dot.y - raised - y)
      share = ((dx * run + dy * rise) / (run * run + rise * rise)).clamp(0.0, 1.0)
      nearest = min(nearest, (dx - share * run).powi(2) + (dy - share * rise).powi(2))
      if y <= dot.y - raised < next_y and run * dy > rise * dx { winding += 1 }
      if next_y <= dot.y - raised < y and run * dy < rise * dx { winding -= 1 }
    }

    most = max(most, if winding == 0 { -nearest.sqrt() } else { nearest.sqrt() })
  }

  most
}

const gooseneck: Outline = [
  (0.0, 0.0),
  (3.0, 5.0),
  (25.0, 32.0),
  (25.0, 70.0),
  (-8.0, 100.0),
  (-8.0, 70.0),
  (14.0, 50.0),
  (14.0, 32.0),
  (-3.0, 8.0),
]

type Degrees = Int where 5 <= it <= 110
type Millimeters = Int where 0 <= it <= 50
type Small = Int where 0 <= it <= 3

data Fold {
  degrees: Degrees,
  radius: Small,
  direction: Direction,
  straight: Millimeters,
  is_made: Bool,
}

data Scene {
  folds: [Fold; 4],
  first_straight: Millimeters,
  half_millimeters_thick: Small,
  working: Small,
  back: End,
  has_gooseneck: Bool,
  post_x: Millimeters,
  post_y: Millimeters,
  is_post_on_ram: Bool,
}

fn Scene.punch(self) -> Outline {
  if @has_gooseneck { gooseneck } else { straight_punch }
}

fn Scene.post(self) -> FrameDrawing {
  (x, y) = (F64(@post_x) + 25.0, F64(@post_y) * 2.0 - 30.5)
  FrameDrawing { ..block("post", x, y, x + 6.0, y + 6.0), on_ram: @is_post_on_ram }
}

fn Scene.job(self) -> Job {
  part = Part {
    thickness: F64(@half_millimeters_thick + 1) / 2.0,
    k_factor: 0.4,
    straights: [Length(F64(@first_straight + 6))]
      + @folds.map(fold => Length(F64(fold.straight + 6))),
    bends: @folds.map(fold => {
      Bend { angle: F64(fold.degrees), radius: F64(fold.radius), direction: fold.direction }
    }),
  }

  Job { part, machine: press(@punch(), vee_die, [@post()]) }
}

fn Scene.setup(self) -> Setup { Setup { bend: @working, back: @back } }

fn Scene.made(self) -> List<Bool> {
  List.filled_by(4, bend => bend != @working and @folds[bend].is_made)
}

data Depths { punch: F64, die: F64, post: F64 }

// `lift` is how far the ram has gone from the sheet toward its open height of 10 mm, from 0 to 1.
fn Scene.depths(self, degrees: F64, lift: F64) -> Depths {
  part = @job().part
  sheet = dots(part, @made(), @setup(), degrees)
  inside = inside_height(part, @setup(), degrees)
  ram = (10.0 - inside) * lift
  Depths {
    punch: deepest(sheet, @punch(), ram),
    die: deepest(sheet, vee_die, -inside),
    post: deepest(sheet, @post().outline, if @is_post_on_ram { ram } else { -inside }),
  }
}

fn Scene.expect_clear(self) {
  angle = F64(@folds[@working].degrees)
  for step in 0..=12 {
    share = F64(step) / 12.0
    for depths in [@depths(0.0, share), @depths(angle * share, 0.0), @depths(angle, share)] {
      expect depths.punch <= 0.01 and depths.die <= 0.01 and depths.post < 0.0
    }
  }
}

fn Scene.expect_meeting(self, found: stroke.Obstruction, obstacle: stroke.Obstacle) {
  var most = -F64.infinity()
  for step in 0..=if found.phase is :bending { 0 } else { 40 } {
    depths = @depths(found.degrees, F64(step) / 40.0)
    most = max(most, match obstacle {
      :punch => depths.punch
      :die => depths.die
      :frame(_) => depths.post
      :sheet(_) => return  // The model doesn't say what's inside the sheet.
    })
  }

  // A corner may poke between two dots, or pass one between two of the ram's steps.
  expect most > -0.3
}

fn Scene.expect_agreement(self) {
  found = stroke.obstruction(@job(), @made(), @setup()) else return @expect_clear()
  if found.cause is :meets(_, obstacle) { @expect_meeting(found, obstacle) }
}

test "a clear stroke is clear in the model, and a collision is there too" (scene: Scene) {
  set_time_limit(120s)
  scene.expect_agreement()
}

// Generated scenes lean toward shallow bends, whose flaps seldom reach anything.
test "the same goes for parts with steep bends" (drawn: Scene, seed: u64) {
  set_time_limit(120s)
  var scene = drawn, rng = random.new(seed)
  for edit fold in scene.folds {
    fold.degrees = 70 + rng.below(41)
    fold.straight = 6 + rng.below(35)
    fold.is_made = rng.below(5) > 0
  }

  scene.expect_agreement()
}

test "a collision stays, whatever is done to the bends that it doesn't depend on" (scene: Scene) {
  found = stroke.obstruction(scene.job(), scene.made(), scene.setup()) else return
  for changes in 0..16 {
    var made = scene.made()
    for bend in 0..4 {
      if bend < found.first_bend or bend > found.last_bend {
        made[bend] = ((changes >> bend) & 1) == 1
      }
    }

    again = stroke.obstruction(scene.job(), made, scene.setup())
    expect again is some(still) and (still.severity is :collision or found.severity is :too_close)
  }
}
