// A plain model of a sheet in the press. It draws the whole sheet from end A to end B, lays it on
// the die and measures it, one pose at a time. It shares no geometry with the code.
import math { pi }
import ./fixtures
import ./machine { Outline }
import ./part { End, Part }
import ./sheet { Section }
import ./stroke { Setup }

pub data Dot { x: F64, y: F64 }

// No chord strays from its arc by more than this.
pub const sag = 0.0005

// A cut across the sheet, from the face that's down to the one that's up.
data Rib { under: Dot, over: Dot }

// `from` and `to` are distances along the middle of the sheet.
pub data Strip { section: Section, ribs: List<Rib>, from: F64, to: F64 }

// Walks along the middle of the sheet, with its top face to the left.
data Walker { at: Dot, heading: F64 = 0.0, walked: F64 = 0.0, thickness: F64 }

fn Walker.rib(self) -> Rib {
  (x, y) = (-@heading.sin() * @thickness / 2.0, @heading.cos() * @thickness / 2.0)
  Rib { under: Dot { x: @at.x - x, y: @at.y - y }, over: Dot { x: @at.x + x, y: @at.y + y } }
}

fn Walker.step(edit self, length: F64, heading: F64) {
  @at = Dot { x: @at.x + length * heading.cos(), y: @at.y + length * heading.sin() }
  @walked += length
}

fn Walker.go_straight(edit self, length: F64) -> List<Rib> {
  @step(length, @heading)
  [@rib()]
}

fn Walker.turn(edit self, inside_radius: F64, radians: F64) -> List<Rib> {
  widest = 2.0 * (1.0 - sag / (inside_radius + @thickness)).acos()
  chords = (radians.abs() / widest).ceil().to_int(0, 10_000) else panic("the radii are small")
  var ribs = List<Rib>()
  for _ in 0..chords {
    each_turn = radians / F64(chords)
    chord = (2.0 * inside_radius + @thickness) * (each_turn.abs() / 2.0).sin()
    @step(chord, @heading + each_turn / 2.0)
    @heading += each_turn
    ribs.push(@rib())
  }

  ribs
}

// The sheet at one moment of a stroke.
pub data Lay {
  strips: List<Strip>,  // From end A to end B.
  thickness: F64,
  tip_height: F64,  // How far above the die the inside of the working bend is.
  arc_rest: F64,    // How far the sheet is from resting on its legs, and not on its arc.
  support: Dot,     // The corner of the die that the back leg lies on.
}

// Lays the sheet on the die, with the working bend closed to `degrees`.
pub fn lay(part: Part, made: [Bool], setup: Setup, degrees: F64, die: Outline) -> Lay {
  var walker = Walker { at: Dot { x: 0.0, y: 0.0 }, thickness: part.thickness }
  var strips = List<Strip>(), middle = walker
  for index, length in part.straights {
    var start = walker
    ribs = [start.rib()] + walker.go_straight(length)
    strips.push(Strip { section: :straight(index), ribs, from: start.walked, to: walker.walked })

    // Half of what isn't bent yet lies flat on each side of the arc.
    bend = part.bends.get(index) else break
    bent = if index == setup.bend { degrees } else if made[index] { bend.angle } else { 0.0 }
    flat = (bend.angle - bent) * pi / 360.0 * (bend.radius + part.k_factor * part.thickness)
    half_turn = bent * pi / if bend.direction is :up { 360.0 } else { -360.0 }
    start = walker
    var arc = [start.rib()] + walker.go_straight(flat) + walker.turn(bend.radius, half_turn)
    if index == setup.bend { middle = walker }
    arc += walker.turn(bend.radius, half_turn) + walker.go_straight(flat)
    strips.push(Strip { section: :bend(index), ribs: arc, from: start.walked, to: walker.walked })
  }

  working = part.bends[setup.bend]
  (outer_radius, tilt) = (working.radius + part.thickness, degrees * pi / 360.0)
  (by_legs, by_arc) = resting_heights(outer_radius, tilt, die)
  underside = max(by_legs, by_arc)
  is_top_up = working.direction is :up
  seat = Seat {
    middle,
    across: if setup.back is :b { 1.0 } else { -1.0 },
    upward: if is_top_up { 1.0 } else { -1.0 },
    height: underside + part.thickness / 2.0,
  }

  for edit strip in strips {
    for edit rib in strip.ribs {
      (bottom, top) = (seat.place(rib.under), seat.place(rib.over))
      rib = if is_top_up {
        Rib { under: bottom, over: top }
      } else {
        Rib { under: top, over: bottom }
      }
    }
  }

  Lay {
    strips,
    thickness: part.thickness,
    tip_height: underside + part.thickness,
    arc_rest: arc_rest(outer_radius, tilt, underside, die),
    support: support(outer_radius, tilt, die),
  }
}

// Levels the working bend under the punch. A factor of -1 turns the sheet around, or over.
data Seat { middle: Walker, across: F64, upward: F64, height: F64 }

fn Seat.place(self, dot: Dot) -> Dot {
  (x, y) = (dot.x - @middle.at.x, dot.y - @middle.at.y)
  (cos, sin) = (@middle.heading.cos(), @middle.heading.sin())
  Dot { x: @across * (x * cos + y * sin), y: @upward * (y * cos - x * sin) + @height }
}

// The heights of the bend's lowest point at which a corner of the die meets a leg, and the arc.
fn resting_heights(outer_radius: F64, tilt: F64, die: Outline) -> (F64, F64) {
  arc_end = Dot { x: outer_radius * tilt.sin(), y: outer_radius * (1.0 - tilt.cos()) }
  var by_legs = -F64.infinity(), by_arc = -F64.infinity()
  for (x, y) in die {
    if x.abs() >= arc_end.x {
      by_legs = max(by_legs, y - arc_end.y - (x.abs() - arc_end.x) * tilt.tan())
    } else {
      by_arc = max(by_arc, y - outer_radius * (1.0 - (x / outer_radius).asin().cos()))
    }
  }

  (by_legs, by_arc)
}

// The least by which a corner of the die misses a leg, by being below it or short of its start.
fn arc_rest(outer_radius: F64, tilt: F64, underside: F64, die: Outline) -> F64 {
  var least = F64.infinity()
  for (x, y) in die {
    (by_legs, by_arc) = resting_heights(outer_radius, tilt, [(x, y)])
    short = (underside + outer_radius - y) * tilt.sin() - x.abs() * tilt.cos()
    least = min(least, max(underside - max(by_legs, by_arc), short))
  }

  least
}

// A leg may lie on several corners at once. This is the one that it lay on an instant earlier, or
// for a flat sheet, an instant later. If the sheet rests on its arc, it's the one nearest to a leg.
fn support(outer_radius: F64, tilt: F64, die: Outline) -> Dot {
  nearby = (tilt - 1e-9).abs()
  (by_legs, by_arc) = resting_heights(outer_radius, nearby, die)
  (x, y) = die.min_by(corner => arc_rest(outer_radius, nearby, max(by_legs, by_arc), [corner]))
    else panic("a die has corners")
  Dot { x: x.abs(), y }
}

pub fn Lay.strip(self, section: Section) -> read Strip {
  @strips.first_where(strip => strip.section == section) else panic("the part has that section")
}

// A strip's outline, with `inset` taken off each face, and off the sheet's ends.
pub fn Lay.shape(self, strip: Strip, inset: F64) -> Shape {
  var ribs = copy strip.ribs
  shortening = min(1.0, inset / (strip.to - strip.from + 1e-12))
  if strip.section == @strips[0].section { ribs[0] = ribs[0].toward(ribs[1], shortening) }
  if strip.section == @strips[@strips.size - 1].section {
    ribs[1] = ribs[1].toward(ribs[0], shortening)
  }

  share = inset / @thickness
  Shape(
    ribs.map(rib => rib.under.toward(rib.over, share))
      + ribs.reversed().map(rib => rib.over.toward(rib.under, share))
  )
}

// How far a leg that ends with this straight reaches past the die's shoulder.
pub fn Lay.overhang(self, straight: Size, toward: End, shoulder: Dot) -> F64 {
  Rib { under, over } = @strip(:straight(straight)).ribs[if toward is :b { 1 } else { 0 }]
  leftness(shoulder, under, over) / @thickness.copysign(shoulder.x)
}

// The greatest x of any sheet from one level up to another, or minus infinity if there's none.
pub fn Lay.reach(self, bottom: F64, top: F64) -> F64 {
  var greatest = -F64.infinity()
  for strip in @strips {
    dots = @shape(strip, 0.0).dots
    for index, a in dots {
      b = dots[(index + 1) % dots.size]
      (low, high) = if a.y < b.y { (a, b) } else { (b, a) }
      if high.y < bottom or low.y > top { continue }
      first = if low.y < bottom {
        low.toward(high, (bottom - low.y) / (high.y - low.y))
      } else {
        low
      }

      last = if high.y > top { high.toward(low, (high.y - top) / (high.y - low.y)) } else { high }
      greatest = max(greatest, max(first.x, last.x))
    }
  }

  greatest
}

pub fn Dot.toward(self, other: Dot, share: F64) -> Dot {
  Dot { x: @x + (other.x - @x) * share, y: @y + (other.y - @y) * share }
}

fn Rib.toward(self, other: Rib, share: F64) -> Rib {
  Rib { under: @under.toward(other.under, share), over: @over.toward(other.over, share) }
}

// A solid outline, and the box around it.
pub data Shape { dots: List<Dot>, low: Dot, high: Dot }

pub fn Shape.new(take dots: List<Dot>) -> Shape {
  var low = dots[0], high = dots[0]
  for dot in dots {
    low = Dot { x: min(low.x, dot.x), y: min(low.y, dot.y) }
    high = Dot { x: max(high.x, dot.x), y: max(high.y, dot.y) }
  }

  Shape { dots, low, high }
}

pub fn Shape.raised(outline: Outline, height: F64) -> Shape {
  Shape(outline.map(((x, y)) => Dot { x, y: y + height }))
}

// This is 0 for shapes that overlap. If they're over `exact_to` apart, it may be too small.
pub fn Shape.gap(self, other: Shape, exact_to: F64 = 1.0) -> F64 {
  across = max(@low.x - other.high.x, other.low.x - @high.x)
  boxes = max(across, max(@low.y - other.high.y, other.low.y - @high.y))
  if boxes > exact_to { return boxes }
  if @surrounds(other.dots[0]) or other.surrounds(@dots[0]) { return 0.0 }

  var least = F64.infinity()
  for index, a in @dots {
    b = @dots[(index + 1) % @dots.size]
    for other_index, c in other.dots {
      d = other.dots[(other_index + 1) % other.dots.size]
      if are_opposite(a, b, c, d) and are_opposite(c, d, a, b) { return 0.0 }
      least = min(least, min(squared_distance(a, c, d), squared_distance(c, a, b)))
    }
  }

  // Where a corner lies on an edge, rounding leaves a trace of a gap.
  if least < 1e-24 { 0.0 } else { least.sqrt() }
}

fn Shape.surrounds(self, dot: Dot) -> Bool {
  var winding = 0
  for index, a in @dots {
    b = @dots[(index + 1) % @dots.size]
    if a.y <= dot.y < b.y and leftness(dot, a, b) > 0.0 { winding += 1 }
    if b.y <= dot.y < a.y and leftness(dot, a, b) < 0.0 { winding -= 1 }
  }

  winding != 0
}

// This is positive if the dot is left of the line from `a` to `b`.
fn leftness(dot: Dot, a: Dot, b: Dot) -> F64 {
  (b.x - a.x) * (dot.y - a.y) - (b.y - a.y) * (dot.x - a.x)
}

// Whether two dots are on opposite sides of the line from `a` to `b`, by more than rounding.
fn are_opposite(first: Dot, second: Dot, a: Dot, b: Dot) -> Bool {
  (one, other) = (leftness(first, a, b), leftness(second, a, b))
  min(one, other) < -1e-10 and max(one, other) > 1e-10
}

fn squared_distance(dot: Dot, a: Dot, b: Dot) -> F64 {
  (run, rise, x, y) = (b.x - a.x, b.y - a.y, dot.x - a.x, dot.y - a.y)
  share = ((x * run + y * rise) / (run * run + rise * rise + 1e-30)).clamp(0.0, 1.0)
  (x - share * run) * (x - share * run) + (y - share * rise) * (y - share * rise)
}

test "the model lays a channel on the die as it's drawn by hand" {
  (angle, back, side) = each((90.0, End.a, 1.0), (-90.0, End.a, 1.0), (90.0, End.b, -1.0))
  part = fixtures.folded([20.0, 30.0, 40.0], [angle, angle])
  bent = lay(part, [true, false], Setup { bend: 1, back }, 90.0, fixtures.vee_die)

  // The legs' undersides meet 8 mm down, and the channel is 38 mm by 24 mm outside.
  end = bent.strips[0].ribs[0].under
  expect end.x.is_near(side * (38.0 - 24.0) / 2.0.sqrt(), 1e-9)
  expect end.y.is_near((38.0 + 24.0) / 2.0.sqrt() - 8.0, 1e-9)
  expect bent.tip_height.is_near(4.0 * 2.0.sqrt() - 10.0, 1e-9)
  expect bent.overhang(2, :b, Dot { x: -8.0 * side, y: 0.0 }).is_near(44.0 - 8.0 * 2.0.sqrt(), 1e-9)
}

test "the model measures gaps, and sees bars that cross" {
  bar = Shape.raised(fixtures.block("", -5.0, 0.0, 5.0, 1.0).outline, 0.0)
  post = fixtures.block("", -1.0, 0.0, 1.0, 9.0).outline
  expect bar.gap(Shape.raised(post, 1.25)) == 0.25 and bar.gap(Shape.raised(post, -4.0)) == 0.0
}
