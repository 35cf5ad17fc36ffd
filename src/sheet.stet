// The shape of a partly bent sheet, on each side of the bend that's being made.
import math
import ./geometry { Circle, Point, Polygon, point }
import ./part { End, Part }
import ./sweep { max_sag, skin }

pub type Section = straight(Size) | bend(Size)

// Coordinates here are local to a half. x runs along its leg, from the end of the working bend's
// allowance, and y runs from the leg's underside toward the punch.
pub data Piece {
  section: Section,
  core: Polygon,
  bounds: Circle,
  // The piece's shape and place depend only on the bends from the working one out to this one.
  outermost_bend: Size,
  is_leg: Bool,
  // Whether the sheet, out to here, stays on or above the plane of the leg's underside without
  // turning back over the leg. It can then lie on the die, but can't cut into it.
  is_over_die: Bool,
  // Whether the sheet, out to here, stays on or below the plane of the leg's top face.
  is_under_punch: Bool,
}

// The leg is the flat stretch from the working bend to the first bend that's made, or to the end.
pub data Half {
  pieces: List<Piece> = [],  // These are in order from the working bend outward.
  leg_length: F64 = 0.0,
  leg_outermost_bend: Size,
}

// Allows for rounding where a face lies exactly in a leg's plane.
pub const rounding = 1e-7

// The half that lies toward `end` from the bend `working`. `made` says which bends are made.
pub fn half(part: Part, made: [Bool], working: Size, end: End) -> Half {
  require made.size == part.bends.size, working < made.size

  var pen = Pen {
    at: point(0.0, part.thickness / 2.0),
    half_width: part.thickness / 2.0 - skin,
    drawn: Half { leg_outermost_bend: working },
  }

  var index = working
  loop {
    straight = if end is :a { index } else { index + 1 }
    is_last = straight == 0 or straight == part.bends.size
    pen.line(:straight(straight), part.straights[straight], index, is_last)
    if is_last { return take pen.drawn }

    index = if end is :a { index - 1 } else { index + 1 }
    bend = part.bends[index]
    if made[index] {
      // The working bend folds toward the punch, and so does any other with its direction.
      turn = if bend.direction == part.bends[working].direction { 1.0 } else { -1.0 }
      pen.arc(index, bend.radius + part.thickness / 2.0, turn * bend.angle.to_radians())
    } else {
      pen.line(:bend(index), part.allowance(bend), index, is_last: false)
    }
  }
}

// Follows the middle of the sheet, and draws its core.
type Pen { at: Point, heading: F64 = 0.0, is_on_leg: Bool = true, half_width: F64, drawn: Half }

fn Pen.line(edit self, section: Section, length: F64, outermost_bend: Size, is_last: Bool) {
  along = direction(@heading)
  across = along.perpendicular() * @half_width
  end = @at + along * if is_last { max(0.0, length - skin) } else { length }
  if @is_on_leg {
    @drawn.leg_length += length
    @drawn.leg_outermost_bend = outermost_bend
  }

  core = Polygon { corners: [@at - across, end - across, end + across, @at + across] }
  @add(section, core, outermost_bend)
  @at = end
}

// A positive `turn` is counterclockwise, in radians.
fn Pen.arc(edit self, bend: Size, radius: F64, turn: F64) {
  if @is_on_leg { @drawn.leg_outermost_bend = bend }
  @is_on_leg = false

  start = @heading - (math.pi / 2.0).copysign(turn)
  center = @at - direction(start) * radius
  outer = arc_points(center, radius + @half_width, start, turn)
  inner = arc_points(center, radius - @half_width, start + turn, -turn)
  @add(:bend(bend), Polygon { corners: outer + inner }, bend)
  @at = center + direction(start + turn) * radius
  @heading += turn
}

fn Pen.add(edit self, section: Section, take core: Polygon, outermost_bend: Size) {
  least_x = if @is_on_leg { 0.0 } else { @drawn.leg_length }
  is_over_die = @drawn.pieces.all(piece => piece.is_over_die)
    and core.corners.all(corner => corner.y >= skin - rounding and corner.x >= least_x - rounding)

  top = skin + 2.0 * @half_width
  is_under_punch = @drawn.pieces.all(piece => piece.is_under_punch)
    and core.corners.all(corner => corner.y <= top + rounding)

  bounds = core.bounds()
  @drawn.pieces.push(Piece {
    section,
    core,
    bounds,
    outermost_bend,
    is_leg: @is_on_leg,
    is_over_die,
    is_under_punch,
  })
}

fn direction(radians: F64) -> Point { point(radians.cos(), radians.sin()) }

// Points from one end of an arc to the other, so close that no chord sags by more than `max_sag`.
pub fn arc_points(center: Point, radius: F64, start: F64, turn: F64) -> List<Point> {
  // A chord that spans the angle a sags by at most radius * a² / 8.
  chords = (turn.abs() * (radius / (8.0 * max_sag)).sqrt()).to_int(0, 1_000_000)
    else panic("the file's ranges keep this small")
  List.filled_by(
    chords + 2,
    step => center + direction(start + turn * F64(step) / F64(chords + 1)) * radius,
  )
}
