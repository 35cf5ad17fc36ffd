// The shape of a partly bent sheet, on each side of the bend that's being made.
import math
import ./geometry { Circle, Point, Polygon, point, rounding }
import ./part { Bend, End, Part }
import ./sweep { max_sag, skin }

pub type Section = straight(Size) | bend(Size)

// Coordinates here are local to a half. x runs along its leg, from the end of the working bend's
// allowance, and y runs from the leg's underside toward the punch.
pub data Piece {
  section: Section,
  core: Polygon,
  bounds: Circle,
  // The piece's shape and place depend only on the bends from the working one out to this one.
  outermost_bend: Size,
  stretch: Stretch,
  lie: Lie,
  pen: Pen,  // Where the next piece starts.
}

// A straight is flat, and so is a bend that isn't made yet. A made bend is shallow if it's 10° or
// less and folds the same way as the working bend, and any other is steep.
pub type Fold = flat | shallow | steep

// A piece's share of the blank, measured from the end of the working bend's allowance.
pub data Stretch { from: F64, to: F64, fold: Fold }

// How the sheet lies against the tools, from the working bend out to the end of some piece.
pub data Lie {
  leg_ends_at: F64? = none,  // This is none for as long as the sheet is flat.
  // Whether it stays on or above the plane of the leg's underside without turning back over the
  // leg. It can then lie on its own half of the die, but can't cut into that.
  is_over_die: Bool = true,
  // Whether it stays on or below the plane of the leg's top face.
  is_under_punch: Bool = true,
}

pub fn Lie.is_leg(self) -> Bool { @leg_ends_at is none }

// How the sheet lies with one more piece.
fn Lie.extended(self, stretch: Stretch, core: Polygon, thickness: F64) -> Lie {
  leg_ends_at: F64? = if @is_leg() and stretch.fold is not :flat {
    stretch.from
  } else {
    @leg_ends_at
  }

  least_x = leg_ends_at else 0.0
  is_over_die = @is_over_die
    and core.corners.all(corner => corner.y >= skin - rounding and corner.x >= least_x - rounding)

  is_under_punch =
    @is_under_punch and core.corners.all(corner => corner.y <= thickness - skin + rounding)

  Lie { leg_ends_at, is_over_die, is_under_punch }
}

// Follows the middle of the sheet.
pub data Pen { at: Point, heading: F64 }

// The pieces are in order from the working bend outward: a straight, and then a bend and a straight
// for each further bend.
pub data Half { pieces: List<Piece> }

// The sheet from the working bend out to a bend that stops it, or else to its end.
pub data Leg {
  length: F64,
  outermost_bend: Size,  // It depends only on the bends from the working one out to this one.
  is_stopped_by_shallow_bend: Bool,
}

// Any bend that's made stops the real leg. It may be longer with its shallow bends taken as flat.
pub type ShallowBends = as_made | as_flat

pub fn Half.leg(self, shallow_bends: ShallowBends) -> Leg {
  Piece { outermost_bend, stretch, .. } = @pieces[@leg_end(shallow_bends)]
  is_stopped = stops_leg(stretch.fold, shallow_bends)
  Leg {
    length: if is_stopped { stretch.from } else { stretch.to },
    outermost_bend,
    is_stopped_by_shallow_bend: stretch.fold is :shallow,
  }
}

// The position of the piece that stops the leg, or else of the last.
pub fn Half.leg_end(self, shallow_bends: ShallowBends) -> Int {
  @pieces.find_where(piece => stops_leg(piece.stretch.fold, shallow_bends)) else (@pieces.size - 1)
}

table stops_leg(fold: Fold, shallow_bends: ShallowBends) -> Bool {
  :flat    | _        => false
  :shallow | :as_flat => false
  :shallow | :as_made => true
  :steep   | _        => true
}

// The half that lies toward `end` from the bend `working`. `made` says which bends are made.
pub fn half(part: Part, made: [Bool], working: Size, end: End) -> Half {
  require made.size == part.bends.size, working < made.size

  claim Side { part, working, end }.is_drawn(result, made)

  side = Side { part, working, end }
  var pieces = List<Piece>()
  for index in 0..side.piece_count() {
    invariant pieces.size == index
    invariant every at in 0..index { side.follows_on(pieces, at, made) }

    pieces.push(side.next_piece(index, made[side.outermost_bend(index)], pieces.last()))
  }

  Half { pieces }
}

// The stretch of a part from its working bend to one end, whichever bends are made.
pub data Side { part: read Part, working: Size, end: End }

fn Side.piece_count(self) -> Int {
  further_bends = if @end is :a { @working } else { @part.bends.size - 1 - @working }
  2 * further_bends + 1
}

fn Side.outermost_bend(self, index: Size) -> Int {
  if @end is :a { @working - (index + 1) / 2 } else { @working + (index + 1) / 2 }
}

// The skin comes off the sheet's end: off the last straight, and what's left off the bend before
// it.
fn Side.end_trim(self, index: Size) -> F64 {
  match @piece_count() - index {
    1 => skin
    2 => max(0.0, skin - @part.straights[if @end is :a { 0 } else { @part.bends.size }])
    else => 0.0
  }
}

fn Side.section(self, index: Size) -> Section {
  bend = @outermost_bend(index)
  if index % 2 == 1 { return :bend(bend) }
  :straight(if @end is :a { bend } else { bend + 1 })
}

fn Side.length(self, section: Section) -> F64 {
  match section {
    :straight(index) => @part.straights[index]
    :bend(index) => @part.allowance(@part.bends[index])
  }
}

fn Side.fold(self, section: Section, is_made: Bool) -> Fold {
  :bend(index) = section else return :flat
  if not is_made { return :flat }
  bend = @part.bends[index]
  if bend.angle <= 10.0 and @folds_toward_punch(bend) { :shallow } else { :steep }
}

// The working bend folds toward the punch, and so does any other with its direction.
fn Side.folds_toward_punch(self, bend: Bend) -> Bool {
  bend.direction == @part.bends[@working].direction
}

// Makes the piece at `index`. It's only told whether that piece's outermost bend is made.
fn Side.next_piece(self, index: Size, is_made: Bool, previous: read Piece?) -> Piece {
  claim result.outermost_bend == @outermost_bend(index)

  section = @section(index)
  (from, length) = (previous?.stretch.to else 0.0, @length(section))
  stretch = Stretch { from, to: from + length, fold: @fold(section, is_made) }

  start = previous?.pen else Pen { at: point(0.0, @part.thickness / 2.0), heading: 0.0 }
  (core, pen) = @draw(index, length, stretch.fold, start)
  lie = (previous?.lie else Lie {}).extended(stretch, core, @part.thickness)
  bounds = core.bounds()
  Piece { section, core, bounds, outermost_bend: @outermost_bend(index), stretch, lie, pen }
}

// Returns the core of the piece at `index`, and the pen at its far end.
fn Side.draw(self, index: Size, length: F64, fold: Fold, start: Pen) -> (Polygon, Pen) {
  half_width = @part.thickness / 2.0 - skin
  trim = @end_trim(index)
  if fold is :flat { return start.line(max(0.0, length - trim), half_width) }

  bend = @part.bends[@outermost_bend(index)]
  turn = if @folds_toward_punch(bend) { 1.0 } else { -1.0 }
  radians = max(0.0, bend.angle.to_radians() - trim / (bend.radius + @part.thickness))
  start.arc(bend.radius + @part.thickness / 2.0, turn * radians, half_width)
}

// Returns the core that's drawn, and the pen at its far end.
fn Pen.line(self, length: F64, half_width: F64) -> (Polygon, Pen) {
  along = direction(@heading)
  across = along.perpendicular() * half_width
  end = @at + along * length
  core = Polygon { corners: [@at - across, end - across, end + across, @at + across] }
  (core, Pen { at: end, heading: @heading })
}

// A positive `turn` is counterclockwise, in radians.
fn Pen.arc(self, radius: F64, turn: F64, half_width: F64) -> (Polygon, Pen) {
  start = @heading - (math.pi / 2.0).copysign(turn)
  center = @at - direction(start) * radius
  outer = arc_points(center, radius + half_width, start, turn)
  inner = arc_points(center, radius - half_width, start + turn, -turn)
  end = Pen { at: center + direction(start + turn) * radius, heading: @heading + turn }
  (Polygon { corners: outer + inner }, end)
}

fn direction(radians: F64) -> Point { point(radians.cos(), radians.sin()) }

// Points from one end of an arc to the other, so close that no chord sags by more than `max_sag`.
pub fn arc_points(center: Point, radius: F64, start: F64, turn: F64) -> List<Point> {
  // A chord that spans the angle a sags by at most radius * a² / 8.
  chords = (turn.abs() * (radius / (8.0 * max_sag)).sqrt()).to_int(0, 1_000_000)
    else panic("the file's ranges keep this small")
  List.filled_by(
    chords + 2,
    step => center + direction(start + turn * F64(step) / F64(chords + 1)) * radius,
  )
}

// Whether a half has all of its pieces, each drawn from the one before.
pub spec fn Side.is_drawn(self, drawn: Half, made: [Bool]) -> Bool {
  made.size == @part.bends.size
    and @working < made.size
    and drawn.pieces.size == @piece_count()
    and every at in 0..drawn.pieces.size { @follows_on(drawn.pieces, at, made) }
}

spec fn Side.follows_on(self, pieces: [Piece], at: Size, made: [Bool]) -> Bool {
  bend = @outermost_bend(at)
  at < pieces.size
    and 0 <= bend < made.size
    and @next_piece(at, made[bend], pieces.get(at - 1)) returns _
    and identical(pieces[at], @next_piece(at, made[bend], pieces.get(at - 1)))
}

// Whether two sheets have the same bends made, from bend `from` to bend `to`, in either direction.
pub spec fn agree(made: [Bool], other: [Bool], from: Int, to: Int) -> Bool {
  made.size == other.size and every bend in 0..made.size {
    if min(from, to) <= bend <= max(from, to) { made[bend] == other[bend] }
  }
}

// Out to any piece, a half is the same whichever of the bends beyond that piece are made.
pub proof fn ignores_outer_bends(
  side: Side,
  ours: Half,
  made: [Bool],
  theirs: Half,
  other: [Bool],
  index: Size,
) {
  require side.is_drawn(ours, made), side.is_drawn(theirs, other), index < ours.pieces.size
  require agree(made, other, side.working, ours.pieces[index].outermost_bend)
  decreases index

  claim every at in 0..=index { identical(ours.pieces[at], theirs.pieces[at]) }

  prove side.follows_on(ours.pieces, index, made) and side.follows_on(theirs.pieces, index, other)

  if index > 0 {
    ignores_outer_bends(side, ours, made, theirs, other, index - 1)
  }
}
