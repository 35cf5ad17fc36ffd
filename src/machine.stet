// The punch, the die and the frame. All are drawn in one picture, with x toward the back of the
// machine, y upward, the top of the die at y = 0, and the punch lowered until its tip is at (0, 0).
import json { Json }
import ./geometry { Point, Polygon, point }
import ./units { Coordinate, Length }

pub type Outline = List<(Coordinate, Coordinate)>

pub data FrameDrawing { name: Text, on_ram: Bool, outline: Outline }

pub type FingerThickness = F64 where 2.0 <= it <= units.max_length, "must be from 2 to 100000 mm"

pub type Heights = List<Coordinate> where not it.is_empty(), "needs at least one height"

// The finger is a level bar that runs backward without end. Its front face travels from x =
// `nearest` to `farthest`, and its underside is at one of the `heights`.
pub data BackGauge { nearest: Length, farthest: Length, finger: FingerThickness, heights: Heights }

// The machine as the job file gives it.
pub data Drawing {
  open_height: Length,
  punch: Outline,
  die: Outline,
  frame: List<FrameDrawing>,
  back_gauge: BackGauge? = none,
  margin: Length = 0.0,
}

pub Drawing is Json { null_is_none = false }

pub data FramePart { name: Text, on_ram: Bool, shape: Polygon }

// A drawing that has been checked.
pub type Machine {
  // How far the punch's tip is above the die when the ram is up.
  pub readonly open_height: F64,
  pub readonly punch: Polygon,
  pub readonly die: Polygon,
  pub readonly die_front: Polygon,
  pub readonly die_back: Polygon,
  // The corners of the groove's back half, from its shoulder down. The front half mirrors it.
  pub readonly groove: List<Point>,
  pub readonly frame: List<FramePart>,
  pub readonly back_gauge: BackGauge?,
  // How far the sheet has to stay from every part of the frame.
  pub readonly margin: Length,
}

pub table Flaw  | message: Str {
  no_area       | "needs at least three corners that enclose an area"
  crossed       | "crosses itself"
  touching      | "touches itself"
  no_tip        | "needs a corner at [0, 0] for its tip, with all others above it"
  above_zero    | "has to have its top at y = 0"
  no_groove     | "needs a groove at x = 0, between two corners at y = 0"
  uneven_groove | "needs a groove whose corners mirror each other about x = 0"
}

// `field` is the outline's place in the drawing.
pub data BadOutline { field: Text, flaw: Flaw }

pub fn Machine.new(drawing: Drawing) -> Machine {
  punch = punch_shape(drawing.punch) catch flaw { fail BadOutline { field: "punch", flaw } }
  die = solid(drawing.die) catch flaw { fail BadOutline { field: "die", flaw } }
  groove = find_groove(die) catch flaw { fail BadOutline { field: "die", flaw } }

  var frame = List<FramePart>()
  for index, drawn in drawing.frame {
    shape = solid(drawn.outline) catch flaw { fail BadOutline { field: "frame[{index}]", flaw } }
    frame.push(FramePart { name: drawn.name, on_ram: drawn.on_ram, shape })
  }

  Machine {
    open_height: drawing.open_height,
    punch,
    die,
    die_front: die.half(-1.0),
    die_back: die.half(1.0),
    groove,
    frame,
    back_gauge: drawing.back_gauge,
    margin: drawing.margin,
  }
}

pub fn Machine.without_gauge(self) -> Machine { Machine { ..self, back_gauge: none } }

pub fn Machine.without_margin(self) -> Machine { Machine { ..self, margin: 0.0 } }

// Returns the outline counterclockwise, without repeated corners.
fn solid(outline: Outline) -> Polygon {
  var corners = outline.map(((x, y)) => point(x, y))
  corners.dedup()
  if corners.size > 1 and corners[0] == corners[corners.size - 1] { _ = corners.pop() }

  var shape = Polygon { corners }
  if shape.crosses_itself() { fail Flaw.crossed }
  if shape.signed_area() == 0.0 { fail Flaw.no_area }
  if shape.touches_itself() { fail Flaw.touching }
  if shape.signed_area() < 0.0 { shape.corners.reverse() }
  shape
}

fn punch_shape(outline: Outline) -> Polygon {
  shape = solid(outline)
  if shape.corners.filter(corner => corner.y <= 0.0) != [point(0.0, 0.0)] { fail Flaw.no_tip }
  shape
}

fn find_groove(die: Polygon) -> List<Point> {
  corners = die.corners
  if corners.any(corner => corner.y > 0.0) or not corners.any(corner => corner.y == 0.0) {
    fail Flaw.above_zero
  }

  // Counterclockwise, the outline goes from the back shoulder through the groove to the front one.
  shoulder = corners.filter(corner => corner.y == 0.0 and corner.x > 0.0).min_by(corner => corner.x)
    else fail Flaw.no_groove
  start = corners.find(shoulder) else panic("the shoulder is a corner")
  onward = corners[start + 1..] + corners[..start]
  end = onward.find_where(corner => corner.y == 0.0) else fail Flaw.no_groove
  if end == 0 or onward[end].x >= 0.0 { fail Flaw.no_groove }

  groove = [shoulder] + onward[..=end]
  if groove.any(corner => corner.x.abs() > shoulder.x) { fail Flaw.no_groove }
  for index, corner in groove {
    opposite = groove[groove.size - 1 - index]
    if (corner - point(-opposite.x, opposite.y)).length() > 1e-6 { fail Flaw.uneven_groove }
  }

  groove.filter(corner => corner.x >= 0.0)
}
