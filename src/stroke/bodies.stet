// The sheet as a stroke's checks see it: a row of numbered bodies, and where each one is.
part of stroke

// A stretch of the sheet that's checked as one. The working bend changes its shape as it wraps,
// and every other piece is rigid. `side` is 1 behind the punch and -1 in front of it.
type Body = working_bend | rigid(piece: read Piece, side: F64)

data Sheet { back: Half, front: Half }

fn Sheet.new(part: Part, made: [Bool], setup: Setup) -> Sheet {
  claim result.is_drawn(part, made, setup)

  Sheet {
    back: sheet.half(part, made, setup.bend, setup.back),
    front: sheet.half(part, made, setup.bend, setup.back.other()),
  }
}

fn Sheet.drawing_work(self) -> Int {
  corners = @back.pieces.sum(piece => piece.core.corners.size)
    + @front.pieces.sum(piece => piece.core.corners.size)
  corners * work.per_angle
}

// Bodies are ranked from the working bend outward, taking one from each half in turn:
//
//   front ...   4        2           0          1        3   ... back
//              bend   straight  working bend  straight  bend
//
// So a loop over the ranks meets the nearest bodies first. If one half is shorter, some ranks have
// no body. `rank_of` goes the other way.
fn Sheet.body(self, rank: Size) -> Body? {
  if rank == 0 { return :working_bend }
  index = (rank - 1) / 2
  if rank % 2 == 1 {
    :rigid(try @back.pieces.get(index), 1.0)
  } else {
    :rigid(try @front.pieces.get(index), -1.0)
  }
}

// The rank of the body that is this section.
fn rank_of(section: Section, setup: Setup) -> Size {
  // Straights and bends alternate, and straight i comes just before bend i. So the section is this
  // many places from the working bend, and the count is negative toward end A.
  places = match section {
    :straight(index) => 2 * (index - setup.bend) - 1
    :bend(index) => 2 * (index - setup.bend)
  }

  is_behind = if setup.back is :b { places > 0 } else { places < 0 }
  2 * places.abs() - if is_behind { 1 } else { 0 }
}

fn Sheet.rank_count(self) -> Int { 2 * max(@back.pieces.size, @front.pieces.size) + 1 }

fn Stroke.section(self, body: Body) -> Section {
  match body {
    :working_bend => :bend(@setup.bend)
    :rigid(piece, _) => piece.section
  }
}

fn Stroke.outermost_bend(self, body: Body) -> Size {
  match body {
    :working_bend => @setup.bend
    :rigid(piece, _) => piece.outermost_bend
  }
}

fn Stroke.swing(self, body: Body) -> F64 {
  match body {
    :working_bend => @motion.swing(@motion.outer_radius())
    :rigid(piece, _) => @motion.swing(piece.bounds.center.length() + piece.bounds.radius)
  }
}

fn Stroke.bounds(self, body: Body, pose: Pose) -> Circle {
  match body {
    :working_bend => Circle { center: pose.center, radius: @motion.outer_radius() + pose.slack }
    :rigid(piece, side) => Circle {
      center: @place(pose, piece.bounds.center, side),
      radius: piece.bounds.radius,
    }
  }
}

// The body's core, as seen from `origin`.
fn Stroke.core(self, body: Body, pose: Pose, origin: Point) -> Polygon {
  var corners = match body {
    :working_bend =>
      @working_face(pose, skin) + @working_face(pose, @motion.thickness - skin).reversed()
    :rigid(piece, side) => piece.core.corners.map(corner => @place(pose, corner, side))
  }

  for edit corner in corners { corner -= origin }
  Polygon { corners }
}

// The layer of the working bend's allowance that's `height` above its underside, front to back.
fn Stroke.working_face(self, pose: Pose, height: F64) -> List<Point> {
  radius = @motion.outer_radius() - height
  arc = sheet.arc_points(pose.center, radius, -math.pi / 2.0 - pose.tilt, 2.0 * pose.tilt)
  [@place(pose, point(0.0, height), -1.0)] + arc + [@place(pose, point(0.0, height), 1.0)]
}

fn Stroke.place(self, pose: Pose, local: Point, side: F64) -> Point {
  behind = @motion.place(pose, local)
  point(behind.x * side, behind.y)
}
