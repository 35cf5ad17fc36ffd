// Distances between solid polygons.
import vectors { Vec2 }

pub type Point = Vec2<F64>

pub fn point(x: F64, y: F64) -> Point { vectors.vec2(x, y) }

// Lengths within this many millimeters of each other count as equal, since floats are rounded. It's
// far below every tolerance that the operator is promised.
pub const rounding = 1e-7

pub data Edge { from: Point, to: Point }

fn Edge.squared_distance(self, to: Point) -> F64 {
  along = @to - @from
  offset = to - @from
  projected = offset.dot(along)
  if projected <= 0.0 { return offset.length_squared() }
  if projected >= along.length_squared() { return (to - @to).length_squared() }
  (offset - along * (projected / along.length_squared())).length_squared()
}

// Whether the other edge has an end on each side of the line through this one.
fn Edge.splits(self, other: Edge) -> Bool {
  along = @to - @from
  along.cross(other.from - @from) * along.cross(other.to - @from) < 0.0
}

fn Edge.crosses(self, other: Edge) -> Bool {
  // For edges on one line, rounding decides the sides, so see first that their ranges meet.
  low = @from.min(@to).max(other.from.min(other.to))
  high = @from.max(@to).min(other.from.max(other.to))
  low.x <= high.x and low.y <= high.y and @splits(other) and other.splits(self)
}

fn Edge.passes_through(self, spot: Point) -> Bool {
  (@to - @from).cross(spot - @from) == 0.0 and (spot - @from).dot(spot - @to) <= 0.0
}

// The x at which the edge passes from above a level to on or below it, or the other way.
fn Edge.crossing(self, level: F64) -> F64? {
  if (@from.y > level) == (@to.y > level) { return none }
  @from.x + (level - @from.y) / (@to.y - @from.y) * (@to.x - @from.x)
}

// A filled shape, whose last corner joins its first. With two corners it's just a line segment.
pub data Polygon { corners: List<Point> }

// The edge from the corner at `index` to the next.
pub fn Polygon.edge(self, index: Int) -> Edge {
  next = if index + 1 == @corners.size { 0 } else { index + 1 }
  Edge { from: @corners[index], to: @corners[next] }
}

// Counts the edges to the right of the point. A point on an edge may go either way.
fn Polygon.contains(self, inner: Point) -> Bool {
  if @corners.size < 3 { return false }
  var is_inside = false
  for index in 0..@corners.size {
    if @edge(index).crossing(inner.y) is some(x) and x > inner.x { is_inside = not is_inside }
  }

  is_inside
}

// This is 0 for a point inside.
pub fn Polygon.distance(self, to: Point) -> F64 {
  if @contains(to) { return 0.0 }
  var least = F64.infinity()
  for index in 0..@corners.size { least = min(least, @edge(index).squared_distance(to)) }
  least.sqrt()
}

// The least distance between two polygons, which is 0 if they overlap.
pub fn Polygon.gap(self, other: Polygon) -> F64 {
  if @contains(other.corners[0]) or other.contains(@corners[0]) { return 0.0 }
  var least = F64.infinity()
  for index in 0..@corners.size {
    ours = @edge(index)
    for other_index in 0..other.corners.size {
      theirs = other.edge(other_index)
      if ours.crosses(theirs) { return 0.0 }

      // Edges that don't cross are nearest at a corner, and each corner starts one edge.
      least =
        min(least, min(ours.squared_distance(theirs.from), theirs.squared_distance(ours.from)))
    }
  }

  least.sqrt()
}

// The part of a polygon where x has the sign of `side`. If that's in pieces, they're joined along
// x = 0.
pub fn Polygon.half(self, side: F64) -> Polygon {
  var corners = List<Point>()
  for index in 0..@corners.size {
    Edge { from, to } = @edge(index)
    if from.x * side >= 0.0 { corners.push(from) }
    if from.x * to.x < 0.0 { corners.push(from.mix(to, from.x / (from.x - to.x))) }
  }

  Polygon { corners }
}

// This is positive if the corners run counterclockwise.
pub fn Polygon.signed_area(self) -> F64 {
  var doubled = 0.0
  for index in 0..@corners.size {
    Edge { from, to } = @edge(index)
    doubled += from.cross(to)
  }

  doubled / 2.0
}

pub fn Polygon.crosses_itself(self) -> Bool {
  for index in 0..@corners.size {
    for earlier in 0..index {
      if @edge(index).crosses(@edge(earlier)) { return true }
    }
  }

  false
}

// Whether a corner lies on an edge other than its own two. An outline can cross over there, or go
// around again, and then `contains` would take what's inside for empty space.
pub fn Polygon.touches_itself(self) -> Bool {
  for index in 0..@corners.size {
    for step in 2..@corners.size {
      if @edge(index).passes_through(@corners[(index + step) % @corners.size]) { return true }
    }
  }

  false
}

pub data Circle { center: Point, radius: F64 }

// A circle with the whole polygon inside it.
pub fn Polygon.bounds(self) -> Circle {
  var low = @corners[0], high = @corners[0]
  for corner in @corners {
    low = low.min(corner)
    high = high.max(corner)
  }

  Circle { center: low.mix(high, 0.5), radius: (high - low).length() / 2.0 }
}

// All that lies from one level up to another, including both.
pub data Band { bottom: F64, top: F64 }

fn Band.has(self, level: F64) -> Bool { @bottom <= level <= @top }

// A negative `extra` narrows it.
pub fn Band.widened(self, extra: F64) -> Band {
  Band { bottom: @bottom - extra, top: @top + extra }
}

// The greatest x of the polygon in a band, or minus infinity if it has nothing there.
pub fn Polygon.reach(self, band: Band) -> F64 {
  var greatest = -F64.infinity()
  for index in 0..@corners.size {
    edge = @edge(index)
    if band.has(edge.from.y) { greatest = max(greatest, edge.from.x) }
    for level in [band.bottom, band.top] {
      if edge.crossing(level) is some(x) { greatest = max(greatest, x) }
    }
  }

  greatest
}

// Less than half a circle, counterclockwise between two unit directions from its center.
pub data Arc { center: Point, radius: F64, from: Point, to: Point }

fn Arc.spans(self, offset: Point) -> Bool {
  @from.cross(offset) >= 0.0 and offset.cross(@to) >= 0.0 and offset.dot(@from + @to) >= 0.0
}

// Like a polygon's reach, but it may leave out the arc's two ends.
pub fn Arc.reach(self, band: Band) -> F64 {
  if band.has(@center.y) and @spans(point(1.0, 0.0)) { return @center.x + @radius }
  var greatest = -F64.infinity()
  for rise in [band.bottom - @center.y, band.top - @center.y] {
    if rise.abs() > @radius { continue }
    run = ((@radius - rise) * (@radius + rise)).sqrt()
    for x in [-run, run] {
      if @spans(point(x, rise)) { greatest = max(greatest, @center.x + x) }
    }
  }

  greatest
}
