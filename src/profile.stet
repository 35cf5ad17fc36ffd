// The exact outline of a sheet that lies on the die, ready for a stroke. The cores that are swept
// have their skin taken off and chords for arcs, which is too rough to set a gauge by.
import ./geometry { Arc, Band, Polygon, point }
import ./part { End, Part }
import ./stroke { Setup }
import ./work

// Each arc is a face of a bend that's made. A flat lies at each of its ends, even one of no length.
pub type Profile { flats: List<Polygon> = [], arcs: List<Arc> = [] }

pub fn Profile.new(part: Part, made: [Bool], setup: Setup) -> Profile {
  var profile = Profile {}
  for end in End.all { profile.add_half(part, made, setup, end) }
  profile
}

// Follows the middle of the sheet from the working bend's line to one end.
fn Profile.add_half(edit self, part: Part, made: [Bool], setup: Setup, end: End) {
  working = part.bends[setup.bend]
  side = if end == setup.back { 1.0 } else { -1.0 }
  half = part.thickness / 2.0
  var at = point(0.0, half), along = point(side, 0.0)
  var index: Int = setup.bend, length = part.allowance(working) / 2.0
  loop {
    length += part.straights[if end is :a { index } else { index + 1 }]
    index += if end is :a { -1 } else { 1 }
    if made.get(index) == false {
      length += part.allowance(part.bends[index])
      continue
    }

    (across, far) = (along.perpendicular() * half, at + along * length)
    @flats.push(Polygon { corners: [at - across, far - across, far + across, at + across] })
    bend = part.bends.get(index) else return

    // The working bend folds toward the punch, and so does any other with its direction.
    sense = if bend.direction == working.direction { side } else { -side }
    turn = point(bend.angle.to_radians().cos(), sense * bend.angle.to_radians().sin())
    start = along.perpendicular() * -sense
    finish = start.rotate(turn)
    center = far - start * (bend.radius + half)
    (from, to) = if sense > 0.0 { (start, finish) } else { (finish, start) }
    @arcs.push(Arc { center, radius: bend.radius, from, to })
    @arcs.push(Arc { center, radius: bend.radius + part.thickness, from, to })

    at = center + finish * (bend.radius + half)
    along = along.rotate(turn)
    length = 0.0
  }
}

// The greatest x of any sheet in a band, or minus infinity if there's none.
pub fn Profile.reach(self, band: Band) -> F64 {
  var greatest = -F64.infinity()
  for flat in @flats { greatest = max(greatest, flat.reach(band)) }
  for arc in @arcs { greatest = max(greatest, arc.reach(band)) }
  greatest
}

pub fn Profile.tracing_work(self) -> Int { 4 * @flats.size * work.per_angle }

pub fn Profile.reach_work(self) -> Int { (4 * @flats.size + @arcs.size) * work.per_edge }
