// Holds what's said about a stroke against the plain model, with the tolerances in NOTES.md.
import ./job { Job }
import ./machine { Drawing, Machine, Outline }
import ./model { Dot, Lay, Shape }
import ./motion { Phase, Rise }
import ./part { End, Part }
import ./stroke { Cause, Obstacle, Obstruction, Setup }

pub data Trial {
  part: Part,
  brake: Drawing,
  made: List<Bool>,
  setup: Setup,
  has_stop: Bool = false,
}

pub fn Trial.job(self) -> Job { Job { part: @part, machine: Machine(@brake) } }

pub fn Trial.rise(self) -> Rise {
  if @has_stop { :short } else { :full }
}

pub fn Trial.obstruction(self) -> Obstruction? {
  stroke.obstruction(@job(), @made, @setup, @rise())
}

pub fn Trial.angle(self) -> F64 { @part.bends[@setup.bend].angle }

pub fn Trial.lay(self, degrees: F64) -> Lay { model.lay(@part, @made, @setup, degrees, @brake.die) }

// Checks the code's answer for this stroke, and returns it.
pub fn Trial.expect_agreement(self) -> Obstruction? {
  found = @obstruction()
  if found is some(obstruction) {
    @expect_real(obstruction)
    expect stroke.runs_into(@job(), @made, @setup, @rise(), obstruction)
  }

  if found?.severity != :collision {
    @expect_no_overlap(if found is none { 0.0 } else { sure_overlap })
  }

  found
}

// An overlap this deep has to be called a collision, and twice this between two flaps.
pub const sure_overlap = 0.02

// A collision has to be at least this deep, so that it's no graze.
const least_collision = 0.005

// A close call has a gap of 0.02 mm at most, and its moment is given to within 0.005 mm of travel.
const widest_close_call = 0.025 + 2.0 * model.sag

// The overlap that's let through where the tools form the bend.
const intended_overlap = 0.015

// What's reported has to happen, to that section and at that moment.
pub fn Trial.expect_real(self, found: Obstruction) {
  match found.phase {
    :descent => expect found.degrees == 0.0
    :bending => expect 0.0 <= found.degrees <= @angle() + 1e-9
    :retreat => expect found.degrees.is_near(@angle(), 1e-9)
  }

  lay = @lay(found.degrees)
  (inset, widest) = if found.severity is :collision {
    (least_collision, 0.0)
  } else {
    (0.0, widest_close_call)
  }

  match found.cause {
    :meets(section, :sheet(other)) => {
      gap = lay.shape(lay.strip(section), inset).gap(lay.shape(lay.strip(other), inset))
      expect section != other and gap <= 2.0 * widest
    }
    :meets(section, obstacle) => {
      shape = lay.shape(lay.strip(section), inset)
      expect @tools(lay, found.phase)
        .any(tool => tool.obstacle == obstacle and @spare(shape, tool) <= widest)
    }
    :slips(end) => {
      expect @overhang(lay, end) <= widest - inset
      if found.severity is :collision { @expect_short_when_flattened(end) }
    }
    :shallow_bend(end) => {
      expect found.severity is :too_close and @overhang(lay, end) <= -least_collision
      expect @flattened(end).made != @made
    }
    :rests_on_arc => expect lay.arc_rest >= least_collision
  }
}

// The same stroke, without the shallow bends that shorten the leg toward this end.
pub fn Trial.flattened(self, toward: End) -> Trial {
  var trial = self, at: Int = @setup.bend
  loop {
    at += if toward is :a { -1 } else { 1 }
    bend = @part.bends.get(at) else return trial
    if bend.angle <= 10.0 and bend.direction == @part.bends[@setup.bend].direction {
      trial.made[at] = false
    }

    if trial.made[at] { return trial }
  }
}

// The model has to find the flattened leg too short as well, and the code says when to look.
fn Trial.expect_short_when_flattened(self, toward: End) {
  var flat = @flattened(toward)
  if flat.made == @made { return }

  // The other leg mustn't be what's found.
  flat.part.straights[if toward is :a { @setup.bend + 1 } else { @setup.bend }] = 1000.0
  found = flat.obstruction()
  expect found?.severity == :collision and found?.cause == :slips(toward)
  if found is some(slip) { flat.expect_real(slip) }
}

// Looks at all of the ram's way down and up, and at many moments of the bend.
pub fn Trial.expect_no_overlap(self, allowed: F64) {
  expect @overlap(0.0, :descent, allowed) == none
  for step in 1..16 {
    expect @overlap(@angle() * F64(step) / 16.0, :bending, allowed) == none
  }

  expect @overlap(@angle(), :retreat, allowed) == none
}

// Finds anything that's wrong by more than `allowed`. It leaves out only the pairs of sections that
// are on one side of the working bend, which this stroke doesn't move against each other.
pub fn Trial.overlap(self, degrees: F64, phase: Phase, allowed: F64) -> Cause? {
  lay = @lay(degrees)
  if lay.arc_rest > intended_overlap { return :rests_on_arc }
  for end in End.all {
    if @overhang(lay, end) > -allowed { continue }

    // Where a close call is allowed, so is a leg that's only short because of its shallow bends.
    flat = @flattened(end)
    if allowed == 0.0 or flat.overhang(flat.lay(degrees), end) <= -allowed { return :slips(end) }
  }

  tools = @tools(lay, phase)
  for strip in lay.strips {
    whole = lay.shape(strip, allowed)
    pressed = lay.shape(strip, max(allowed, intended_overlap))
    for tool in tools {
      spare = @spare(if tool.obstacle is :punch | :die { pressed } else { whole }, tool)
      if spare <= 0.0 { return :meets(strip.section, tool.obstacle) }
    }
  }

  working = 2 * @setup.bend + 1
  self_overlap(lay, working + 1, working, allowed)
}

// Looks for a strip before `before` that overlaps one from `from` on, and isn't joined to it.
pub fn self_overlap(lay: Lay, before: Size, from: Size, allowed: F64) -> Cause? {
  shapes = lay.strips.map(strip => lay.shape(strip, allowed + model.sag))
  for first in 0..before {
    for second in from..shapes.size {
      if lay.strips[first].to + 1e-9 < lay.strips[second].from
          and shapes[first].gap(shapes[second]) == 0.0 {
        return :meets(lay.strips[first].section, :sheet(lay.strips[second].section))
      }
    }
  }

  none
}

fn Trial.overhang(self, lay: Lay, toward: End) -> F64 {
  straight = match toward {
    :a => @made[..@setup.bend].find_last_where(is_made => is_made).map(bend => bend + 1) else 0
    :b => @made[@setup.bend + 1..].find(true).map(at => @setup.bend + 1 + at) else @made.size
  }

  Dot { x, y } = lay.support
  lay.overhang(straight, toward, Dot { x: if toward == @setup.back { x } else { -x }, y })
}

pub data Tool { obstacle: Obstacle, shape: Shape }

// How much farther some sheet is from a tool than it has to be.
fn Trial.spare(self, sheet: Shape, tool: Tool) -> F64 {
  needed: F64 = if tool.obstacle is :margin(_) { @brake.margin } else { 0.0 }
  sheet.gap(tool.shape, needed + 1.0) - needed
}

// The highest that the punch's tip gets while the sheet lies like this.
pub fn Trial.highest_tip(self, lay: Lay, phase: Phase) -> F64 {
  if phase is :bending { return lay.tip_height }
  stop = lay.tip_height + @part.thickness
  if phase is :retreat and @has_stop and stop < @brake.open_height { return stop }
  @brake.open_height
}

// All the space that the machine takes up while the sheet lies like this.
pub fn Trial.tools(self, lay: Lay, phase: Phase) -> List<Tool> {
  Drawing { punch, die, frame, .. } = @brake
  top = @highest_tip(lay, phase)
  var tools = swept(:die, die, 0.0, 0.0) + swept(:punch, punch, lay.tip_height, top)
  for part in frame {
    (low, high) = if part.on_ram { (lay.tip_height, top) } else { (0.0, 0.0) }
    obstacle: Obstacle = if @brake.margin == 0.0 { :frame(part.name) } else { :margin(part.name) }
    tools += swept(obstacle, part.outline, low, high)
  }

  tools
}

// An outline at its lowest, and what each of its edges passes over on the way to its highest.
fn swept(obstacle: Obstacle, outline: Outline, low: F64, high: F64) -> List<Tool> {
  var tools: List<Tool> = [Tool { obstacle, shape: Shape.raised(outline, low) }]
  if low == high { return tools }
  for index, (x, y) in outline {
    (next_x, next_y) = outline[(index + 1) % outline.size]
    shape = Shape([
      Dot { x, y: y + low },
      Dot { x: next_x, y: next_y + low },
      Dot { x: next_x, y: next_y + high },
      Dot { x, y: y + high },
    ])

    tools.push(Tool { obstacle, shape })
  }

  tools
}
