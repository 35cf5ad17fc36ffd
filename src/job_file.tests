// Writes job files from values. The fields' names are spelled out here, and aren't taken from the
// program's types, so that a test notices if one changes.
import json
import ./fixtures { block, straight_punch, vee_die }
import ./machine { BackGauge, FrameDrawing, Outline }

const ram: FrameDrawing = FrameDrawing { ..block("ram", -30.0, 120.0, 30.0, 400.0), on_ram: true }
const bed: FrameDrawing = block("bed", -50.0, -400.0, 50.0, -60.0)

// The defaults are those of examples/channel.json. A negative angle is a bend down.
pub data JobFile {
  straights: List<F64>,
  angles: List<F64>,
  radii: List<F64>? = none,  // One for each bend, or else 2 mm for all.
  thickness: F64 = 2.0,
  k_factor: F64 = 0.44,
  open_height: F64 = 10.0,
  punch: Outline = straight_punch,
  frame: List<FrameDrawing> = [ram, bed],
  back_gauge: BackGauge? = none,
  margin: F64? = none,
}

pub fn JobFile.new(straights: [F64], angles: [F64]) -> JobFile { JobFile { straights, angles } }

pub fn JobFile.with_radii(self, take radii: List<F64>) -> JobFile { JobFile { ..self, radii } }

// The gauge of examples/gauged.json.
pub const usual_gauge: BackGauge = BackGauge {
  nearest: 10.0,
  farthest: 500.0,
  finger: 10.0,
  heights: [0.2, -12.0, 15.0],
}

pub fn JobFile.with_gauge(self, back_gauge: BackGauge = usual_gauge) -> JobFile {
  JobFile { ..self, back_gauge }
}

pub fn JobFile.with_margin(self, margin: F64) -> JobFile { JobFile { ..self, margin } }

pub fn JobFile.with_frame_part(self, part: FrameDrawing) -> JobFile {
  JobFile { ..self, frame: @frame + [part] }
}

pub fn JobFile.text(self) -> Text {
  object([("part", @part_text()), ("machine", @machine_text())])
}

fn JobFile.part_text(self) -> Text {
  radii = @radii else List.filled(@angles.size, 2.0)
  bends = List.filled_by(@angles.size, at => object([
    ("angle", "{@angles[at].abs()}"),
    ("radius", "{radii[at]}"),
    ("direction", json.quote(if @angles[at] > 0.0 { "up" } else { "down" })),
  ]))

  object([
    ("thickness", "{@thickness}"),
    ("k_factor", "{@k_factor}"),
    ("straights", json.encode(@straights)),
    ("bends", "[{bends.join(", ")}]"),
  ])
}

fn JobFile.machine_text(self) -> Text {
  var fields: List<(Text, Text)> = [
    ("open_height", "{@open_height}"),
    ("punch", json.encode(@punch)),
    ("die", json.encode(vee_die)),
    ("frame", "[{@frame.map(frame_part_text).join(", ")}]"),
  ]

  if @back_gauge is some(back_gauge) { fields.push(("back_gauge", gauge_text(back_gauge))) }
  if @margin is some(margin) { fields.push(("margin", "{margin}")) }
  object(fields)
}

fn frame_part_text(part: FrameDrawing) -> Text {
  object([
    ("name", json.quote(part.name)),
    ("on_ram", "{part.on_ram}"),
    ("outline", json.encode(part.outline)),
  ])
}

fn gauge_text(back_gauge: BackGauge) -> Text {
  object([
    ("nearest", "{back_gauge.nearest}"),
    ("farthest", "{back_gauge.farthest}"),
    ("finger", "{back_gauge.finger}"),
    ("heights", json.encode(back_gauge.heights)),
  ])
}

// Each value is JSON already.
fn object(fields: [(Text, Text)]) -> Text {
  members = fields.map(((name, value)) => "{json.quote(name)}: {value}")
  "\{{members.join(", ")}}"
}
