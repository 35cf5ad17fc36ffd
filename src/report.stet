// The words that the operator reads. Straights and bends are numbered from 1, starting at end A.
import printf
import unicode { Align }
import ./gauge { Setting }
import ./order { ObstructedStep, Order }
import ./part { Direction, End, Part, Thickness }
import ./planner { Verdict }
import ./refutation { Pattern, Refutation }
import ./sheet { Section }
import ./stroke { Cause, Obstacle, Obstruction }

// A tangled part can have thousands of obstructions, and the first few show what's wrong.
const max_listed = 12

const bend_alignments: List<Align> = [:right, :right, :left, :right, :right]
const step_alignments: List<Align> = [:right, :right, :left, :left, :right, :right, :right]

pub fn blank(part: Part) -> Text {
  spec length = part.blank().length.to_fixed(2)
  claim result
    == if part.bends.is_empty() {
      "Flat length: {length} mm\n"
    } else {
      "Flat length: {length} mm\n\n{unicode.format_table(bend_rows(part), bend_alignments)}"
    }

  heading = "Flat length: {part.blank().length.to_fixed(2)} mm\n"
  if part.bends.is_empty() { return heading }
  "{heading}\n{unicode.format_table(bend_rows(part), bend_alignments)}"
}

fn bend_rows(part: Part) -> List<List<Text>> {
  // Below the heading, each bend has a row with its own measurements.
  claim result.size == part.bends.size + 1
  claim every index, bend in part.bends {
    result[index + 1] is [number, angle, direction, allowance, line]
      and number == "{index + 1}"
      and angle == "{bend.angle}°"
      and direction == bend.direction.name
      and allowance == "{part.allowance(bend).to_fixed(2)} mm"
      and line == "{part.blank().bend_lines[index].to_fixed(2)} mm"
  }

  lines = part.blank().bend_lines
  var rows: List<List<Text>> = [["Bend", "Angle", "Direction", "Allowance", "Line from end A"]]
  for index, bend in part.bends {
    rows.push([
      "{index + 1}",
      "{bend.angle}°",
      bend.direction.name,
      "{part.allowance(bend).to_fixed(2)} mm",
      "{lines[index].to_fixed(2)} mm",
    ])
  }

  rows
}

pub fn verdict(part: Part, reached: Verdict) -> Text {
  claim if reached is :sequence(order) and not order.steps.is_empty() {
    result
      == "Bending order:\n\n{unicode.format_table(step_rows(part, order), step_alignments)}"
        + stop_notes(part, order.stops())
        + if order.is_cut_short {
          "\nThe search reached its limit, so a better order may exist.\n"
        } else {
          ""
        }
  }

  match reached {
    :sequence(order) => sequence(part, order) + stop_notes(part, order.stops()) + limit_note(order)
    :impossible(evidence) => impossible(evidence)
    :too_close(steps) => obstructed_steps(
      "Too close to call: no order is sure to clear, and one comes down to this.",
      steps,
    )
    :margin_not_kept(steps) => obstructed_steps(
      "Margin not kept: there's an order without the margin, but none is sure to keep it.",
      steps,
    )
    :undecided => "Undecided: the search reached its limit. The part may still be possible.\n"
  }
}

// The punch folds the sheet toward whichever face is up.
table face_up(direction: Direction) -> Str {
  :up   => "top"
  :down => "bottom"
}

fn sequence(part: Part, order: Order) -> Text {
  if order.steps.is_empty() { return "There's nothing to bend.\n" }
  "Bending order:\n\n{unicode.format_table(step_rows(part, order), step_alignments)}"
}

fn step_rows(part: Part, order: Order) -> List<List<Text>> {
  require order.steps.all(step => step.setup.bend < part.bends.size)

  // Below the heading, each step has a row with its bend, the face that the bend folds toward, and
  // the end that was checked behind the punch.
  claim result.size == order.steps.size + 1
  claim every index, step in order.steps {
    result[index + 1] is [number, bend, face, end, ..]
      and number == "{index + 1}"
      and bend == "{step.setup.bend + 1}"
      and face == (if part.bends[step.setup.bend].direction is :up { "top" } else { "bottom" })
      and end == (if step.setup.back is :a { "A" } else { "B" })
  }

  // With a gauge, the row ends with that step's own setting. Otherwise it ends there.
  claim every index, step in order.steps {
    if order.is_gauged {
      result[index + 1][4..] == setting_cells(step.setting)
    } else {
      result[index + 1].size == 4
    }
  }

  var rows: List<List<Text>> = [["Step", "Bend", "Face up", "End into the machine"]]
  if order.is_gauged { rows[0].extend(["Gauge", "Height", "Back off"]) }
  for index, step in order.steps {
    face = face_up(part.bends[step.setup.bend].direction)
    var row: List<Text> = ["{index + 1}", "{step.setup.bend + 1}", face, end_name(step.setup.back)]
    if order.is_gauged { row += setting_cells(step.setting) }
    rows.push(row)
  }

  rows
}

fn setting_cells(setting: Setting?) -> List<Text> {
  claim result is [position, height, back_off]
    and if setting is some(given) {
      position == "{given.position.to_fixed(2)} mm"
        and height == "{given.height.to_fixed(2)} mm"
        and back_off == "{given.back_off} mm"
    } else {
      position == "scribe"
    }

  Setting { position, height, back_off } = setting else return ["scribe", "-", "-"]
  ["{position.to_fixed(2)} mm", "{height.to_fixed(2)} mm", "{back_off} mm"]
}

fn stop_notes(part: Part, stops: [Size]) -> Text {
  // Each stop has a line, and there are no others.
  claim result == if stops.is_empty() { "" } else { "\n{stop_lines(part, stops).join("")}" }

  if stops.is_empty() { return "" }
  "\n{stop_lines(part, stops).join("")}"
}

fn stop_lines(part: Part, stops: [Size]) -> List<Text> {
  // A line has its step's number in the table, and the rise that was checked, rounded down.
  claim result.size == stops.size
  claim every index, at in stops {
    result[index]
      == "Step {at + 1}: raise the ram only {rounded_down(part.thickness).to_fixed(2)} mm, "
        + "then slide the part off sideways.\n"
  }

  rise = rounded_down(part.thickness).to_fixed(2)
  stops.map(
    at => "Step {at + 1}: raise the ram only {rise} mm, then slide the part off sideways.\n"
  )
}

// Rounds down to 0.01 mm. `floor` won't do, since 1.15 × 100 comes to just under 115.
fn rounded_down(rise: Thickness) -> F64 {
  claim result <= rise
  claim rise - result < 0.0101

  hundredths = (rise * 100.0).round()
  if hundredths / 100.0 <= rise { hundredths / 100.0 } else { (hundredths - 1.0) / 100.0 }
}

fn limit_note(order: Order) -> Str {
  if not order.is_cut_short { return "" }
  "\nThe search reached its limit, so a better order may exist.\n"
}

fn obstructed_steps(heading: Str, steps: [ObstructedStep]) -> Text {
  var text = "{heading}\n\n"
  for ObstructedStep { setup, obstruction } in steps {
    text += "- Bend {setup.bend + 1}, {facing([setup.back])}: {event(obstruction)}.\n"
  }

  text
}

fn impossible(evidence: Refutation) -> Text {
  stuck = evidence.dead_ends[evidence.start].pattern
  bends = match stuck.made.size {
    1 => "bend {stuck.end()} can't be made"
    2 => "bends {stuck.first + 1} and {stuck.end()} can't both be made"
    else => "bends {stuck.first + 1} to {stuck.end()} can't all be made"
  }

  // Where both orientations end in the same way, they share a line.
  var culprits = Set<Text>(), lines = Map<(Text, Text), List<End>>()
  for ban in evidence.bans_in_use() {
    culprits.add(culprit(ban.obstruction.cause))
    attempt = "Bend {ban.setup.bend + 1}{circumstances(ban.when, ban.setup.bend)}"
    lines.get_or_insert((attempt, event(ban.obstruction)), []).push(ban.setup.back)
  }

  var text = "Impossible: {bends}, in any order or orientation.\n"
  text += "In the way: {listing(culprits.keys())}.\n\n"
  for line in lines.entry_list().first_items(max_listed) {
    text += "- {line.key.0}, {facing(line.value)}: {line.key.1}.\n"
  }

  if lines.size > max_listed { text += "- And {lines.size - max_listed} more.\n" }
  text
}

// Says which of the other bends that matter are made, as in " after 1 and 2 and before 4".
fn circumstances(pattern: Pattern, working: Size) -> Text {
  var made = List<Text>(), flat = List<Text>()
  for at, is_made in pattern.made {
    bend = pattern.first + at
    if is_made { made.push("{bend + 1}") } else if bend != working { flat.push("{bend + 1}") }
  }

  after = if made.is_empty() { "" } else { " after {listing(made)}" }
  if flat.is_empty() { return after }
  "{after}{if made.is_empty() { "" } else { " but" }} before {listing(flat)}"
}

fn facing(ends: [End]) -> Text {
  [end] = ends else return "either end in"
  "end {end_name(end)} in"
}

fn event(obstruction: Obstruction) -> Text {
  is_real = obstruction.severity is :collision
  what = match obstruction.cause {
    :meets(section, :margin(name)) if is_real =>
      "{section_name(section)} enters {obstacle_name(:margin(name))}"
    :meets(section, obstacle) =>
      "{section_name(section)} {if is_real { "hits" } else { "grazes" }} {obstacle_name(obstacle)}"
    :slips(end) => {
      how = if is_real { "is too short to reach" } else { "only just reaches" }
      "the leg toward end {end_name(end)} {how} the die's shoulder"
    }
    :shallow_bend(end) =>
      return "the leg toward end {end_name(end)} has a shallow bend inside the die's groove"
    :rests_on_arc => return "its radius is too large for the die's groove"
  }

  match obstruction.phase {
    :descent => "{what} before the bend starts"
    :bending => "{what} at about {obstruction.degrees.to_fixed(0)}° of bend"
    :retreat => "{what} as the ram goes back up"
  }
}

fn culprit(cause: Cause) -> Text {
  match cause {
    :meets(_, :sheet(_)) => "the sheet itself"
    :meets(_, obstacle) => obstacle_name(obstacle)
    :slips(_) | :shallow_bend(_) | :rests_on_arc => "the width of the die's groove"
  }
}

fn obstacle_name(obstacle: Obstacle) -> Text {
  match obstacle {
    :punch => "the punch"
    :die => "the die"
    :frame(name) => "the frame ({printf.replace_control_chars(name)})"
    :margin(name) => "the margin around {obstacle_name(:frame(name))}"
    :sheet(section) => section_name(section)
  }
}

fn section_name(section: Section) -> Text {
  match section {
    :straight(index) => "straight {index + 1}"
    :bend(index) => "bend {index + 1}"
  }
}

fn end_name(end: End) -> Text { end.name.upper_ascii() }

// As in "1, 2 and 3".
fn listing(items: [Text]) -> Text {
  if items.size <= 1 { return items.join("") }
  "{items[..items.size - 1].join(", ")} and {items[items.size - 1]}"
}
