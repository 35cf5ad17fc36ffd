// These tests run the real main on a simulated machine.
import server/scenarios { CommandResult, run_command, write_file }

const bracket: Str = embed "../examples/bracket.json"
const deep_channel: Str = embed "../examples/deep-channel.json"
const channel: Str = embed "../examples/channel.json"
const gooseneck: Str = embed "../examples/gooseneck.json"

fn with_tool(scene: fn()) { scenarios.run(main, autostart: false, scene) }

fn run_job(text: Str) -> CommandResult {
  write_file("job.json", text)
  run_command("job.json")
}

fn refusal(message: Str) -> CommandResult {
  CommandResult { exit_code: 2, stderr: "bendseq: {message}\n" }
}

test "prints the flat length and a bending order" with scenarios {
  with_tool(() => {
    expect run_job(bracket) == CommandResult {
      stdout: """
        Flat length: 226.59 mm

        Bend  Angle  Direction  Allowance  Line from end A
           1    90°  down         4.52 mm         22.26 mm
           2    60°  up           3.02 mm         66.03 mm
           3    90°  up           4.52 mm        159.80 mm
           4    90°  up           4.52 mm        214.33 mm

        Bending order:

        Step  Bend  Face up  End into the machine
           1     1  bottom   A
           2     2  top      A
           3     4  top      B
           4     3  top      B

        """,
    }
  })
}

test "says what makes a part impossible" with scenarios {
  with_tool(() => {
    expect run_job(deep_channel) == CommandResult {
      exit_code: 1,
      stdout: """
        Flat length: 159.05 mm

        Bend  Angle  Direction  Allowance  Line from end A
           1    90°  up           4.52 mm         62.26 mm
           2    90°  up           4.52 mm         96.79 mm

        Impossible: bends 1 and 2 can't both be made, in any order or orientation.
        In the way: the punch.

        - Bend 1 after 2, either end in: straight 3 hits the punch at about 49° of bend.
        - Bend 2 after 1, either end in: straight 1 hits the punch at about 49° of bend.

        """,
    }
  })
}

test "a gooseneck makes a channel, if the ram stops before it catches the flange" with scenarios {
  with_tool(() => {
    expect run_job(gooseneck) == CommandResult {
      stdout: """
        Flat length: 119.05 mm

        Bend  Angle  Direction  Allowance  Line from end A
           1    90°  up           4.52 mm         42.26 mm
           2    90°  up           4.52 mm         76.79 mm

        Bending order:

        Step  Bend  Face up  End into the machine
           1     1  top      A
           2     2  top      B

        Step 2: raise the ram only 2.00 mm, then slide the part off sideways.

        """,
    }
  })
}

fn on_gooseneck(straights: Str) -> Text { gooseneck.replace("[40, 30, 40]", straights) }

// The lines below the heading of the order that's offered.
fn order_for(text: Str) -> List<Text> {
  result = run_job(text)
  expect result.exit_code == 0
  (_, some(order)) = result.stdout.cut_text("End into the machine\n") else panic("there's an order")
  order.lines().map(line => "{line}")
}

test "there's no stop if the ram opens less, or another order needs none" with scenarios {
  with_tool(() => {
    expect order_for(gooseneck.replace(`"open_height": 100`, `"open_height": 10`))
      == ["   1     1  top      A", "   2     2  top      B"]
    expect order_for(on_gooseneck("[40, 30, 15]"))
      == ["   1     2  top      A", "   2     1  top      A"]
  })
}

test "a stop's rise is the sheet's thickness, whichever face is up" with scenarios {
  with_tool(() => {
    thin = on_gooseneck("[40, 30, 200]").replace(`"thickness": 2`, `"thickness": 1.5`)
    expect order_for(thin.replace(`"up"`, `"down"`)) == [
      "   1     1  bottom   A",
      "   2     2  bottom   B",
      "",
      "Step 2: raise the ram only 1.50 mm, then slide the part off sideways.",
    ]
  })
}

test "a stop's rise is rounded down, and one that's given to 0.01 mm prints as given"
    with scenarios {
  (thickness, rise) = each(("1.127", "1.12"), ("1.15", "1.15"))
  with_tool(() => {
    expect order_for(gooseneck.replace(`"thickness": 2`, "\"thickness\": {thickness}")) == [
      "   1     1  top      A",
      "   2     2  top      B",
      "",
      "Step 2: raise the ram only {rise} mm, then slide the part off sideways.",
    ]
  })
}

test "each stop has a line, with the number of its step and not its bend" with scenarios {
  with_tool(() => {
    down = `{"angle": 90, "radius": 2, "direction": "down"}`
    two_channels =
      on_gooseneck("[40, 30, 200, 30, 40]").replace("\"up\"}\n", "\"up\"}, {down}, {down}\n")
    expect order_for(two_channels) == [
      "   1     1  top      A",
      "   2     2  top      B",
      "   3     4  bottom   B",
      "   4     3  bottom   A",
      "",
      "Step 2: raise the ram only 2.00 mm, then slide the part off sideways.",
      "Step 4: raise the ram only 2.00 mm, then slide the part off sideways.",
    ]
  })
}

test "a channel is impossible if even the short rise catches it" with scenarios {
  with_tool(() => {
    stout = gooseneck.replace("[35, 52], [-3, 6]", "[35, 51.5], [-6, 10.5]")
    expect order_for(stout.replace("[40, 30, 40]", "[40, 10, 40]")) == [
      "   1     1  top      A",
      "   2     2  top      B",
      "",
      "Step 2: raise the ram only 2.00 mm, then slide the part off sideways.",
    ]

    result = run_job(stout.replace("[40, 30, 40]", "[40, 9.3, 40]"))
    expect result.exit_code == 1 and result.stdout.ends_with("""
      Impossible: bends 1 and 2 can't both be made, in any order or orientation.
      In the way: the punch.

      - Bend 1 after 2, end A in: straight 3 hits the punch as the ram goes back up.
      - Bend 1 after 2, end B in: bend 2 hits the punch at about 81° of bend.
      - Bend 2 after 1, end A in: bend 1 hits the punch at about 81° of bend.
      - Bend 2 after 1, end B in: straight 1 hits the punch as the ram goes back up.

      """)
  })
}

test "a close call has its own exit code, and no order is offered" with scenarios {
  with_tool(() => {
    result = run_job(channel.replace("[25, 80, 25]", "[7.314, 80, 25]"))
    expect result.exit_code == 3 and not result.stdout.contains("Bending order")
    expect result.stdout.contains("the leg toward end A only just reaches the die's shoulder")
  })
}

test "a mistake in the part is refused with its place" with scenarios {
  with_tool(() => {
    expect run_job(channel.replace(`"thickness": 2`, `"thickness": 0`))
      == refusal(`"part.thickness": must be from 0.05 to 100000 mm`)
    expect run_job(channel.replace("0.44", "44")) == refusal(`"part.k_factor": must be from 0 to 1`)
    expect run_job(channel.replace("[25, 80, 25]", "[25, -80, 25]"))
      == refusal(`"part.straights[1]": must be from 0 to 100000 mm`)
    expect run_job(channel.replace("[25, 80, 25]", "[25, 80]"))
      == refusal(`"part": needs exactly one more straight than bends`)
    expect run_job(channel.replace(`"angle": 90`, `"angle": 180`))
      == refusal(`"part.bends[0].angle": must be over 0 and at most 179 degrees`)
  })
}

test "a mistake in the machine is refused with its place" with scenarios {
  with_tool(() => {
    expect run_job(channel.replace("[0, -12]", "[1, -12]"))
      == refusal(`"machine.die": needs a groove whose corners mirror each other about x = 0`)
    expect run_job(channel.replace(`"open_height": 10`, `"open_height": 1`))
      == refusal(`"machine.open_height": must be at least the sheet's thickness`)
    expect run_job(channel.replace("[5, 120]", "[5, 1e9]"))
      == refusal(`"machine.punch[2][1]": must be from -100000 to 100000 mm`)
    expect run_job(channel.replace("on_ram", "onram")).exit_code == 2
  })
}

const usual_gauge: Str = `{"nearest": 10, "farthest": 500, "finger": 10, "heights": [0.2, -12, 15]}`

fn with_gauge(text: Str, gauge: Str = usual_gauge) -> Text {
  text.replace(`"frame": [`, "\"back_gauge\": {gauge}, \"frame\": [")
}

// The channel's machine with a gauge, and a part with these straights and bends of a 2 mm radius. A
// negative angle is a bend down.
fn gauged_job(straights: Str, angles: [Int], gauge: Str = usual_gauge) -> Text {
  bends = angles.map(angle => {
    direction = if angle > 0 { "up" } else { "down" }
    "\{\"angle\": {angle.abs()}, \"radius\": 2, \"direction\": \"{direction}\"}"
  })

  (_, some(machine)) = channel.cut_text(`"machine": `) else panic("there's a machine")
  part = "\"thickness\": 2, \"k_factor\": 0.44, \"straights\": {straights}, \"bends\": [{bends.join(", ")}]"
  with_gauge("\{\"part\": \{{part}}, \"machine\": {machine}", gauge)
}

// The lines of the order that's offered, from the table's heading on.
fn table_for(text: Str) -> List<Text> {
  result = run_job(text)
  expect result.exit_code == 0 and result.stdout.ends_with("\n")
  (_, some(order)) = result.stdout.cut_text("Bending order:\n\n") else panic("there's an order")
  order.lines().map(line => "{line}")
}

test "with a gauge, each step has its position, height and back-off" with scenarios {
  with_tool(() => {
    expect table_for(with_gauge(channel)) == [
      "Step  Bend  Face up  End into the machine     Gauge   Height  Back off",
      "   1     1  top      A                     27.26 mm  0.20 mm      1 mm",
      "   2     2  top      A                     86.26 mm  0.20 mm      1 mm",
    ]

    expect table_for(gauged_job("[25, 40, 600]", [90, -90])) == [
      "Step  Bend  Face up  End into the machine     Gauge     Height  Back off",
      "   1     1  top      A                     27.26 mm    0.20 mm      1 mm",
      "   2     2  bottom   A                     46.26 mm  -12.00 mm      9 mm",
    ]
  })
}

test "a step is scribed if only a slope meets the finger" with scenarios {
  with_tool(() => {
    expect table_for(gauged_job("[60, 50, 600]", [45, 90])) == [
      "Step  Bend  Face up  End into the machine     Gauge   Height  Back off",
      "   1     1  top      A                     61.13 mm  0.20 mm      1 mm",
      "   2     2  top      A                       scribe        -         -",
    ]
  })
}

test "with a gauge, the order has the fewest scribed steps, and then turns" with scenarios {
  with_tool(() => {
    short_gauge = `{"nearest": 10, "farthest": 60, "finger": 10, "heights": [-5, 0.2]}`
    expect table_for(gauged_job("[10, 80, 25]", [90, 90], short_gauge)) == [
      "Step  Bend  Face up  End into the machine     Gauge    Height  Back off",
      "   1     1  top      A                     12.26 mm   0.20 mm      1 mm",
      "   2     2  top      B                     27.26 mm  -5.00 mm      1 mm",
    ]

    expect table_for(gauged_job("[20, 40, 90, 50, 10]", [-90, 60, 90, 90])) == [
      "Step  Bend  Face up  End into the machine      Gauge   Height  Back off",
      "   1     1  bottom   A                      22.26 mm  0.20 mm      1 mm",
      "   2     2  top      B                     160.56 mm  0.20 mm      1 mm",
      "   3     4  top      B                      12.26 mm  0.20 mm      1 mm",
      "   4     3  top      B                      56.26 mm  0.20 mm      1 mm",
    ]
  })
}

test "stops follow a gauged table too" with scenarios {
  with_tool(() => {
    expect table_for(with_gauge(gooseneck)) == [
      "Step  Bend  Face up  End into the machine     Gauge   Height  Back off",
      "   1     1  top      B                     76.79 mm  0.20 mm      1 mm",
      "   2     2  top      B                     42.26 mm  0.20 mm      1 mm",
      "",
      "Step 2: raise the ram only 2.00 mm, then slide the part off sideways.",
    ]
  })
}

test "a gauge changes nothing for a part that has no order, or no bends" with scenarios {
  with_tool(() => {
    grazing = channel.replace("[25, 80, 25]", "[7.314, 80, 25]")
    expect run_job(with_gauge(deep_channel)) == run_job(deep_channel)
    expect run_job(with_gauge(grazing)) == run_job(grazing)
    expect run_job(gauged_job("[25]", []))
      == CommandResult { stdout: "Flat length: 25.00 mm\n\nThere's nothing to bend.\n" }
  })
}

test "a mistake in the gauge is refused with its field" with scenarios {
  (right, wrong, field, reason) = each(
    (`"nearest": 10`, `"nearest": -1`, "nearest", "must be from 0 to 100000 mm"),
    (`"farthest": 500`, `"farthest": 9.99`, "farthest", `must be at least "nearest"`),
    (`"finger": 10`, `"finger": 1.99`, "finger", "must be from 2 to 100000 mm"),
    ("[0.2, -12, 15]", "[]", "heights", "needs at least one height"),
    ("-12", "-1e9", "heights[1]", "must be from -100000 to 100000 mm"),
    (`"nearest": 10, `, "", "nearest", "is needed"),
    (`"farthest": 500, `, "", "farthest", "is needed"),
    (`"finger": 10, `, "", "finger", "is needed"),
    (`, "heights": [0.2, -12, 15]`, "", "heights", "is needed"),
  )

  with_tool(() => {
    expect run_job(with_gauge(channel, usual_gauge.replace(right, wrong)))
      == refusal("\"machine.back_gauge.{field}\": {reason}")
  })
}

test "a gauge may be at the edge of what's allowed, but can't be null" with scenarios {
  with_tool(() => {
    least = `{"nearest": 0, "farthest": 0, "finger": 2, "heights": [0]}`
    expect run_job(with_gauge(channel, least)).exit_code == 0
    expect run_job(with_gauge(channel, "null")).exit_code == 2
  })
}

fn with_margin(text: Str, margin: Str) -> Text {
  text.replace(`"frame": [`, "\"margin\": {margin}, \"frame\": [")
}

test "a margin has to be a number from 0 to 100000" with scenarios {
  (margin, reason) = each(
    ("-1", "must be from 0 to 100000 mm"),
    ("-0.001", "must be from 0 to 100000 mm"),
    ("100000.01", "must be from 0 to 100000 mm"),
    ("null", "is null"),
    (`"3"`, "must be a number"),
    (`"NaN"`, "must be a finite number"),
    ("true", "must be a number"),
    ("[3]", "must be a number"),
  )

  with_tool(() => {
    expect run_job(with_margin(channel, margin)) == refusal("\"machine.margin\": {reason}")
  })
}

test "a margin of 0 is the same as none" with scenarios {
  grazing = channel.replace("[25, 80, 25]", "[7.314, 80, 25]")
  with_tool(() => {
    for text in [bracket, deep_channel, gooseneck, grazing, with_gauge(gooseneck)] {
      expect run_job(with_margin(text, "0")) == run_job(text)
    }
  })
}

test "a margin changes the order, but not how near the finger is" with scenarios {
  with_tool(() => {
    zed = gauged_job("[55, 40, 25]", [90, -90])
    expect table_for(with_margin(zed, "0")) == [
      "Step  Bend  Face up  End into the machine     Gauge     Height  Back off",
      "   1     1  top      A                     57.26 mm    0.20 mm      1 mm",
      "   2     2  bottom   A                     46.26 mm  -12.00 mm     26 mm",
    ]

    expect table_for(with_margin(zed, "5")) == [
      "Step  Bend  Face up  End into the machine      Gauge   Height  Back off",
      "   1     2  bottom   A                     101.79 mm  0.20 mm      1 mm",
      "   2     1  top      A                      57.26 mm  0.20 mm      1 mm",
    ]
  })
}

fn with_frame_part(text: Str, name: Str, on_ram: Bool, outline: Str) -> Text {
  part = "\{\"name\": \"{name}\", \"on_ram\": {on_ram}, \"outline\": {outline}}"
  text.replace(`"frame": [`, "\"frame\": [{part}, ")
}

// A leg of 100 mm swings past this bracket's corner, about 4 mm from it.
fn by_bracket(straights: Str, gauge: Str = usual_gauge) -> Text {
  outline = "[[97, 41], [120, 41], [120, 60], [97, 60]]"
  with_frame_part(gauged_job(straights, [90], gauge), "bracket", false, outline)
}

fn without_gauge(text: Str) -> Text { text.replace("\"back_gauge\": {usual_gauge}, ", "") }

test "the sheet is turned to keep its margin from a corner, even if it's then scribed"
    with scenarios {
  with_tool(() => {
    expect table_for(with_margin(by_bracket("[100, 40]"), "3.5")) == [
      "Step  Bend  Face up  End into the machine      Gauge   Height  Back off",
      "   1     1  top      A                     102.26 mm  0.20 mm      1 mm",
    ]

    expect order_for(with_margin(without_gauge(by_bracket("[100, 40]")), "4.5"))
      == ["   1     1  top      B"]

    far_gauge = usual_gauge.replace(`"nearest": 10`, `"nearest": 20`)
    expect table_for(with_margin(by_bracket("[100, 12]", far_gauge), "4.5")) == [
      "Step  Bend  Face up  End into the machine   Gauge  Height  Back off",
      "   1     1  top      B                     scribe       -         -",
    ]
  })
}

test "a step gets a stop if only the full rise comes too near" with scenarios {
  with_tool(() => {
    wide_open =
      gauged_job("[30, 42, 30]", [90, 90]).replace(`"open_height": 10`, `"open_height": 100`)
    clamped = with_frame_part(wide_open, "clamp", true, "[[-8, 25], [8, 25], [8, 35], [-8, 35]]")
    steps: List<Text> = [
      "Step  Bend  Face up  End into the machine     Gauge   Height  Back off",
      "   1     1  top      A                     32.26 mm  0.20 mm      1 mm",
      "   2     2  top      A                     48.26 mm  0.20 mm      1 mm",
    ]

    expect table_for(clamped) == steps
    expect table_for(with_margin(clamped, "3"))
      == steps + ["", "Step 2: raise the ram only 2.00 mm, then slide the part off sideways."]
  })
}

test "a margin changes nothing for a part that has no order without it" with scenarios {
  margin = each("5", "100000")
  with_tool(() => {
    for text in [deep_channel, channel.replace("[25, 80, 25]", "[7.314, 80, 25]")] {
      expect run_job(with_margin(text, margin)) == run_job(text)
    }
  })
}

test "a part that only the margin stops is told so, and isn't impossible" with scenarios {
  with_tool(() => {
    // The bed is 60 mm below the flat sheet, and the bend has sunk 3 mm by 45.2°.
    text = with_margin(gauged_job("[25, 25]", [90]), "57")
    result = run_job(text)
    expect result == run_job(without_gauge(text))
    expect result.exit_code == 3 and result.stdout.ends_with("""
      Margin not kept: there's an order without the margin, but none is sure to keep it.

      - Bend 1, end A in: bend 1 enters the margin around the frame (bed) at about 45° of bend.

      """)
  })
}

test "a margin that's missed isn't said to be too close to call" with scenarios {
  with_tool(() => {
    expect run_job(with_margin(channel, "55")) == CommandResult {
      exit_code: 3,
      stdout: """
        Flat length: 139.05 mm

        Bend  Angle  Direction  Allowance  Line from end A
           1    90°  up           4.52 mm         27.26 mm
           2    90°  up           4.52 mm        111.79 mm

        Margin not kept: there's an order without the margin, but none is sure to keep it.

        - Bend 1, end A in: bend 1 enters the margin around the frame (bed) at about 74° of bend.
        - Bend 2, end A in: bend 2 enters the margin around the frame (bed) at about 74° of bend.

        """,
    }
  })
}

test "a graze is still too close to call with a margin" with scenarios {
  with_tool(() => {
    outline = "[[-300, -20], [-60, -20], [-60, 0], [-300, 0]]"
    on_table = with_frame_part(plain_job("[100, 100]", [90]), "table", false, outline)
    result = run_job(with_margin(on_table, "3"))
    expect result.exit_code == 3 and result.stdout.ends_with("""
      Too close to call: no order is sure to clear, and one comes down to this.

      - Bend 1, end A in: straight 2 grazes the frame (table) before the bend starts.

      """)
  })
}

fn plain_job(straights: Str, angles: [Int]) -> Text { without_gauge(gauged_job(straights, angles)) }

test "a bump-bent curve is a close call, and not impossible" with scenarios {
  with_tool(() => {
    angles = [3, 3, 3, 3, 3, 3]
    expect run_job(plain_job("[50, 7.95, 7.95, 7.95, 7.95, 7.95, 50]", angles)).exit_code == 0
    expect run_job(plain_job("[50, 7.85, 7.85, 7.85, 7.85, 7.85, 50]", angles)) == CommandResult {
      exit_code: 3,
      stdout: """
        Flat length: 140.15 mm

        Bend  Angle  Direction  Allowance  Line from end A
           1     3°  up           0.15 mm         50.08 mm
           2     3°  up           0.15 mm         58.08 mm
           3     3°  up           0.15 mm         66.08 mm
           4     3°  up           0.15 mm         74.08 mm
           5     3°  up           0.15 mm         82.08 mm
           6     3°  up           0.15 mm         90.08 mm

        Too close to call: no order is sure to clear, and one comes down to this.

        - Bend 2, end A in: the leg toward end A has a shallow bend inside the die's groove.
        - Bend 3, end A in: the leg toward end A has a shallow bend inside the die's groove.
        - Bend 4, end A in: the leg toward end A has a shallow bend inside the die's groove.
        - Bend 5, end A in: the leg toward end A has a shallow bend inside the die's groove.
        - Bend 6, end A in: the leg toward end A has a shallow bend inside the die's groove.

        """,
    }
  })
}

test "a bend of 10° or less is shallow" with scenarios {
  (angles, bend, end) = each(([1, 1], 2, "A"), ([30, 10], 1, "B"))
  with_tool(() => {
    result = run_job(plain_job("[50, 5, 50]", angles))
    expect result.exit_code == 3 and result.stdout.ends_with("""
      Too close to call: no order is sure to clear, and one comes down to this.

      - Bend {bend}, end A in: the leg toward end {end} has a shallow bend inside the die's groove.

      """)
  })
}

test "a bend that's steeper, or folds the other way, still leaves its leg too short"
    with scenarios {
  angles = each([11, 11], [3, -3])
  with_tool(() => {
    result = run_job(plain_job("[50, 5, 50]", angles))
    expect result.exit_code == 1 and result.stdout.ends_with("""
      Impossible: bends 1 and 2 can't both be made, in any order or orientation.
      In the way: the width of the die's groove.

      - Bend 1 after 2, either end in: the leg toward end B is too short to reach the die's shoulder before the bend starts.
      - Bend 2 after 1, either end in: the leg toward end A is too short to reach the die's shoulder before the bend starts.

      """)
  })
}

// Reading any of these leniently could leave an obstacle out.
test "a field that's repeated, missing or unknown is refused, as is a second job" with scenarios {
  with_tool(() => {
    expect run_job(channel.replace(`"frame": [`, `"frame": [], "frame": [`))
      == refusal(`"machine.frame": appears twice`)
    expect run_job(channel.replace(`"on_ram": true, `, ""))
      == refusal(`"machine.frame[0].on_ram": is needed`)
    expect run_job(channel.replace(`"frame": [`, `"frame": [], "guards": [`))
      == refusal(`"machine": line 15: the name at column 18 isn't allowed here`)
    expect run_job(channel + channel)
      == refusal("must be JSON, but has a syntax error at line 21, column 1")
  })
}

test "a missing file is refused, and there's help" with scenarios {
  with_tool(() => {
    expect run_command("x") == refusal(`"x": no such file or folder`)
    expect run_command("--help").stdout.contains("usage")
  })
}
