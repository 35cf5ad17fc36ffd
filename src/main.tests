// These tests run the real main on a simulated machine.
import server/scenarios { CommandResult, run_command, write_file }
import ./fixtures { block, deep_gooseneck }
import ./job_file { JobFile, usual_gauge }
import ./machine { BackGauge, FrameDrawing }

const bracket_example: Str = embed "../examples/bracket.json"
const channel_example: Str = embed "../examples/channel.json"
const deep_channel_example: Str = embed "../examples/deep-channel.json"
const gooseneck_example: Str = embed "../examples/gooseneck.json"
const readme: Str = embed "../README.md"

const channel: JobFile = JobFile([25.0, 80.0, 25.0], [90.0, 90.0])
const deep_channel: JobFile = JobFile([60.0, 30.0, 60.0], [90.0, 90.0])

// Its first leg only just reaches the die's shoulder.
const grazing_channel: JobFile = JobFile([7.314, 80.0, 25.0], [90.0, 90.0])

// The full rise would catch its first side on the punch.
const gooseneck: JobFile = JobFile {
  ..JobFile([40.0, 30.0, 40.0], [90.0, 90.0]),
  open_height: 100.0,
  punch: deep_gooseneck,
}

// A leg of 100 mm swings past its corner, about 4 mm from it.
const bracket: FrameDrawing = block("bracket", 97.0, 41.0, 120.0, 60.0)

const step_heading: Str = "Step  Bend  Face up  End into the machine"

pub fn with_tool(scene: fn()) { scenarios.run(main, autostart: false, scene) }

pub fn run_text(text: Str) -> CommandResult {
  write_file("job.json", text)
  run_command("job.json")
}

fn run_job(file: JobFile) -> CommandResult { run_text(file.text()) }

// The lines of the order that's offered, from the table's heading on.
fn order_for(file: JobFile) -> List<Text> {
  result = run_job(file)
  expect result.exit_code == 0 and result.stdout.ends_with("\n")
  (_, some(order)) = result.stdout.cut_text("Bending order:\n\n") else panic("there's an order")
  order.lines().map(line => "{line}")
}

// ---- Orders ----

test "prints the flat length and a bending order" with scenarios {
  with_tool(() => {
    expect run_text(bracket_example) == CommandResult {
      stdout: """
        Flat length: 226.59 mm

        Bend  Angle  Direction  Allowance  Line from end A
           1    90°  down         4.52 mm         22.26 mm
           2    60°  up           3.02 mm         66.03 mm
           3    90°  up           4.52 mm        159.80 mm
           4    90°  up           4.52 mm        214.33 mm

        Bending order:

        Step  Bend  Face up  End into the machine
           1     1  bottom   A
           2     2  top      A
           3     4  top      B
           4     3  top      B

        """,
    }
  })
}

test "README.md's first example runs as it's shown" with scenarios {
  with_tool(() => {
    result = run_text(channel_example)
    expect result.exit_code == 0
    expect readme.contains("```json\n{channel_example}```")
    expect readme.contains("```\n{result.stdout}```")
  })
}

test "a flat sheet has nothing to bend" with scenarios {
  with_tool(() => {
    expect run_job(JobFile([125.5], [])) == CommandResult {
      stdout: """
        Flat length: 125.50 mm

        There's nothing to bend.

        """,
    }
  })
}

test "a table that's drawn 0.1 mm low is no obstacle" with scenarios {
  with_tool(() => {
    low_table = block("table", -300.0, -20.0, -60.0, -0.1)
    expect run_job(JobFile([100.0, 100.0], [90.0]).with_frame_part(low_table)) == CommandResult {
      stdout: """
        Flat length: 204.52 mm

        Bend  Angle  Direction  Allowance  Line from end A
           1    90°  up           4.52 mm        102.26 mm

        Bending order:

        Step  Bend  Face up  End into the machine
           1     1  top      A

        """,
    }
  })
}

// ---- Stops ----

test "a gooseneck makes a channel, if the ram stops before it catches the flange" with scenarios {
  with_tool(() => {
    expect run_text(gooseneck_example) == CommandResult {
      stdout: """
        Flat length: 119.05 mm

        Bend  Angle  Direction  Allowance  Line from end A
           1    90°  up           4.52 mm         42.26 mm
           2    90°  up           4.52 mm         76.79 mm

        Bending order:

        Step  Bend  Face up  End into the machine
           1     1  top      A
           2     2  top      B

        Step 2: raise the ram only 2.00 mm, then slide the part off sideways.

        """,
    }
  })
}

test "there's no stop if the ram opens less, or another order needs none" with scenarios {
  with_tool(() => {
    expect order_for(JobFile { ..gooseneck, open_height: 10.0 })
      == [step_heading, "   1     1  top      A", "   2     2  top      B"]
    expect order_for(JobFile { ..gooseneck, straights: [40.0, 30.0, 15.0] })
      == [step_heading, "   1     2  top      A", "   2     1  top      A"]
  })
}

test "a stop's rise is the sheet's thickness, whichever face is up" with scenarios {
  with_tool(() => {
    thin = JobFile { ..gooseneck, straights: [40.0, 30.0, 200.0], thickness: 1.5 }
    expect order_for(JobFile { ..thin, angles: [-90.0, -90.0] }) == [
      step_heading,
      "   1     1  bottom   A",
      "   2     2  bottom   B",
      "",
      "Step 2: raise the ram only 1.50 mm, then slide the part off sideways.",
    ]
  })
}

test "a stop's rise is rounded down, and one that's given to 0.01 mm prints as given"
    with scenarios {
  (thickness, rise) = each((1.127, "1.12"), (1.15, "1.15"))
  with_tool(() => {
    expect order_for(JobFile { ..gooseneck, thickness }) == [
      step_heading,
      "   1     1  top      A",
      "   2     2  top      B",
      "",
      "Step 2: raise the ram only {rise} mm, then slide the part off sideways.",
    ]
  })
}

test "each stop has a line, with the number of its step and not its bend" with scenarios {
  with_tool(() => {
    two_channels = JobFile {
      ..gooseneck,
      straights: [40.0, 30.0, 200.0, 30.0, 40.0],
      angles: [90.0, 90.0, -90.0, -90.0],
    }

    expect order_for(two_channels) == [
      step_heading,
      "   1     1  top      A",
      "   2     2  top      B",
      "   3     4  bottom   B",
      "   4     3  bottom   A",
      "",
      "Step 2: raise the ram only 2.00 mm, then slide the part off sideways.",
      "Step 4: raise the ram only 2.00 mm, then slide the part off sideways.",
    ]
  })
}

// ---- Parts that get no order ----

test "says what makes a part impossible" with scenarios {
  with_tool(() => {
    expect run_text(deep_channel_example) == CommandResult {
      exit_code: 1,
      stdout: """
        Flat length: 159.05 mm

        Bend  Angle  Direction  Allowance  Line from end A
           1    90°  up           4.52 mm         62.26 mm
           2    90°  up           4.52 mm         96.79 mm

        Impossible: bends 1 and 2 can't both be made, in any order or orientation.
        In the way: the punch.

        - Bend 1 after 2, either end in: straight 3 hits the punch at about 49° of bend.
        - Bend 2 after 1, either end in: straight 1 hits the punch at about 49° of bend.

        """,
    }
  })
}

test "a channel is impossible if even the short rise catches it" with scenarios {
  with_tool(() => {
    stout = JobFile { ..gooseneck, punch: deep_gooseneck[..6] + [(35.0, 51.5), (-6.0, 10.5)] }
    expect order_for(JobFile { ..stout, straights: [40.0, 10.0, 40.0] }) == [
      step_heading,
      "   1     1  top      A",
      "   2     2  top      B",
      "",
      "Step 2: raise the ram only 2.00 mm, then slide the part off sideways.",
    ]

    result = run_job(JobFile { ..stout, straights: [40.0, 9.3, 40.0] })
    expect result.exit_code == 1 and result.stdout.ends_with("""
      Impossible: bends 1 and 2 can't both be made, in any order or orientation.
      In the way: the punch.

      - Bend 1 after 2, end A in: straight 3 hits the punch as the ram goes back up.
      - Bend 1 after 2, end B in: bend 2 hits the punch at about 81° of bend.
      - Bend 2 after 1, end A in: bend 1 hits the punch at about 81° of bend.
      - Bend 2 after 1, end B in: straight 1 hits the punch as the ram goes back up.

      """)
  })
}

test "a close call has its own exit code, and no order is offered" with scenarios {
  with_tool(() => {
    result = run_job(grazing_channel)
    expect result.exit_code == 3 and not result.stdout.contains("Bending order")
    expect result.stdout.contains("the leg toward end A only just reaches the die's shoulder")
  })
}

test "a radius that's too large for the groove makes a part impossible" with scenarios {
  with_tool(() => {
    expect run_job(JobFile([60.0, 60.0], [90.0]).with_radii([12.0])) == CommandResult {
      exit_code: 1,
      stdout: """
        Flat length: 140.23 mm

        Bend  Angle  Direction  Allowance  Line from end A
           1    90°  up          20.23 mm         70.12 mm

        Impossible: bend 1 can't be made, in any order or orientation.
        In the way: the width of the die's groove.

        - Bend 1, either end in: its radius is too large for the die's groove.

        """,
    }
  })
}

test "each end names what's in its own way" with scenarios {
  with_tool(() => {
    wall = block("wall", 60.0, -50.0, 70.0, 300.0)
    guard = block("guard", -90.0, 20.0, -50.0, 25.0)
    hemmed_in = JobFile([100.0, 30.0], [90.0]).with_frame_part(wall).with_frame_part(guard)
    expect run_job(hemmed_in) == CommandResult {
      exit_code: 1,
      stdout: """
        Flat length: 134.52 mm

        Bend  Angle  Direction  Allowance  Line from end A
           1    90°  up           4.52 mm        102.26 mm

        Impossible: bend 1 can't be made, in any order or orientation.
        In the way: the frame (wall) and the frame (guard).

        - Bend 1, end A in: straight 1 hits the frame (wall) before the bend starts.
        - Bend 1, end B in: straight 1 hits the frame (guard) at about 25° of bend.

        """,
    }
  })
}

test "a leg that only just reaches the shoulder is too close to call" with scenarios {
  with_tool(() => {
    expect run_job(JobFile([30.0, 7.314], [90.0])) == CommandResult {
      exit_code: 3,
      stdout: """
        Flat length: 41.84 mm

        Bend  Angle  Direction  Allowance  Line from end A
           1    90°  up           4.52 mm         32.26 mm

        Too close to call: no order is sure to clear, and one comes down to this.

        - Bend 1, end A in: the leg toward end B only just reaches the die's shoulder at about 90° of bend.

        """,
    }
  })
}

// ---- Shallow bends ----

test "a bump-bent curve is a close call, and not impossible" with scenarios {
  with_tool(() => {
    angles = List.filled(6, 3.0)
    expect run_job(JobFile([50.0, 7.95, 7.95, 7.95, 7.95, 7.95, 50.0], angles)).exit_code == 0
    expect run_job(JobFile([50.0, 7.85, 7.85, 7.85, 7.85, 7.85, 50.0], angles)) == CommandResult {
      exit_code: 3,
      stdout: """
        Flat length: 140.15 mm

        Bend  Angle  Direction  Allowance  Line from end A
           1     3°  up           0.15 mm         50.08 mm
           2     3°  up           0.15 mm         58.08 mm
           3     3°  up           0.15 mm         66.08 mm
           4     3°  up           0.15 mm         74.08 mm
           5     3°  up           0.15 mm         82.08 mm
           6     3°  up           0.15 mm         90.08 mm

        Too close to call: no order is sure to clear, and one comes down to this.

        - Bend 2, end A in: the leg toward end A has a shallow bend inside the die's groove.
        - Bend 3, end A in: the leg toward end A has a shallow bend inside the die's groove.
        - Bend 4, end A in: the leg toward end A has a shallow bend inside the die's groove.
        - Bend 5, end A in: the leg toward end A has a shallow bend inside the die's groove.
        - Bend 6, end A in: the leg toward end A has a shallow bend inside the die's groove.

        """,
    }
  })
}

test "a bend of 10° or less is shallow" with scenarios {
  (angles, bend, end) = each(([1.0, 1.0], 2, "A"), ([30.0, 10.0], 1, "B"))
  with_tool(() => {
    result = run_job(JobFile([50.0, 5.0, 50.0], angles))
    expect result.exit_code == 3 and result.stdout.ends_with("""
      Too close to call: no order is sure to clear, and one comes down to this.

      - Bend {bend}, end A in: the leg toward end {end} has a shallow bend inside the die's groove.

      """)
  })
}

test "a bend that's steeper, or folds the other way, still leaves its leg too short"
    with scenarios {
  angles = each([11.0, 11.0], [3.0, -3.0])
  with_tool(() => {
    result = run_job(JobFile([50.0, 5.0, 50.0], angles))
    expect result.exit_code == 1 and result.stdout.ends_with("""
      Impossible: bends 1 and 2 can't both be made, in any order or orientation.
      In the way: the width of the die's groove.

      - Bend 1 after 2, either end in: the leg toward end B is too short to reach the die's shoulder before the bend starts.
      - Bend 2 after 1, either end in: the leg toward end A is too short to reach the die's shoulder before the bend starts.

      """)
  })
}

// ---- The back gauge ----

test "with a gauge, each step has its position, height and back-off" with scenarios {
  with_tool(() => {
    expect order_for(channel.with_gauge()) == [
      "Step  Bend  Face up  End into the machine     Gauge   Height  Back off",
      "   1     1  top      A                     27.26 mm  0.20 mm      1 mm",
      "   2     2  top      A                     86.26 mm  0.20 mm      1 mm",
    ]

    expect order_for(JobFile([25.0, 40.0, 600.0], [90.0, -90.0]).with_gauge()) == [
      "Step  Bend  Face up  End into the machine     Gauge     Height  Back off",
      "   1     1  top      A                     27.26 mm    0.20 mm      1 mm",
      "   2     2  bottom   A                     46.26 mm  -12.00 mm      9 mm",
    ]
  })
}

test "a step is scribed if only a slope meets the finger" with scenarios {
  with_tool(() => {
    expect order_for(JobFile([60.0, 50.0, 600.0], [45.0, 90.0]).with_gauge()) == [
      "Step  Bend  Face up  End into the machine     Gauge   Height  Back off",
      "   1     1  top      A                     61.13 mm  0.20 mm      1 mm",
      "   2     2  top      A                       scribe        -         -",
    ]
  })
}

test "with a gauge, the order has the fewest scribed steps, and then turns" with scenarios {
  with_tool(() => {
    short_gauge = BackGauge { ..usual_gauge, farthest: 60.0, heights: [-5.0, 0.2] }
    expect order_for(JobFile([10.0, 80.0, 25.0], [90.0, 90.0]).with_gauge(short_gauge)) == [
      "Step  Bend  Face up  End into the machine     Gauge    Height  Back off",
      "   1     1  top      A                     12.26 mm   0.20 mm      1 mm",
      "   2     2  top      B                     27.26 mm  -5.00 mm      1 mm",
    ]

    expect order_for(
      JobFile([20.0, 40.0, 90.0, 50.0, 10.0], [-90.0, 60.0, 90.0, 90.0]).with_gauge()
    )
      == [
        "Step  Bend  Face up  End into the machine      Gauge   Height  Back off",
        "   1     1  bottom   A                      22.26 mm  0.20 mm      1 mm",
        "   2     2  top      B                     160.56 mm  0.20 mm      1 mm",
        "   3     4  top      B                      12.26 mm  0.20 mm      1 mm",
        "   4     3  top      B                      56.26 mm  0.20 mm      1 mm",
      ]
  })
}

test "stops follow a gauged table too" with scenarios {
  with_tool(() => {
    expect order_for(gooseneck.with_gauge()) == [
      "Step  Bend  Face up  End into the machine     Gauge   Height  Back off",
      "   1     1  top      B                     76.79 mm  0.20 mm      1 mm",
      "   2     2  top      B                     42.26 mm  0.20 mm      1 mm",
      "",
      "Step 2: raise the ram only 2.00 mm, then slide the part off sideways.",
    ]
  })
}

test "a gauge changes nothing for a part that has no order, or no bends" with scenarios {
  with_tool(() => {
    expect run_job(deep_channel.with_gauge()) == run_job(deep_channel)
    expect run_job(grazing_channel.with_gauge()) == run_job(grazing_channel)
    expect run_job(JobFile([25.0], []).with_gauge())
      == CommandResult { stdout: "Flat length: 25.00 mm\n\nThere's nothing to bend.\n" }
  })
}

test "each bend has its own radius, and a height is printed to 0.01 mm" with scenarios {
  with_tool(() => {
    part = JobFile([18.0, 45.0, 70.0, 22.0], [90.0, -90.0, 90.0]).with_radii([1.0, 3.0, 1.5])
    back_gauge = BackGauge { ..usual_gauge, farthest: 80.0, heights: [0.254, -12.7] }
    expect run_job(JobFile { ..part, thickness: 1.5, k_factor: 0.33, back_gauge })
      == CommandResult {
        stdout: """
          Flat length: 165.97 mm

          Bend  Angle  Direction  Allowance  Line from end A
             1    90°  up           2.35 mm         19.17 mm
             2    90°  down         5.49 mm         68.09 mm
             3    90°  up           3.13 mm        142.41 mm

          Bending order:

          Step  Bend  Face up  End into the machine     Gauge     Height  Back off
             1     1  top      A                     19.17 mm    0.25 mm      1 mm
             2     2  bottom   A                     50.24 mm  -12.70 mm      4 mm
             3     3  top      B                     23.57 mm    0.25 mm      1 mm

          """,
      }
  })
}

// ---- The margin ----

test "a margin of 0 is the same as none" with scenarios {
  with_tool(() => {
    post = block("back gauge", 150.0, -20.0, 200.0, 30.0)
    four_bends =
      JobFile([20.0, 40.0, 90.0, 50.0, 10.0], [-90.0, 60.0, 90.0, 90.0]).with_frame_part(post)
    for file in [four_bends, deep_channel, gooseneck, grazing_channel, gooseneck.with_gauge()] {
      expect run_job(file.with_margin(0.0)) == run_job(file)
    }
  })
}

test "a margin changes the order, but not how near the finger is" with scenarios {
  with_tool(() => {
    zed = JobFile([55.0, 40.0, 25.0], [90.0, -90.0]).with_gauge()
    expect order_for(zed.with_margin(0.0)) == [
      "Step  Bend  Face up  End into the machine     Gauge     Height  Back off",
      "   1     1  top      A                     57.26 mm    0.20 mm      1 mm",
      "   2     2  bottom   A                     46.26 mm  -12.00 mm     26 mm",
    ]

    expect order_for(zed.with_margin(5.0)) == [
      "Step  Bend  Face up  End into the machine      Gauge   Height  Back off",
      "   1     2  bottom   A                     101.79 mm  0.20 mm      1 mm",
      "   2     1  top      A                      57.26 mm  0.20 mm      1 mm",
    ]
  })
}

test "the sheet is turned to keep its margin from a corner, even if it's then scribed"
    with scenarios {
  with_tool(() => {
    by_bracket = JobFile([100.0, 40.0], [90.0]).with_frame_part(bracket)
    expect order_for(by_bracket.with_gauge().with_margin(3.5)) == [
      "Step  Bend  Face up  End into the machine      Gauge   Height  Back off",
      "   1     1  top      A                     102.26 mm  0.20 mm      1 mm",
    ]

    expect order_for(by_bracket.with_margin(4.5)) == [step_heading, "   1     1  top      B"]

    far_gauge = BackGauge { ..usual_gauge, nearest: 20.0 }
    short_flange = JobFile { ..by_bracket, straights: [100.0, 12.0] }
    expect order_for(short_flange.with_gauge(far_gauge).with_margin(4.5)) == [
      "Step  Bend  Face up  End into the machine   Gauge  Height  Back off",
      "   1     1  top      B                     scribe       -         -",
    ]
  })
}

test "a step gets a stop if only the full rise comes too near" with scenarios {
  with_tool(() => {
    clamp = FrameDrawing { ..block("clamp", -8.0, 25.0, 8.0, 35.0), on_ram: true }
    wide_open = JobFile { ..channel, straights: [30.0, 42.0, 30.0], open_height: 100.0 }
    clamped = wide_open.with_frame_part(clamp).with_gauge()
    steps: List<Text> = [
      "Step  Bend  Face up  End into the machine     Gauge   Height  Back off",
      "   1     1  top      A                     32.26 mm  0.20 mm      1 mm",
      "   2     2  top      A                     48.26 mm  0.20 mm      1 mm",
    ]

    expect order_for(clamped) == steps
    expect order_for(clamped.with_margin(3.0))
      == steps + ["", "Step 2: raise the ram only 2.00 mm, then slide the part off sideways."]
  })
}

test "a margin changes nothing for a part that has no order without it" with scenarios {
  margin = each(5.0, 100_000.0)
  with_tool(() => {
    for file in [deep_channel, grazing_channel] {
      expect run_job(file.with_margin(margin)) == run_job(file)
    }
  })
}

test "a part that only the margin stops is told so, and isn't impossible" with scenarios {
  with_tool(() => {
    // The bed is 60 mm below the flat sheet, and the bend has sunk 3 mm by 45.2°.
    file = JobFile([25.0, 25.0], [90.0]).with_margin(57.0)
    result = run_job(file.with_gauge())
    expect result == run_job(file)
    expect result.exit_code == 3 and result.stdout.ends_with("""
      Margin not kept: there's an order without the margin, but none is sure to keep it.

      - Bend 1, end A in: bend 1 enters the margin around the frame (bed) at about 45° of bend.

      """)
  })
}

test "a margin that's missed isn't said to be too close to call" with scenarios {
  with_tool(() => {
    expect run_job(channel.with_margin(55.0)) == CommandResult {
      exit_code: 3,
      stdout: """
        Flat length: 139.05 mm

        Bend  Angle  Direction  Allowance  Line from end A
           1    90°  up           4.52 mm         27.26 mm
           2    90°  up           4.52 mm        111.79 mm

        Margin not kept: there's an order without the margin, but none is sure to keep it.

        - Bend 1, end A in: bend 1 enters the margin around the frame (bed) at about 74° of bend.
        - Bend 2, end A in: bend 2 enters the margin around the frame (bed) at about 74° of bend.

        """,
    }
  })
}

test "a graze is still too close to call with a margin" with scenarios {
  with_tool(() => {
    level_table = block("table", -300.0, -20.0, -60.0, 0.0)
    on_table = JobFile([100.0, 100.0], [90.0]).with_frame_part(level_table)
    result = run_job(on_table.with_margin(3.0))
    expect result.exit_code == 3 and result.stdout.ends_with("""
      Too close to call: no order is sure to clear, and one comes down to this.

      - Bend 1, end A in: straight 2 grazes the frame (table) before the bend starts.

      """)
  })
}

test "exactly the margin isn't enough" with scenarios {
  with_tool(() => {
    by_arm = JobFile([30.0, 30.0], [90.0]).with_frame_part(block("arm", 20.0, -9.0, 90.0, -3.0))
    expect run_job(by_arm.with_margin(3.0)) == CommandResult {
      exit_code: 3,
      stdout: """
        Flat length: 64.52 mm

        Bend  Angle  Direction  Allowance  Line from end A
           1    90°  up           4.52 mm         32.26 mm

        Margin not kept: there's an order without the margin, but none is sure to keep it.

        - Bend 1, end A in: straight 1 grazes the margin around the frame (arm) before the bend starts.

        """,
    }
  })
}
