// Runs the real main on files that have a mistake. No value can hold one, so these tests edit the
// text of an example.
import server/scenarios { CommandResult, run_command }
import ./main { run_text, with_tool }

const channel: Str = embed "../examples/channel.json"
const gauged: Str = embed "../examples/gauged.json"

fn edited(text: Str, right: Str, wrong: Str) -> Text {
  expect text.contains(right)
  text.replace(right, wrong)
}

fn refusal(message: Str) -> CommandResult {
  CommandResult { exit_code: 2, stderr: "bendseq: {message}\n" }
}

test "a missing file is refused, and there's help" with scenarios {
  with_tool(() => {
    expect run_command("x") == refusal(`"x": no such file or folder`)
    expect run_command("--help").stdout.contains("usage")
  })
}

test "a mistake in the part is refused with its place" with scenarios {
  with_tool(() => {
    expect run_text(edited(channel, `"thickness": 2`, `"thickness": 0`))
      == refusal(`"part.thickness": must be from 0.05 to 100000 mm`)
    expect run_text(edited(channel, "0.44", "44"))
      == refusal(`"part.k_factor": must be from 0 to 1`)
    expect run_text(edited(channel, "[25, 80, 25]", "[25, -80, 25]"))
      == refusal(`"part.straights[1]": must be from 0 to 100000 mm`)
    expect run_text(edited(channel, "[25, 80, 25]", "[25, 80]"))
      == refusal(`"part": needs exactly one more straight than bends`)
    expect run_text(edited(channel, `"angle": 90`, `"angle": 180`))
      == refusal(`"part.bends[0].angle": must be over 0 and at most 179 degrees`)
  })
}

test "a mistake in the machine is refused with its place" with scenarios {
  with_tool(() => {
    expect run_text(edited(channel, "[0, -12]", "[1, -12]"))
      == refusal(`"machine.die": needs a groove whose corners mirror each other about x = 0`)
    expect run_text(edited(channel, `"open_height": 10`, `"open_height": 1`))
      == refusal(`"machine.open_height": must be at least the sheet's thickness`)
    expect run_text(edited(channel, "[5, 120]", "[5, 1e9]"))
      == refusal(`"machine.punch[2][1]": must be from -100000 to 100000 mm`)
    expect run_text(edited(channel, "on_ram", "onram")).exit_code == 2
  })
}

test "a frame part whose outline crosses itself is refused" with scenarios {
  post = `{"name": "post", "on_ram": false, "outline": [[50, 0], [60, 9], [60, 0], [50, 5]]}`
  with_tool(() => {
    expect run_text(edited(channel, "[-50, -400]]}", "[-50, -400]]}, {post}"))
      == refusal(`"machine.frame[2]": crosses itself`)
  })
}

// Reading any of these leniently could leave an obstacle out.
test "a field that's repeated, missing or unknown is refused, as is a second job" with scenarios {
  with_tool(() => {
    expect run_text(edited(channel, `"frame": [`, `"frame": [], "frame": [`))
      == refusal(`"machine.frame": appears twice`)
    expect run_text(edited(channel, `"on_ram": true, `, ""))
      == refusal(`"machine.frame[0].on_ram": is needed`)
    expect run_text(edited(channel, `"frame": [`, `"frame": [], "guards": [`))
      == refusal(`"machine": line 15: the name at column 18 isn't allowed here`)
    expect run_text(channel + channel)
      == refusal("must be JSON, but has a syntax error at line 21, column 1")
  })
}

test "a mistake in the gauge is refused with its field" with scenarios {
  (right, wrong, field, reason) = each(
    (`"nearest": 10`, `"nearest": -1`, "nearest", "must be from 0 to 100000 mm"),
    (`"farthest": 500`, `"farthest": 9.99`, "farthest", `must be at least "nearest"`),
    (`"finger": 10`, `"finger": 1.99`, "finger", "must be from 2 to 100000 mm"),
    ("[0.2, -12, 15]", "[]", "heights", "needs at least one height"),
    ("-12, 15", "-1e9, 15", "heights[1]", "must be from -100000 to 100000 mm"),
    (`"nearest": 10, `, "", "nearest", "is needed"),
    (`"farthest": 500, `, "", "farthest", "is needed"),
    (`"finger": 10, `, "", "finger", "is needed"),
    (`, "heights": [0.2, -12, 15]`, "", "heights", "is needed"),
  )

  with_tool(() => {
    expect run_text(edited(gauged, right, wrong))
      == refusal("\"machine.back_gauge.{field}\": {reason}")
  })
}

test "a gauge may be at the edge of what's allowed, but can't be null" with scenarios {
  with_tool(() => {
    gauge = `{"nearest": 10, "farthest": 500, "finger": 10, "heights": [0.2, -12, 15]}`
    least = `{"nearest": 0, "farthest": 0, "finger": 2, "heights": [0]}`
    expect run_text(edited(gauged, gauge, least)).exit_code == 0
    expect run_text(edited(gauged, gauge, "null")).exit_code == 2
  })
}

test "a margin has to be a number from 0 to 100000" with scenarios {
  (margin, reason) = each(
    ("-1", "must be from 0 to 100000 mm"),
    ("-0.001", "must be from 0 to 100000 mm"),
    ("100000.01", "must be from 0 to 100000 mm"),
    ("null", "is null"),
    (`"3"`, "must be a number"),
    (`"NaN"`, "must be a finite number"),
    ("true", "must be a number"),
    ("[3]", "must be a number"),
  )

  with_tool(() => {
    text = edited(channel, `"frame": [`, "\"margin\": {margin}, \"frame\": [")
    expect run_text(text) == refusal("\"machine.margin\": {reason}")
  })
}
