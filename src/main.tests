// These tests run the real main on a simulated machine.
import server/scenarios { CommandResult, run_command, write_file }

const channel: Str = embed "../examples/channel.json"

fn with_tool(scene: fn()) { scenarios.run(main, autostart: false, scene) }

fn run_job(text: Str) -> CommandResult {
  write_file("job.json", text)
  run_command("job.json")
}

fn refusal(message: Str) -> CommandResult {
  CommandResult { exit_code: 2, stderr: "bendseq: {message}\n" }
}

test "prints the flat length and the bend lines" with scenarios {
  with_tool(() => {
    expect run_job(channel) == CommandResult {
      stdout: """
        Flat length: 139.05 mm

        Bend  Angle  Direction  Allowance  Line from end A
           1    90°  up           4.52 mm         27.26 mm
           2    90°  up           4.52 mm        111.79 mm

        """,
    }
  })
}

test "a mistake in the part is refused with its place" with scenarios {
  with_tool(() => {
    expect run_job(channel.replace(`"thickness": 2`, `"thickness": 0`))
      == refusal(`"part.thickness": must be from 0.05 to 100000 mm`)
    expect run_job(channel.replace("0.44", "44")) == refusal(`"part.k_factor": must be from 0 to 1`)
    expect run_job(channel.replace("[25, 80, 25]", "[25, -80, 25]"))
      == refusal(`"part.straights[1]": must be from 0 to 100000 mm`)
    expect run_job(channel.replace("[25, 80, 25]", "[25, 80]"))
      == refusal(`"part": needs exactly one more straight than bends`)
    expect run_job(channel.replace(`"angle": 90`, `"angle": 180`))
      == refusal(`"part.bends[0].angle": must be over 0 and at most 179 degrees`)
  })
}

test "a mistake in the machine is refused with its place" with scenarios {
  with_tool(() => {
    expect run_job(channel.replace("[0, -12]", "[1, -12]"))
      == refusal(`"machine.die": needs a groove whose corners mirror each other about x = 0`)
    expect run_job(channel.replace(`"open_height": 10`, `"open_height": 1`))
      == refusal(`"machine.open_height": must be at least the sheet's thickness`)
    expect run_job(channel.replace("[5, 120]", "[5, 1e9]"))
      == refusal(`"machine.punch[2][1]": must be from -100000 to 100000 mm`)
    expect run_job(channel.replace("on_ram", "onram")).exit_code == 2
  })
}

test "a missing file is refused, and there's help" with scenarios {
  with_tool(() => {
    expect run_command("x") == refusal(`"x": no such file or folder`)
    expect run_command("--help").stdout.contains("usage")
  })
}
