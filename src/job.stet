// The file that the operator writes.
import json { Json }
import ./machine { Drawing, Machine }
import ./part { Part }

data JobFile { part: Part, machine: Drawing }

JobFile is Json

pub data Job { part: Part, machine: Machine }

pub fn Job.without_gauge(self) -> Job { Job { part: @part, machine: @machine.without_gauge() } }

pub fn Job.without_margin(self) -> Job {
  // The planner's claims about a margin rest on this.
  claim result.machine.margin == 0.0 and identical(result.machine.frame, @machine.frame)

  Job { part: @part, machine: @machine.without_margin() }
}

// Says what's wrong with a job file, and where.
pub data BadJob { message: Text }

pub fn parse(source: [u8]) -> Job {
  // A misspelled name is refused, since skipping it could leave an obstacle out.
  file = json.decode_strict<JobFile>(source, accepts_non_finite: false) catch e {
    fail BadJob { message: "{e}" }
  }

  press = Machine(file.machine) catch e {
    fail BadJob { message: "\"machine.{e.field}\": {e.flaw.message}" }
  }

  if press.open_height < file.part.thickness {
    fail BadJob { message: `"machine.open_height": must be at least the sheet's thickness` }
  }

  if press.back_gauge is some(gauge) and gauge.farthest < gauge.nearest {
    fail BadJob { message: `"machine.back_gauge.farthest": must be at least "nearest"` }
  }

  Job { part: file.part, machine: press }
}
