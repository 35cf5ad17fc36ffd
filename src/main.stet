// bendseq FILE
import cli
import io
import system
import ./job
import ./planner { Verdict }
import ./report

// Works out the flat length of a sheet metal part, and a bending order that clears the machine.
data Options {
  file: cli.File,  // the job, in JSON
}

Options is cli.Cli { file as "FILE" }

const exit_trouble: u8 = 2

table exit_code(verdict: Verdict) -> u8 {
  :sequence(_)   => 0
  :impossible(_) => 1
  :too_close(_)  => 3
}

fn refuse(message: Str) -> u8 {
  io.report(exit_trouble, "bendseq: {system.unquoted_line(message)}")
}

fn main() -> u8 {
  options = cli.read<Options>("bendseq") catch e { return cli.report(e) }
  source = io.read(options.file.path()) catch e { return refuse("{e}") }
  given = job.parse(source) catch e { return refuse(e.message) }
  verdict = planner.plan(given)
  output = "{report.blank(given.part)}\n{report.verdict(given.part, verdict)}"
  io.write_stdout(output) catch e { return refuse("output was lost: {e}") }
  exit_code(verdict)
}
