// bendseq FILE
import cli
import io
import system
import ./job
import ./planner { Verdict }
import ./report

// Works out the flat length of a sheet metal part, and a bending order that clears the machine.
data Options {
  file: cli.File,  // the job, in JSON
}

Options is cli.Cli { file as "FILE" }

const exit_trouble: u8 = 2

table exit_code(verdict: Verdict) -> u8 {
  :sequence(_)        => 0
  :impossible(_)      => 1
  :too_close(_)       => 3
  :margin_not_kept(_) => 3
  :undecided          => 4
}

fn refuse(message: Str) -> u8 {
  io.report(exit_trouble, "bendseq: {system.unquoted_line(message)}")
}

fn main() -> u8 {
  // Apart from help, all that's printed is one report, on the verdict for the job that was read. So
  // a file that's refused gets no plan.
  claim io.write_stdout.calls.size <= 1
  claim after job.parse(_) returned _ { io.write_stdout called }
  claim never uses Stdout except [io.write_stdout, cli.read, cli.report]
  claim before io.write_stdout(printed) {
    any planner.plan(checked) returned reached {
      printed == "{report.blank(checked.part)}\n{report.verdict(checked.part, reached)}".bytes
    }
  }

  claim before planner.plan(checked) {
    last job.parse returned parsed and identical(parsed, checked)
  }

  claim before job.parse(text) { last io.read returned contents and contents == text }

  // A script can go by the exit code.
  claim if io.read failed _ or job.parse failed _ or io.write_stdout failed _ { result == 2 }
  claim every planner.plan(_) returned reached {
    if io.write_stdout returned _ {
      (result == 0) == (reached is :sequence(_))
        and (result == 1) == (reached is :impossible(_))
        and (result == 4) == (reached is :undecided)
    }
  }

  options = cli.read<Options>("bendseq") catch e { return cli.report(e) }
  source = io.read(options.file.path()) catch e { return refuse("{e}") }
  given = job.parse(source) catch e { return refuse(e.message) }
  verdict = planner.plan(given)
  output = "{report.blank(given.part)}\n{report.verdict(given.part, verdict)}"
  io.write_stdout(output) catch e { return refuse("output was lost: {e}") }
  exit_code(verdict)
}
