// bendseq FILE
import cli
import io
import system
import ./job
import ./report

// Works out the flat length of a sheet metal part.
data Options {
  file: cli.File,  // the job, in JSON
}

Options is cli.Cli { file as "FILE" }

const exit_trouble: u8 = 2

fn refuse(message: Str) -> u8 {
  io.report(exit_trouble, "bendseq: {system.unquoted_line(message)}")
}

fn main() -> u8 {
  options = cli.read<Options>("bendseq") catch e { return cli.report(e) }
  source = io.read(options.file.path()) catch e { return refuse("{e}") }
  given = job.parse(source) catch e { return refuse(e.message) }
  io.write_stdout(report.blank(given.part)) catch e { return refuse("output was lost: {e}") }
  0
}
