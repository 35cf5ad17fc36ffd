// The file that the operator writes.
import json { Json }
import ./part { Part }

pub data Job { part: Part }

Job is Json

// Says what's wrong with a job file, and where.
pub data BadJob { message: Text }

// A misspelled name is refused, since skipping it could leave an obstacle out.
pub fn parse(source: [u8]) -> Job {
  json.decode_strict<Job>(source, accepts_non_finite: false) catch e {
    fail BadJob { message: "{e}" }
  }
}
