// pack-release [FILE] [--at TIME]
//
// Reads a clinic's records from the file, or from standard input, and prints the morning report.
import cli
import io
import system
import time
import /pack_release
import ./json_errors

// Says which sterilized instrument packs may be used.
data Options {
  file: cli.File?,  // the clinic's records, as JSON (default: standard input)
  at: ReportTime?,  // when to judge them, such as 2027-01-08T08:30:00+09:00 (default: now)
}

Options is cli.Cli { file as "FILE", at as "--at TIME" }

// A Timestamp with its own message for text that isn't one.
type ReportTime { timestamp: time.Timestamp }

ReportTime is Shown {
  fn text(self) -> Text { "{@timestamp}" }
}

ReportTime is FromText {
  misfit = "{json_errors.time_needed}"

  fn read(text: Str) -> ReportTime? {
    ReportTime { timestamp: time.Timestamp.parse(text) catch _ { return none } }
  }
}

// Prints the message on standard error, with any control characters escaped, and returns the code.
fn report_error(exit_code: u8, message: Str) -> u8 {
  io.report(exit_code, "pack-release: {system.unquoted_line(message)}")
}

fn main() -> u8 {
  options = cli.read<Options>("pack-release") catch e { return cli.report(e) }
  source = io.reader_or_stdin(options.file?.path()).read_all() catch e {
    return report_error(2, "{e}")
  }

  clinic = pack_release.from_json(source) catch e {
    return report_error(1, json_errors.describe(e))
  }

  now = options.at?.timestamp.moment() else Clock.now()
  assessment = pack_release.assess(clinic, now) catch e {
    return report_error(1, pack_release.describe_bad_record(e))
  }

  // Any other way of printing would be killed by a closed pipe, and never reach this exit code.
  io.write_stdout(pack_release.render(assessment)) catch e {
    return report_error(3, "the report is incomplete: {e}")
  }

  0
}
