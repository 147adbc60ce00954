// sightline PROFILE
//
// Exits with 0 if every row is clear, 1 if any is blocked, 2 if the profile can't be used, and 3 if
// the output was lost.
import cli
import io
import json
import system
import ./drawing
import ./profile
import ./report
import ./site { Misfit, Site }
import ./stand { Stand }

// Finds the lowest stand from which every row sees the touchline and a high ball.
data Options {
  profile: cli.FileOrDash,  // the side profile, as JSON in whole millimetres
}

Options is cli.Cli { profile as "PROFILE" }

fn read_site(file: cli.FileOrDash) -> Site {
  reader = io.reader_or_stdin(file.path())
  Site(profile.parse(reader.read_all()))
}

fn report_error(exit_code: u8, message: Str) -> u8 {
  io.report(exit_code, "sightline: {system.unquoted_line(message)}")
}

fn main() -> u8 {
  options = cli.read<Options>("sightline") catch e { return cli.report(e) }
  given = read_site(options.profile) catch e {
    return match e {
      io.Error(reason) => report_error(2, "{reason}")
      json.Error(reason) => report_error(2, "{reason}")
      Misfit(misfit) => report_error(2, misfit.message())
    }
  }

  lowest = Stand.lowest(given)
  io.with_stdout(add => add("{drawing.draw(lowest)}\n{report.describe(lowest)}")) catch e {
    return report_error(3, "the output is incomplete: {e}")
  }

  if lowest.is_clear() { 0 } else { 1 }
}
