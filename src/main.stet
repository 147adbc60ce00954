// sightline [--roof-height] PROFILE
//
// Exits with 0 if every row is clear, 1 if any is blocked, 2 if the profile can't be used, and 3 if
// the output was lost.
import cli
import io
import json
import system
import ./definitions/choices { no_choice_clears }
import ./definitions/fit { fits_together }
import ./definitions/visibility { is_all_clear }
import ./design_proof { no_choice_does_better }
import ./drawing
import ./profile { RunLimit }
import ./report
import ./site { Misfit, Site }
import ./stand { Stand }

// Finds the lowest stand from which every row sees the touchline and a high ball.
data Options {
  profile: cli.FileOrDash,  // the side profile, as JSON in whole millimetres
  roof_height: Bool,        // also say how high the roof has to be
}

Options is cli.Cli { profile as "PROFILE" }

// What a profile asks for.
data Request { site: Site, max_runs: RunLimit? }

fn read_request(file: cli.FileOrDash) -> Request {
  claim if succeeds {
    any io.Reader.read_all(_, _) returned source {
      result.site == Site(profile.parse(source))
        and result.max_runs == profile.parse(source).max_runs
    }
  }

  // Once a profile has been read, only the rules can refuse it.
  claim every io.Reader.read_all(_, _) returned source {
    if profile.parse(source) returns given { succeeds == fits_together(given) }
  }

  reader = io.reader_or_stdin(file.path())
  written = profile.parse(reader.read_all())
  Request { site: Site(written), max_runs: written.max_runs }
}

fn report_error(exit_code: u8, message: Str) -> u8 {
  io.report(exit_code, "sightline: {system.unquoted_line(message)}")
}

// Returns the exit code.
fn print_lowest_stand(given: Request, with_roof_height: Bool) -> u8 {
  spec stand = Stand.lowest(given.site, given.max_runs)

  // Unless the output was lost, it's this site's section and report.
  claim result == 0 or result == 1 or result == 3
  claim (result == 3) == (io.with_stdout failed _)
  claim if result != 3 {
    io.printed() == "{drawing.draw(stand)}\n{report.describe(stand, with_roof_height)}".bytes
  }

  // 0 means that every row of the printed stand is clear, and 1 that no stand within any limit on
  // runs would be.
  claim if result == 0 { is_all_clear(given.site, stand.floors) }
  claim if result == 1 {
    no_choice_clears(given.site, given.max_runs, given.site.rows.size)
  }

  lowest = Stand.lowest(given.site, given.max_runs)
  output = "{drawing.draw(lowest)}\n{report.describe(lowest, with_roof_height)}"
  io.with_stdout(add => add(output)) catch e {
    return report_error(3, "the output is incomplete: {e}")
  }

  proof no_choice_does_better(lowest, given.site.rows.size)
  if lowest.is_clear() { 0 } else { 1 }
}

fn main() -> u8 {
  // Unless the command line is wrong or asks for help, a profile is read.
  claim cli.read failed _ or read_request called
  claim if read_request failed _ { result == 2 }

  // The profile that was read and the option decide all that's printed, and the exit code.
  claim before print_lowest_stand(printed, _) {
    any read_request(_) returned given { printed == given }
  }

  claim before print_lowest_stand(_, asked) {
    any cli.read<Options>(_) returned options { asked == options.roof_height }
  }

  claim after read_request(_) returned _ { print_lowest_stand called }
  claim every print_lowest_stand(_, _) returned exit_code { result == exit_code }

  claim print_lowest_stand.calls.size <= 1
  claim never uses Stdout except [print_lowest_stand, cli.read, cli.report]

  options = cli.read<Options>("sightline") catch e { return cli.report(e) }
  given = read_request(options.profile) catch e {
    return match e {
      io.Error(reason) => report_error(2, "{reason}")
      json.Error(reason) => report_error(2, "{reason}")
      Misfit(misfit) => report_error(2, misfit.message())
    }
  }

  print_lowest_stand(given, options.roof_height)
}
