// quay [--json] [--trials N] [--bed M] FILE
//
// Reads the description of a quay wall, and reports how its piles share the load and how they fail.
import cli
import io
import json
import system
import ./assessment
import ./group { Group }
import ./losses
import ./parking
import ./report
import ./summary { Findings }
import ./wall { BedShift, Wall }

const exit_allowable: u8 = 0
const exit_not_allowable: u8 = 1
const exit_bad_input: u8 = 2
const exit_lost_output: u8 = 3

// Works out whether the piles under a quay wall can carry its traffic.
data Options {
  file: cli.FileOrDash,  // the wall, in JSON, or - for standard input
  json: Bool,  // print the results as JSON
  trials: Size = losses.default_trials,  // try at most N choices of piles to lose
  bed: BedShift = 0,  // move the canal bed up by M meters, or down if M is negative (-20 to 20)
}

Options is cli.Cli { file as "FILE", bed as "--bed M" }

fn read_wall(file: cli.FileOrDash, bed: BedShift) -> Wall {
  wall.parse(io.reader_or_stdin(file.path()).read_all(), bed)
}

// Prints the message on standard error, with any control characters escaped, and returns the code.
fn report_error(exit_code: u8, message: Str) -> u8 {
  io.report(exit_code, "quay: {system.unquoted_line(message)}")
}

fn main() -> u8 {
  claim before assessment.assess(assessed, _) {
    wall.is_covered(assessed.wall) and wall.have_distinct_names(assessed.wall.piles)
  }

  claim before parking.survey(surveyed, _, _) {
    wall.is_covered(surveyed) and wall.have_distinct_names(surveyed.piles)
  }

  // Whatever is assessed has the bed where --bed puts it.
  claim before wall.parse(_, bed) {
    any cli.read<Options>(_) returned given { given.bed == bed }
  }

  claim before assessment.assess(assessed, _) {
    any wall.parse(_, _) returned moved { identical(assessed.wall.piles, moved.piles) }
  }

  claim before parking.survey(surveyed, _, _) {
    any wall.parse(_, _) returned moved { identical(surveyed, moved) }
  }

  // A wall's strip is never ignored.
  claim before assessment.assess(assessed, _) { assessed.wall.parking is none }
  claim before parking.survey(surveyed, strip, _) { surveyed.parking == strip }

  // Apart from --help, it exits with 0 only if the load is allowable.
  claim if result == 0 and cli.report never called {
    if parking.survey never called {
      any assessment.assess(_, _) returned verdict { verdict.is_allowable }
    } else {
      any parking.survey(_, _, _) returned spots { spots.worst.is_allowable }
    }
  }

  options = cli.read<Options>("quay") catch e { return cli.report(e) }
  described = read_wall(options.file, options.bed) catch e {
    return match e {
      io.Error(reason) => report_error(exit_bad_input, "{reason}")
      json.Error(reason) => report_error(exit_bad_input, "{reason}")
      wall.Problem(problem) => report_error(exit_bad_input, problem.message())
    }
  }

  piles = Group(described)
  findings: Findings = if piles.wall.parking is some(strip) {
    :parked(strip, parking.survey(piles.wall, strip, options.trials))
  } else {
    :fixed(assessment.assess(piles, options.trials))
  }

  found = summary.summarize(piles, options.bed, findings)
  output = if options.json { json.pretty(json.encode(found)) + "\n" } else { report.render(found) }
  io.with_stdout(add => add(output)) catch e {
    return report_error(exit_lost_output, "the output is incomplete: {e}")
  }

  if found.allowable { exit_allowable } else { exit_not_allowable }
}
