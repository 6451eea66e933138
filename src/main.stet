// The command line, the files and the exit codes. No other module uses a port.
import cli
import cores
import csv
import io
import system
import ./cuts
import ./input
import ./phases
import ./report
import ./rules
import ./seriation
import ./survey { Survey }
import ./trials

const highest_minimum = 1000

type Minimum = Int where 1 <= it <= highest_minimum

// Proposes a sequence for graves from the styles of their finds.
data Options {
  finds: cli.File,                     // a CSV file with the columns grave, style and count
  relations: cli.File?,                // a CSV file with the columns earlier and later
  resamples: trials.TrialCount = 500,  // how many times to resample the finds
  seed: Int = 1,                       // the seed for resampling
  phases: cuts.PhaseCount?,            // how many phases to divide each sequence into
  min_finds: Minimum?,                 // leave out the graves that have fewer finds than this
}

Options is cli.Cli { finds as "FINDS", relations as "RELATIONS" }

// No report is printed unless it's of a seriation and phases that keep the rules.
claim before report.write(found, outcome, phasings, _) {
  rules.all_hold(found, outcome) and rules.phases_hold(outcome.sequences, phasings)
}

type BadInput { message: Text }

fn read_file<T: Owned>(
  file: cli.File,
  parse: fn(Str) -> T fails input.Mistake | csv.ParseError,
) -> T {
  text = io.read_text(file.path()) catch e { fail BadInput { message: "{e.unquoted()}" } }
  parse(text) catch e {
    (line, problem) = match e {
      input.Mistake(mistake) => (mistake.line, mistake.problem.message())
      csv.ParseError(error) => (error.line, "{error.kind.message()}")
    }

    fail BadInput { message: "{file.text()}: line {line}: {problem}" }
  }
}

fn read_survey(options: Options) -> Survey {
  var found = read_file(options.finds, text => input.read_finds(text))
  if options.relations is some(file) {
    found.relations = read_file(file, text => input.read_relations(text, found.graves))
  }

  if options.min_finds is some(minimum) { found.min_finds = minimum }
  found
}

fn exit_with(code: u8, message: Str) -> u8 {
  io.report(code, "seriate: {system.unquoted_line(message)}")
}

// By itself, cli wouldn't give the limit for a count that's too large for an Int.
fn refuse_options(e: cli.Error) -> u8 {
  if e.reason is not :invalid { return cli.report(e) }
  match "{e.name}" {
    "--resamples" =>
      cli.report(cli.invalid("seriate", "--resamples must be 1 to {trials.most_trials}"))
    "--phases" => cli.report(cli.invalid("seriate", "--phases must be 2 to {cuts.most_phases}"))
    "--min-finds" =>
      cli.report(cli.invalid("seriate", "--min-finds must be 1 to {highest_minimum}"))
    else => cli.report(e)
  }
}

fn main() -> u8 {
  options = cli.read<Options>("seriate") catch e { return refuse_options(e) }
  found = read_survey(options) catch e { return exit_with(2, e.message) }
  resampling = trials.Resampling {
    count: options.resamples,
    seed: options.seed,
    cores: cores.count(),
  }

  outcome = seriation.seriate(found, resampling)
  phasings = phases.divide_all(found.graves, outcome.sequences, options.phases)
  io.with_stdout(add => report.write(found, outcome, phasings, add)) catch e {
    return exit_with(3, "the output is incomplete: {e}")
  }

  if outcome.contradictions.size > 0 {
    return exit_with(1, "some known relations contradict each other, so their graves are unplaced")
  }

  0
}
