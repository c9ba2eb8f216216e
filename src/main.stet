// endup [--plans PLANS] [--backlog] STAGES [HISTORIES]
//
// Reads the files and prints the report. No other module uses a port.
import cli
import io
import system
import ./chain { Chain }
import ./plan { Plan }
import ./plan_file
import ./process
import ./records { Records }
import ./report
import ./sheet { Problem }

// Works out where tickets end up, how often they visit each stage and what that costs.
data Options {
  stages: cli.File,  // CSV with the columns stage, kind (work or ending) and cost, in working order
  // CSV with the columns ticket and stage, oldest visit first (default: stdin)
  histories: cli.File?,
  // CSV of changes to price, with the columns plan, stage, next, cut, instead and cost
  plans: cli.File?,
  backlog: Bool,  // end with what the unfinished tickets will come to
}

Options is cli.Cli {
  stages as "STAGES", histories as "HISTORIES", plans as "--plans PLANS"
}

// A mistake in an input, worded with the place where it is.
type Mistake { message: Text }

fn locate(problem: Problem, source: Str) -> Mistake {
  place = if problem.line is some(line) { "{source}:{line}" } else { "{source}" }
  Mistake { message: "{place}: {problem.message}" }
}

fn read_records(options: Options) -> Records {
  listed = process.read(io.reader(options.stages.path()).read_all()) catch Problem(problem) {
    fail locate(problem, options.stages.text())
  }

  contents = io.reader_or_stdin(options.histories?.path()).read_all()
  Records.read(contents, listed) catch problem {
    fail locate(problem, options.histories?.text() else "standard input")
  }
}

fn read_plans(file: cli.File, records: Records, today: Chain) -> List<Plan> {
  plan_file.read(io.reader(file.path()).read_all(), records, today) catch Problem(problem) {
    fail locate(problem, file.text())
  }
}

fn make_report(options: Options) -> Text {
  records = read_records(options)
  today = records.to_chain()
  plans = if options.plans is some(file) { read_plans(file, records, today) } else { List<Plan>() }
  report.write(records, today, plans, with_backlog: options.backlog)
}

fn main() -> u8 {
  options = cli.read<Options>("endup", reject_repeats: true) catch e { return cli.report(e) }
  text = make_report(options) catch e {
    return match e {
      Mistake(mistake) => io.report(1, "endup: {system.unquoted_line(mistake.message)}")
      io.Error(error) => io.report(2, "endup: {error}")
    }
  }

  io.with_stdout(add => add(text)) catch e {
    return io.report(3, "endup: the output is incomplete: {e}")
  }

  0
}
