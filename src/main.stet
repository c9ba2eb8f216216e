// endup STAGES [HISTORIES]
//
// Reads the two files and prints the report. No other module uses a port.
import cli
import io
import system
import ./histories { Records }
import ./process
import ./report
import ./sheet { Problem }

// Works out where tickets end up, how often they visit each stage and what that costs.
data Options {
  stages: cli.File,  // CSV with the columns stage, kind (work or ending) and cost, in working order
  // CSV with the columns ticket and stage, oldest visit first (default: stdin)
  histories: cli.File?,
}

Options is cli.Cli { stages as "STAGES", histories as "HISTORIES" }

// A mistake in an input, worded with the place where it is.
type Mistake { message: Text }

fn locate(problem: Problem, source: Str) -> Mistake {
  place = if problem.line is some(line) { "{source}:{line}" } else { "{source}" }
  Mistake { message: "{place}: {problem.message}" }
}

fn read_records(options: Options) -> Records {
  listed = process.read(io.reader(options.stages.path()).read_all()) catch Problem(problem) {
    fail locate(problem, options.stages.text())
  }

  contents = io.reader_or_stdin(options.histories?.path()).read_all()
  histories.read(contents, listed) catch problem {
    fail locate(problem, options.histories?.text() else "standard input")
  }
}

fn main() -> u8 {
  options = cli.read<Options>("endup") catch e { return cli.report(e) }
  records = read_records(options) catch e {
    return match e {
      Mistake(mistake) => io.report(1, "endup: {system.unquoted_line(mistake.message)}")
      io.Error(error) => io.report(2, "endup: {error}")
    }
  }

  text = report.write(records)
  io.with_stdout(add => add(text)) catch e {
    return io.report(3, "endup: the output is incomplete: {e}")
  }

  0
}
