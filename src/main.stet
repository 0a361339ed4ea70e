// dike [--every N] STUDY
//
// Reads a study, plans its raises, and prints the report.
import cli
import io
import system
import ./reading { read_study }
import ./report { Interval, report }
import ./risk { is_acceptable, keeps_limit }
import ./search { best_schedule }

// Plans when and how much to raise each section of a ring dike, for the least construction cost
// plus expected flood damage. Exits with 1 if the schedule breaks the flood probability limit.
data Options {
  file: cli.FileOrDash,  // the study, in JSON, or - for standard input

  // keep only these years in the yearly risk table: the first and the last,
  // each year with a raise and the one before, each year that's over the limit,
  // and the multiples of N
  interval: Interval = 1,
}

Options is cli.Cli { file as "STUDY", interval as "--every N" }

table Exit       | code: u8 {
  acceptable     | 0
  not_acceptable | 1
  bad_input      | 2
  lost_output    | 3
}

fn stop(exit: Exit, message: Str) -> u8 {
  io.report(exit.code, "dike: {system.unquoted_line(message)}")
}

// In `dike --every STUDY` the study is taken for N, and cli would say only that STUDY is missing.
fn clarified(take problem: cli.Error) -> cli.Error {
  if problem.reason is :too_few and Env.args().any(word => word.starts_with("--every")) {
    return cli.invalid("dike", "expected both a number after --every and a STUDY")
  }

  problem
}

fn main() -> u8 {
  // The report is of the schedule that the search found, for the same study.
  claim before report(reported, shown, _) {
    any best_schedule(planned) returned found { identical(planned, reported) and found == shown }
  }

  // A script that goes by the exit code is never told that a broken limit was kept, or the reverse.
  claim every report(reported, shown, _) returned _ {
    if result == 0 { keeps_limit(reported, shown) }
  }

  claim every report(reported, shown, _) returned _ {
    if result == 1 { not keeps_limit(reported, shown) }
  }

  // Apart from --help, those codes come only after a report of the study that was read is printed.
  claim if result <= 1 and cli.report never called {
    any report(reported, _, _) returned text {
      io.printed() == text.bytes and any read_study(_) returned given { identical(given, reported) }
    }
  }

  // If --every could be repeated, only its last value would be checked.
  options = cli.read<Options>("dike", reject_repeats: true) catch e {
    return cli.report(clarified(e))
  }

  source = io.reader_or_stdin(options.file.path()).read_all() catch e {
    return stop(:bad_input, "{e}")
  }

  study = read_study(source) catch refusal { return stop(:bad_input, refusal.message()) }

  schedule = best_schedule(study)
  io.with_stdout(add => add(report(study, schedule, options.interval))) catch e {
    return stop(:lost_output, "the report is incomplete: {e.text()}")
  }

  if is_acceptable(study, schedule) { Exit.acceptable.code } else { Exit.not_acceptable.code }
}
