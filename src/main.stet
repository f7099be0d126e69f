// spares PARTS JOBS --max-weight KG --max-value AMOUNT [--tries N]
import cli
import glue
import io
import system
import tasks
import ./comparison
import ./kits { Limits }
import ./reading
import ./records { Count, Value, Weight }
import ./report { report }

// Chooses a van's spare parts by the whole repairs that they make possible.
data Options {
  parts: cli.File,         // CSV with the columns part, weight_kg, value, required and perhaps name
  jobs: cli.File,          // CSV with the columns job, date, part and quantity
  max_weight: Weight,      // the most that the kit may weigh
  max_value: Value,        // the most that the kit may be worth
  tries: Count = 300_000,  // how many changes to the kit to try
}

Options is cli.Cli {
  parts as "PARTS",
  jobs as "JOBS",
  max_weight as "--max-weight KG",
  max_value as "--max-value AMOUNT",
  tries as "--tries N"
}

table Problem       | exit_code: u8 {
  no_kit_fits       | 1
  bad_input         | 2
  output_lost       | 3
  old_module_failed | 4
}

type Failure { problem: Problem, message: Text }

fn read_text(file: cli.File) -> Text {
  io.read_text(file.path()) catch e {
    fail Failure { problem: :bad_input, message: "{e.unquoted()}" }
  }
}

fn read_input(options: Options) -> reading.Input {
  claim if succeeds {
    last reading.read_parts returned parts
      and result.records.parts == parts
      and last reading.read_jobs returned input
      and identical(result, input)
  }

  parts_text = read_text(options.parts)
  parts = reading.read_parts(parts_text) catch e {
    fail Failure { problem: :bad_input, message: "{options.parts}: {e}" }
  }

  jobs_text = read_text(options.jobs)
  reading.read_jobs(jobs_text, parts) catch e {
    fail Failure { problem: :bad_input, message: "{options.jobs}: {e}" }
  }
}

fn explain(failure: comparison.Failure) -> Failure {
  match failure {
    :safety_items_refused(refusal) => Failure {
      problem: :no_kit_fits,
      message: "a kit of just the safety items {refusal.message}",
    }
    :old_kit_refused(refusal) => Failure {
      problem: :old_module_failed,
      message: "the old module's kit {refusal.message}",
    }
    :wrong_replay => Failure {
      problem: :old_module_failed,
      message: "the old module's replay is wrong",
    }
  }
}

fn run(options: Options) {
  // The kits are compared on the records that were read, and within the limits that were given.
  claim before comparison.compare(records, limits, _) {
    last read_input returned found
      and identical(records, found.records)
      and limits.weight == options.max_weight
      and limits.value == options.max_value
  }

  // Nothing is printed but the report of that comparison, and a run that succeeds has printed it.
  claim before report(records, limits, both) {
    last comparison.compare(given, allowed, _) returned compared
      and identical(records, given)
      and limits == allowed
      and both == compared
  }

  claim before io.write_stdout(bytes) { last report returned text and bytes == text.bytes }
  claim never uses Stdout except [io.write_stdout]
  claim io.write_stdout.calls.size <= 1
  claim if succeeds { io.write_stdout returned _ }

  // A run that prints no report has no warning either.
  claim before Log.line(_) { io.write_stdout returned _ }

  reading.Input { records, repeats } = read_input(options)
  limits = Limits { weight: options.max_weight, value: options.max_value }
  both = comparison.compare(records, limits, options.tries) catch e {
    fail match e {
      comparison.Failure(failure) => explain(failure)
      glue.LibraryError(error) => Failure {
        problem: :old_module_failed,
        message: "the old module failed: {error.message}",
      }
      tasks.StopReport(_) => Failure {
        problem: :old_module_failed,
        message: "the old module crashed, or gave an answer of the wrong type",
      }
    }
  }

  io.write_stdout(report(records, limits, both)) catch e {
    fail Failure { problem: :output_lost, message: "the output is incomplete: {e}" }
  }

  if repeats is some(found) {
    Log.line(system.unquoted_line("spares: {options.jobs}: {found}"))
  }
}

fn main() -> u8 {
  claim never uses Stdout except [run, cli.read, cli.report]

  options = cli.read<Options>("spares") catch e { return cli.report(e) }
  run(options) catch failure {
    return io.report(failure.problem.exit_code, "spares: {system.unquoted_line(failure.message)}")
  }

  0
}
