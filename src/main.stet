// spares PARTS JOBS --max-weight KG --max-value AMOUNT [--tries N]
//   [--van FILE [--max-spend AMOUNT]] [--save FILE]
import cli
import glue
import io
import system
import tasks
import ./comparison { Comparison }
import ./kits { Limits, Refit }
import ./reading
import ./records { Count, Records, Value, Weight }
import ./report { report }
import ./saving

// Chooses a van's spare parts by the whole repairs that they make possible.
data Options {
  parts: cli.File,         // CSV with part, weight_kg, value, required, and perhaps name, max_stock
  jobs: cli.File,          // CSV with the columns job, date, part and quantity
  max_weight: Weight,      // the most that the kit may weigh
  max_value: Value,        // the most that the kit may be worth
  tries: Count = 300_000,  // how many changes to the kit to try
  van: cli.File?,          // what the van holds now, as CSV with the columns part and quantity
  max_spend: Value?,       // the most that the parts to load into that van may be worth
  save: cli.File?,         // where to write the new kit, as next time's van file
} where max_spend is none or van is not none, "--max-spend needs --van"

Options is cli.Cli {
  parts as "PARTS",
  jobs as "JOBS",
  max_weight as "--max-weight KG",
  max_value as "--max-value AMOUNT",
  tries as "--tries N",
  van as "--van FILE",
  max_spend as "--max-spend AMOUNT",
  save as "--save FILE"
}

table Problem       | exit_code: u8 {
  no_kit_fits       | 1
  bad_input         | 2
  output_lost       | 3
  old_module_failed | 4
}

type Failure { problem: Problem, message: Text }

fn read_text(file: cli.File) -> Text {
  io.read_text(file.path()) catch e {
    fail Failure { problem: :bad_input, message: "{e.unquoted()}" }
  }
}

fn read_input(options: Options) -> reading.Input {
  claim if succeeds { reading.has_unique_codes(result.records.parts) }
  claim if succeeds {
    last reading.read_parts returned parts
      and result.records.parts == parts
      and last reading.read_jobs returned input
      and identical(result, input)
  }

  parts_text = read_text(options.parts)
  parts = reading.read_parts(parts_text) catch e {
    fail Failure { problem: :bad_input, message: "{options.parts}: {e}" }
  }

  jobs_text = read_text(options.jobs)
  reading.read_jobs(jobs_text, parts) catch e {
    fail Failure { problem: :bad_input, message: "{options.jobs}: {e}" }
  }
}

fn read_refit(options: Options, records: Records) -> Refit? {
  proved require reading.has_unique_codes(records.parts)
  claim if succeeds { (result is none) == (options.van is none) }
  claim if succeeds and result is some(refit) {
    last reading.read_van(_, known) returned stock
      and identical(known, records)
      and refit.stock == stock
      and refit.max_spend == options.max_spend
  }

  file = try options.van
  text = read_text(file)
  stock = reading.read_van(text, records) catch e {
    fail Failure { problem: :bad_input, message: "{file}: {e}" }
  }

  Refit { stock, max_spend: options.max_spend }
}

// Whether the file is one that may never be saved over, by this or any other name.
fn holds_records(file: cli.File, options: Options) -> Bool {
  io.is_same_file(file.path(), options.parts.path())
    or io.is_same_file(file.path(), options.jobs.path())
}

fn refuse_saving_over_records(options: Options) {
  file = options.save else return

  // If the file can't be looked at, `save` says so after the report.
  if holds_records(file, options) catch _ { false } {
    fail Failure {
      problem: :bad_input,
      message: "{file}: --save can't replace the parts file or the jobs file",
    }
  }
}

fn save(file: cli.File, text: Str, options: Options) {
  claim never uses files except [files.read, io.save]
  claim before io.save(_, _, _) { last holds_records returned false }
  claim if succeeds {
    any io.save(_, bytes, _) returned _ { bytes == text.bytes }
  }

  path = file.path()
  if holds_records(file, options) { fail io.error(path, :changed) }

  earlier = if io.stat(path)?.kind == :file { some(io.read(path)) } else { none }
  io.save(path, text) catch e {
    // A save's last step, syncing the folder, can fail when the file has already been replaced.
    if earlier is some(bytes) and bytes != text.bytes and io.read(path) == text.bytes {
      io.save(path, bytes)
    }

    fail e
  }
}

fn explain(failure: comparison.Failure) -> Failure {
  match failure {
    :safety_items_refused(fault) => Failure {
      problem: :no_kit_fits,
      message: "a kit of just the safety items {fault.message()}",
    }
    :safety_items_unaffordable(cost) => Failure {
      problem: :no_kit_fits,
      message: "the missing safety items would cost {cost}, which is over the spend limit",
    }
    :old_kit_refused(fault) => Failure {
      problem: :old_module_failed,
      message: "the old module's kit {fault.message()}",
    }
    :wrong_replay => Failure {
      problem: :old_module_failed,
      message: "the old module's replay is wrong",
    }
  }
}

fn compare(records: Records, limits: Limits, refit: Refit?, tries: Count) -> Comparison {
  // A real van is the old kit, if there is one.
  claim if succeeds {
    match refit {
      some(van) => last comparison.compare_with_van(given, allowed, real, _) returned both
        and identical(given, records)
        and allowed == limits
        and real == van
        and result == both
      none => last comparison.compare(given, allowed, _) returned both
        and identical(given, records)
        and allowed == limits
        and result == both
    }
  }

  {
    match refit {
      some(van) => comparison.compare_with_van(records, limits, van, tries)
      none => comparison.compare(records, limits, tries)
    }
  } catch e {
    fail match e {
      comparison.Failure(failure) => explain(failure)
      glue.LibraryError(error) => Failure {
        problem: :old_module_failed,
        message: "the old module failed: {error.message}",
      }
      tasks.StopReport(_) => Failure {
        problem: :old_module_failed,
        message: "the old module crashed, or gave an answer of the wrong type",
      }
    }
  }
}

fn warn(message: Str) { Log.line(system.unquoted_line("spares: {message}")) }

fn run(options: Options) {
  // The kits are compared on the records and the van that were read, and within the limits that
  // were given.
  claim before compare(records, limits, refit, _) {
    last read_input returned found
      and identical(records, found.records)
      and last read_refit returned van
      and refit == van
      and limits.weight == options.max_weight
      and limits.value == options.max_value
  }

  // Nothing is printed but the report of that comparison, and a run that succeeds has printed it.
  claim before report(records, limits, both, refit) {
    last compare(given, allowed, van, _) returned compared
      and identical(records, given)
      and limits == allowed
      and refit == van
      and both == compared
  }

  claim before io.write_stdout(bytes) { last report returned text and bytes == text.bytes }
  claim never uses Stdout except [io.write_stdout]
  claim io.write_stdout.calls.size <= 1
  claim if succeeds { io.write_stdout returned _ }

  // A run that prints no report has no warning either.
  claim before Log.line(_) { io.write_stdout returned _ }

  // The new kit is saved, and only once all of its report is out.
  claim before saving.van_file(_, kit) {
    last report(_, _, both, _) returned _ and kit == both.chosen.kit
  }

  claim before save(_, text, _) {
    io.write_stdout returned _ and last saving.van_file returned made and text == made
  }

  claim before io.save(_, _, _) { io.write_stdout returned _ }
  claim never uses files except [files.read, save]
  claim if succeeds and options.save is not none { save returned _ }

  // Neither the report nor the saved file has more of a part than the van may hold.
  claim before report(records, _, both, _) {
    kits.keeps_to_max_stock(records.parts, both.chosen.kit)
  }

  claim before saving.van_file(records, kit) { kits.keeps_to_max_stock(records.parts, kit) }

  reading.Input { records, repeats } = read_input(options)
  refit = read_refit(options, records)
  refuse_saving_over_records(options)
  limits = Limits { weight: options.max_weight, value: options.max_value }
  both = compare(records, limits, refit, options.tries)
  io.write_stdout(report(records, limits, both, refit)) catch e {
    fail Failure { problem: :output_lost, message: "the output is incomplete: {e}" }
  }

  if repeats is some(found) { warn("{options.jobs}: {found}") }
  if options.van is some(file) {
    for fault in kits.faults(records.parts, both.baseline.kit, limits) {
      warn("{file}: the van {fault.warning()}")
    }
  }

  if options.save is some(file) {
    save(file, saving.van_file(records, both.chosen.kit), options) catch e {
      fail Failure { problem: :output_lost, message: "the kit couldn't be saved: {e.unquoted()}" }
    }
  }
}

fn main() -> u8 {
  claim never uses Stdout except [run, cli.read, cli.report]

  options = cli.read<Options>("spares") catch e { return cli.report(e) }
  run(options) catch failure {
    return io.report(failure.problem.exit_code, "spares: {system.unquoted_line(failure.message)}")
  }

  0
}
