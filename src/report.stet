// Lays out a comparison for the person who loads the van.
import unicode { Align }
import ./comparison { Comparison, Outcome, count_completed, jobs_gained }
import ./kits { Limits }
import ./records { Job, Part, Records }

pub fn report(records: Records, limits: Limits, both: Comparison) -> Text {
  jobs = records.jobs()
  won = jobs_gained(both.chosen.completed, both.popular.completed)
  lost = jobs_gained(both.popular.completed, both.chosen.completed)
  [
    stock_list(records.parts, both),
    dropped_parts(records.parts, both),
    totals(limits, both),
    job_list("Jobs won", won, jobs, records.parts),
    job_list("Jobs lost", lost, jobs, records.parts),
  ].join("\n")
}

fn section(title: Str, header: List<Text>, rows: List<List<Text>>, alignments: [Align]) -> Text {
  if rows.is_empty() { return "{title}: none\n" }
  "{title}: {rows.size}\n{unicode.format_table([header] + rows, alignments)}"
}

fn stock_list(parts: [Part], both: Comparison) -> Text {
  var rows = List<List<Text>>()
  for at, part in parts {
    if both.chosen.kit[at] == 0 { continue }
    required = if part.required > 0 { "{part.required}" } else { "" }
    rows.push([part.code, "{both.chosen.kit[at]}", "{both.popular.kit[at]}", required, part.name])
  }

  section("Parts to stock", ["Part", "Stock", "Was", "Required", "Name"], rows, [
    :left,
    :right,
    :right,
    :right,
  ])
}

fn dropped_parts(parts: [Part], both: Comparison) -> Text {
  var rows = List<List<Text>>()
  for at, part in parts {
    if both.chosen.kit[at] == 0 and both.popular.kit[at] > 0 {
      rows.push([part.code, "{both.popular.kit[at]}", part.name])
    }
  }

  section("Parts no longer stocked", ["Part", "Was", "Name"], rows, [:left, :right])
}

fn totals(limits: Limits, both: Comparison) -> Text {
  rows: List<List<Text>> = [
    ["", "Completed on first visit", "Weight (kg)", "Value"],
    totals_row("Old kit", both.popular),
    totals_row("New kit", both.chosen),
    ["Limit", "", "{limits.weight}", "{limits.value}"],
  ]
  unicode.format_table(rows, [:left, :right, :right, :right])
}

fn totals_row(title: Str, outcome: Outcome) -> List<Text> {
  completed = "{count_completed(outcome.completed)} of {outcome.completed.size}"
  [title, completed, "{outcome.load.weight}", "{outcome.load.value}"]
}

fn job_list(title: Str, positions: [Size], jobs: [Job], parts: [Part]) -> Text {
  section(title, ["Job", "Date", "Needs"], positions.map(at => job_row(jobs[at], parts)), [])
}

fn job_row(job: Job, parts: [Part]) -> List<Text> {
  needs = job.needs.map((part, quantity) => "{quantity} x {parts[part].code}")
  [job.id, "{job.date}", needs.join(", ")]
}
