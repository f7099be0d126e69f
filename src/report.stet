// Lays out a comparison for the person who loads the van.
import unicode { Align }
import ./comparison { Comparison, Outcome, count_completed, is_accurate, is_sound, jobs_gained }
import ./kits { Kit, Limits, Refit, cents_spent, units_beyond }
import ./records { Count, Job, Part, Records, Value, all_jobs }

// There's a row for each job that `winner` completes and `loser` doesn't, in order, and no others.
// It starts with the job's id.
spec fn lists_jobs(rows: [List<Text>], jobs: [Job], winner: [Bool], loser: [Bool]) -> Bool {
  gained = range_list(0, jobs.size).filter(at => winner.get(at) == true and loser.get(at) == false)
  rows.size == gained.size and every i, at in gained { rows[i].get(0) == jobs.get(at)?.id }
}

// There's a row for each part in the kit, in order, and no others. It starts with the part's code
// and its count.
spec fn lists_kit(rows: [List<Text>], parts: [Part], kit: [Count]) -> Bool {
  stocked = range_list(0, parts.size).filter(at => kit.get(at) != 0)
  rows.size == stocked.size and every i, at in stocked {
    parts.get(at) is some(part)
      and kit.get(at) is some(count)
      and rows[i].get(0) == part.code
      and rows[i].get(1) == "{count}"
  }
}

// The row gives an outcome's count, out of all the jobs, and then its weight and its value.
spec fn shows_totals(row: [Text], title: Str, outcome: Outcome) -> Bool {
  row.size == 4
    and row[0] == title
    and row[1] == "{outcome.completed.count_of(true)} of {outcome.completed.size}"
    and row[2] == "{outcome.load.weight}"
    and row[3] == "{outcome.load.value}"
}

pub fn report(records: Records, limits: Limits, both: Comparison, refit: Refit? = none) -> Text {
  proved require is_accurate(both.baseline, records) and is_sound(both.chosen, records, limits)
  proved require refit is not some(van) or van.stock == both.baseline.kit

  // The stock list is the new kit.
  claim any section(title, _, rows, _) returned text {
    title == "Parts to stock"
      and result.starts_with(text)
      and lists_kit(rows, records.parts, both.chosen.kit)
  }

  // A real van's report has what to load and unload, to get from its stock to the new kit.
  claim if refit is some(van) {
    any refit_lists(parts, given, kit) returned text {
      parts == records.parts and given == van and kit == both.chosen.kit and result.contains(text)
    }
  }

  // Each kit's count, weight and value are in its own row.
  claim any unicode.format_table(rows, _) returned text {
    result.contains(text)
      and rows.size == 4
      and shows_totals(rows[1], "Old kit", both.baseline)
      and shows_totals(rows[2], "New kit", both.chosen)
  }

  // A job is listed as won if only the new kit completes it, and as lost if only the old one does.
  claim any section(title, _, rows, _) returned text {
    title == "Jobs won"
      and result.contains(text)
      and lists_jobs(rows, all_jobs(records.weeks), both.chosen.completed, both.baseline.completed)
  }

  claim any section(title, _, rows, _) returned text {
    title == "Jobs lost"
      and result.ends_with(text)
      and lists_jobs(rows, all_jobs(records.weeks), both.baseline.completed, both.chosen.completed)
  }

  jobs = records.jobs()
  won = jobs_gained(both.chosen.completed, both.baseline.completed)
  lost = jobs_gained(both.baseline.completed, both.chosen.completed)
  stock = stock_list(records.parts, both)
  changes = match refit {
    some(van) => refit_lists(records.parts, van, both.chosen.kit)
    none => dropped_parts(records.parts, both)
  }

  counts = totals(limits, both)
  won_list = job_list("Jobs won", won, jobs, records.parts)
  lost_list = job_list("Jobs lost", lost, jobs, records.parts)
  page(stock, changes, counts, won_list, lost_list)
}

fn page(stock: Str, changes: Str, counts: Str, won: Str, lost: Str) -> Text {
  claim result.starts_with(stock) and result.ends_with(lost)
  claim result.contains(changes) and result.contains(counts) and result.contains(won)

  "{stock}\n{changes}\n{counts}\n{won}\n{lost}"
}

fn section(title: Str, header: List<Text>, rows: List<List<Text>>, alignments: [Align]) -> Text {
  // Every row goes into the table, under the title.
  claim result.starts_with("{title}: ")
  claim if rows.size > 0 {
    any unicode.format_table(cells, _) returned lines {
      cells == [header] + rows and result.ends_with(lines)
    }
  }

  if rows.is_empty() { return "{title}: none\n" }
  "{title}: {rows.size}\n{unicode.format_table([header] + rows, alignments)}"
}

fn stock_list(parts: [Part], both: Comparison) -> Text {
  claim any section(title, _, rows, _) returned text {
    title == "Parts to stock" and text == result and lists_kit(rows, parts, both.chosen.kit)
  }

  var rows = List<List<Text>>()
  for at, part in parts {
    invariant lists_kit(rows, parts[..at], both.chosen.kit)

    if both.chosen.kit[at] == 0 { continue }
    required = if part.required > 0 { "{part.required}" } else { "" }
    rows.push([part.code, "{both.chosen.kit[at]}", "{both.baseline.kit[at]}", required, part.name])
  }

  section("Parts to stock", ["Part", "Stock", "Was", "Required", "Name"], rows, [
    :left,
    :right,
    :right,
    :right,
  ])
}

fn dropped_parts(parts: [Part], both: Comparison) -> Text {
  var rows = List<List<Text>>()
  for at, part in parts {
    if both.chosen.kit[at] == 0 and both.baseline.kit[at] > 0 {
      rows.push([part.code, "{both.baseline.kit[at]}", part.name])
    }
  }

  section("Parts no longer stocked", ["Part", "Was", "Name"], rows, [:left, :right])
}

fn refit_lists(parts: [Part], refit: Refit, kit: Kit) -> Text {
  claim any section(title, _, rows, _) returned text {
    title == "Parts to load"
      and result.starts_with(text)
      and lists_kit(rows, parts, units_beyond(kit, refit.stock))
  }

  claim any section(title, _, rows, _) returned text {
    title == "Parts to unload"
      and result.contains(text)
      and lists_kit(rows, parts, units_beyond(refit.stock, kit))
  }

  // Loading and unloading just those turns the van's stock into the kit.
  claim kit.size == refit.stock.size and every at, held in refit.stock {
    held + units_beyond(kit, refit.stock)[at] - units_beyond(refit.stock, kit)[at] == kit[at]
  }

  claim any spend_line(spend, most) returned text {
    spend.units == cents_spent(parts, refit.stock, kit)
      and most == refit.max_spend
      and result.ends_with(text)
  }

  loads = moved_parts("Parts to load", parts, kits.surplus(kit, refit.stock))
  unloads = moved_parts("Parts to unload", parts, kits.surplus(refit.stock, kit))
  spend = spend_line(kits.spend(parts, refit.stock, kit), refit.max_spend)
  "{loads}\n{unloads}\n{spend}"
}

fn moved_parts(title: Str, parts: [Part], units: Kit) -> Text {
  claim any section(heading, _, rows, _) returned text {
    heading == title and text == result and lists_kit(rows, parts, units)
  }

  var rows = List<List<Text>>()
  for at, part in parts {
    invariant lists_kit(rows, parts[..at], units)

    if units[at] == 0 { continue }
    rows.push([part.code, "{units[at]}", "{part.value * units[at]}", part.name])
  }

  section(title, ["Part", "Units", "Value", "Name"], rows, [:left, :right, :right])
}

fn spend_line(spend: Value, max_spend: Value?) -> Text {
  if max_spend is some(most) { "Spend: {spend} of {most}\n" } else { "Spend: {spend}\n" }
}

fn totals(limits: Limits, both: Comparison) -> Text {
  claim any unicode.format_table(rows, _) returned text {
    text == result
      and rows.size == 4
      and shows_totals(rows[1], "Old kit", both.baseline)
      and shows_totals(rows[2], "New kit", both.chosen)
  }

  rows: List<List<Text>> = [
    ["", "Completed on first visit", "Weight (kg)", "Value"],
    totals_row("Old kit", both.baseline),
    totals_row("New kit", both.chosen),
    ["Limit", "", "{limits.weight}", "{limits.value}"],
  ]
  unicode.format_table(rows, [:left, :right, :right, :right])
}

fn totals_row(title: Str, outcome: Outcome) -> List<Text> {
  claim shows_totals(result, title, outcome)

  completed = "{count_completed(outcome.completed)} of {outcome.completed.size}"
  [title, completed, "{outcome.load.weight}", "{outcome.load.value}"]
}

fn job_list(title: Str, positions: [Size], jobs: [Job], parts: [Part]) -> Text {
  claim any section(heading, _, rows, _) returned text {
    heading == title
      and text == result
      and rows.size == positions.size
      and every i, at in positions { rows[i].get(0) == jobs.get(at)?.id }
  }

  section(title, ["Job", "Date", "Needs"], positions.map(at => job_row(jobs[at], parts)), [])
}

fn job_row(job: Job, parts: [Part]) -> List<Text> {
  claim result.get(0) == job.id

  needs = job.needs.map((part, quantity) => "{quantity} x {parts[part].code}")
  [job.id, "{job.date}", needs.join(", ")]
}
