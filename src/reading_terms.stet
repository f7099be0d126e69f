// The terms that the claims in reading.stet are written in.
part of reading

// The file was read to its end, and this many rows were in it.
spec fn has_reached_end(rows: Int) -> Bool {
  last next_row returned false and next_row.calls.size == rows + 1
}

pub spec fn has_unique_codes(parts: [Part]) -> Bool {
  every j, later in parts {
    every i in 0..j { parts[i].code != later.code }
  }
}

// The rows of the parts file that have been read so far.
spec fn part_rows() -> [PartRow] { decode_part_row.calls.filter_map(call => call.result) }

spec fn are_parts_of(parts: [Part], rows: [PartRow]) -> Bool {
  parts.size == rows.size and every at, row in rows {
    part = parts[at]
    part.code == row.part
      and part.weight == row.weight_kg
      and part.value == row.value
      and part.required == (row.required else 0)
      and part.max_stock == row.max_stock
  }
}

// The rows of the jobs file that have been read so far.
spec fn job_rows() -> [JobRow] { decode_job_row.calls.filter_map(call => call.result) }

// The jobs that the rows name, in the order of their first rows.
spec fn ids_in(rows: [JobRow]) -> [Text] {
  row = rows.last() else return []
  earlier = ids_in(rows[..rows.size - 1])
  if earlier.has(row.job) { earlier } else { earlier + [row.job] }
}

spec fn units_listed(rows: [JobRow], id: Str, code: Str) -> Int {
  rows.sum(row => if row.job == id and row.part == code { row.quantity else 0 } else { 0 })
}

spec fn agrees_with_rows(job: Job, rows: [JobRow], parts: [Part]) -> Bool {
  (any row in rows { row.job == job.id })
    and (every row in rows { row.job != job.id or row.date == job.date })
    and (every at, _ in job.needs { at < parts.size })
    and every at, part in parts {
      (job.needs.get(at) else 0) == units_listed(rows, job.id, part.code)
    }
}

spec fn finds_each_part(positions: Map<Text, Size>, parts: [Part]) -> Bool {
  (every at, part in parts { positions.get(part.code) == at })
    and every code, at in positions { at < parts.size and parts[at].code == code }
}

spec fn has_row_added(job: Job, before: Job, row: JobRow, positions: Map<Text, Size>) -> Bool {
  job.id == before.id and job.date == before.date and job.date == row.date and match row.part {
    none => row.quantity is none and identical(job.needs, before.needs)
    some(code) => positions.get(code) is some(part)
      and row.quantity is some(quantity)
      and job.needs.get(part) == (before.needs.get(part) else 0) + quantity
      and every other: Size {
        other == part or job.needs.get(other) == before.needs.get(other)
      }
  }
}

// No job is lost, repeated or changed. They're in order of date, one day's jobs stay in the order
// that they had, and the weeks are the calendar's.
spec fn is_schedule_of(weeks: [Week], jobs: [Job]) -> Bool {
  is_permutation(all_jobs(weeks), jobs)
    and all_jobs(weeks).sorted((a, b) => a.date < b.date)
    and keeps_ties(all_jobs(weeks), jobs, (a, b) => a.date < b.date)
    and are_calendar_weeks(weeks)
}

// The rows of the van file that have been read so far.
spec fn van_rows() -> [VanRow] { decode_van_row.calls.filter_map(call => call.result) }

spec fn is_stock_of(stock: [Count], rows: [VanRow], parts: [Part]) -> Bool {
  stock.size == parts.size
    and (every row in rows {
      any at, part in parts { part.code == row.part and stock[at] == row.quantity }
    })
    and every at, part in parts {
      stock[at] == 0 or any row in rows { row.part == part.code }
    }
}
