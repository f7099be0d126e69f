// The lemmas behind the claims in reading.stet.
part of reading

// The runs of neighboring jobs that share a Monday.
spec fn runs(jobs: [Job]) -> List<List<Job>> { jobs.chunks_by(job => job.date.monday()) }

proof fn runs_join_up(jobs: [Job]) {
  claim identical(runs(jobs).flat_map(run => run), jobs)
  decreases jobs.size

  if jobs.size > 0 {
    first = runs(jobs)[0]
    rest = jobs[first.size..]
    runs_join_up(rest)
  }
}

proof fn dates_agree_with_weeks(a: Job, b: Job) {
  claim (a.date.monday() == b.date.monday()) == (week_number(a) == week_number(b))
  claim if not b.date < a.date { week_number(a) <= week_number(b) }
}

proof fn runs_are_weeks(jobs: [Job]) {
  require jobs.sorted((a, b) => a.date < b.date)
  claim every run in runs(jobs) {
    every job in run { week_number(job) == week_number(run[0]) }
  }

  claim every run in runs(jobs) { week_number(jobs[0]) <= week_number(run[0]) }
  claim every j, later in runs(jobs) {
    every i in 0..j { week_number(runs(jobs)[i][0]) < week_number(later[0]) }
  }

  decreases jobs.size

  if jobs.size > 0 {
    first = runs(jobs)[0]
    rest = jobs[first.size..]
    runs_are_weeks(rest)
    prove identical(runs(jobs), [first] + runs(rest))
    prove every job in first { week_number(job) == week_number(jobs[0]) } by {
      dates_agree_with_weeks(job, jobs[0])
    }

    if rest.size > 0 { dates_agree_with_weeks(jobs[0], rest[0]) }
  }
}

proof fn others_are_unchanged(jobs: Map<Text, Job>, rows: [JobRow], row: JobRow, parts: [Part]) {
  require every id, job in jobs { job.id == id and agrees_with_rows(job, rows, parts) }
  claim every id, job in jobs { id == row.job or agrees_with_rows(job, rows + [row], parts) }
}

proof fn one_more_row(
  job: Job,
  before: Job,
  rows: [JobRow],
  row: JobRow,
  parts: [Part],
  positions: Map<Text, Size>,
) {
  require finds_each_part(positions, parts), has_row_added(job, before, row, positions)
  require before.id == row.job
  require agrees_with_rows(before, rows, parts)
    or (before.needs.size == 0 and every other in rows { other.job != row.job })
  claim agrees_with_rows(job, rows + [row], parts)
}
