// Which jobs a kit completes on the first visit. This is the rule itself, written plainly. The old
// module's replay is checked against it, and so is the search's faster one.
import ./records { Count, Job, Week, all_jobs }

// How many of a part the completed jobs among the first `end` have used.
spec fn used_before(end: Int, part: Int, jobs: [Job], completed: [Bool]) -> Int {
  if not (0 < end <= jobs.size and end <= completed.size) { return 0 }
  last = if completed[end - 1] { jobs[end - 1].needs.get(part) else 0 } else { 0 }
  used_before(end - 1, part, jobs, completed) + last
}

spec fn has_all_aboard(at: Int, kit: [Count], jobs: [Job], completed: [Bool]) -> Bool {
  0 <= at < jobs.size and every part, quantity in jobs[at].needs {
    part < kit.size and quantity <= kit[part] - used_before(at, part, jobs, completed)
  }
}

// A job is completed exactly when all that it needs is still aboard.
spec fn follows_rule(kit: [Count], jobs: [Job], completed: [Bool]) -> Bool {
  completed.size == jobs.size
    and every at in 0..jobs.size { completed[at] == has_all_aboard(at, kit, jobs, completed) }
}

// The engineer is never counted on to fit more of a part than the van set out with.
spec fn stays_within_kit(kit: [Count], jobs: [Job], completed: [Bool]) -> Bool {
  every part in 0..kit.size { used_before(jobs.size, part, jobs, completed) <= kit[part] }
}

// `completed` has one answer for each job, in order, and every week starts with the whole kit.
pub spec fn is_true_replay(kit: [Count], weeks: [Week], completed: [Bool]) -> Bool {
  completed.size == all_jobs(weeks).size and every at, week in weeks {
    start = all_jobs(weeks[..at]).size
    end = start + week.jobs.size
    end <= completed.size
      and follows_rule(kit, week.jobs, completed[start..end])
      and stays_within_kit(kit, week.jobs, completed[start..end])
  }
}

pub fn replay_week(kit: [Count], jobs: [Job]) -> List<Bool> {
  claim follows_rule(kit, jobs, result)
  claim stays_within_kit(kit, jobs, result)

  var aboard: List<Count> = copy kit, completed = List<Bool>()
  for at, job in jobs {
    invariant every part in 0..kit.size {
      aboard[part] == kit[part] - used_before(at, part, jobs, completed)
    }

    invariant every earlier in 0..at {
      completed[earlier] == has_all_aboard(earlier, kit, jobs, completed)
    }

    completed.push(take_parts(edit aboard, job))
  }

  completed
}

// Takes all of the job's parts off the van, or none of them.
fn take_parts(edit aboard: [Count], job: Job) -> Bool {
  claim result
    == every part, quantity in job.needs { part < aboard.size and quantity <= (old aboard)[part] }
  claim every part in 0..aboard.size {
    aboard[part] == (old aboard)[part] - if result { job.needs.get(part) else 0 } else { 0 }
  }

  if not job.needs.all((part, quantity) => part < aboard.size and quantity <= aboard[part]) {
    return false
  }

  for part, quantity in job.needs {
    invariant every other in 0..aboard.size {
      aboard[other]
        == (old aboard)[other] - if _rest.has(other) { 0 } else { job.needs.get(other) else 0 }
    }

    aboard[part] -= quantity
  }

  true
}

pub fn replay(kit: [Count], weeks: [Week]) -> List<Bool> {
  claim is_true_replay(kit, weeks, result)

  completed = weeks.flat_map(week => replay_week(kit, week.jobs))
  proof weeks_join_up(kit, weeks, weeks.size)
  completed
}

proof fn weeks_join_up(kit: [Count], weeks: [Week], end: Int) {
  require 0 <= end <= weeks.size
  require every week in weeks { replay_week(kit, week.jobs) returns _ }
  claim is_true_replay(
    kit,
    weeks[..end],
    weeks[..end].flat_map(week => replay_week(kit, week.jobs)),
  )

  if end > 0 { weeks_join_up(kit, weeks, end - 1) }
}
