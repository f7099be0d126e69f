import ./kits { Limits }
import ./replay { replay }
import ./samples { Few, SmallDepot, depot }

test "a bundle is all that a job lacks, and no more" {
  var draft = Draft(depot("ab aacd"), [1, 1, 1, 0, 0, 0])
  expect draft.kit() == [1, 1, 0, 0, 0, 0]
  draft.add_bundle(1)
  expect draft.kit() == [3, 1, 1, 1, 0, 0] and draft.score.completed == 2
}

test "a bundle stops at a max_stock, and takes that part from a later job" {
  var records = depot("ab ac")
  records.parts[0].max_stock = 1
  var draft = Draft(records, [1, 0, 1, 0, 0, 0])
  draft.add_bundle(0)
  expect draft.kit() == [1, 1, 0, 0, 0, 0] and draft.completes(0) and not draft.completes(1)
}

test "removing a part removes the rest of its bundle, apart from what other jobs use" {
  var draft = Draft(depot("abc|abc|cd"), [1, 1, 1, 1, 0, 0])
  draft.remove_bundle(0)
  expect draft.kit() == [0, 0, 1, 1, 0, 0] and draft.score.completed == 1
}

test "changes to a part that no job needs don't pile up in the undo log" {
  var draft = Draft.keeping(depot("a"), [0, 0, 0, 0, 0, 0], [0, 10, 0, 0, 0, 0])
  for _ in 0..10 { draft.add_units(1, 1) }
  expect draft.kit()[1] == 10 and draft.old_counts.size == 10
}

type Step = add(u8) | remove(Few) | put_back(Few) | keep | undo | mark | undo_to_mark

test "after any changes, the draft agrees with the plain replay" (
  small: SmallDepot,
  extra: [Few; 4],
  real_stock: [Few; 4]?,
  steps: List<Step>,
) {
  records = small.records()
  jobs = records.jobs().size
  start = kits.cut_to_max_stock(
    records.parts,
    List.filled_by(4, part => records.parts[part].required + extra[part]),
  )
  held = kits.cut_to_max_stock(
    records.parts,
    List.filled_by(4, part => real_stock.map(counts => counts[part]) else 0),
  )
  var draft = if real_stock is none {
    Draft(records, start)
  } else {
    Draft.keeping(records, start, held)
  }

  var kept = draft.kit(), marks = List<(Mark, Kit)>()
  expect replay(kept, records.weeks) == replay(start, records.weeks)

  for step in steps {
    match step {
      :add(n) => if jobs > 0 and not draft.completes(n % jobs) { draft.add_bundle(n % jobs) }
      :remove(part) => if draft.can_spare(part) { draft.remove_bundle(part) }
      :put_back(part) => draft.add_units(part, draft.unloaded(part))
      :keep => {
        draft.keep()
        kept = draft.kit()
        marks.clear()
      }
      :undo => {
        draft.undo()
        expect draft.kit() == kept
        marks.clear()
      }
      :mark => marks.push((draft.mark(), draft.kit()))
      :undo_to_mark => if marks.pop() is some((mark, marked)) {
        draft.undo_to(mark)
        expect draft.kit() == marked
      }
    }

    completed = replay(draft.kit(), records.weeks)
    load = kits.inspect(records.parts, draft.kit(), Limits { weight: 1000, value: 1000 })
    expect List.filled_by(jobs, job => draft.completes(job)) == completed
    expect draft.score == Score {
      completed: completed.count(is_done => is_done),
      grams: load.weight.units,
      cents: load.value.units,
      spent: kits.spend(records.parts, held, draft.kit()).units,
      moved: kits.surplus(draft.kit(), held).sum() + kits.surplus(held, draft.kit()).sum(),
    }

    // Every unit beyond the safety items and the real van's stock is used.
    for part in 0..4 {
      if not draft.can_spare(part) or draft.kit()[part] <= held[part] { continue }
      var smaller = draft.kit()
      smaller[part] -= 1
      expect replay(smaller, records.weeks) != completed
    }
  }
}
