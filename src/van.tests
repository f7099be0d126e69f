import ./kits { Limits }
import ./replay { replay }
import ./samples { Few, SmallDepot, depot }

test "a bundle is all that a job lacks, and no more" {
  var van = Van(depot("ab aacd"), [1, 1, 1, 0, 0, 0])
  expect van.kit() == [1, 1, 0, 0, 0, 0]
  van.add_bundle(1)
  expect van.kit() == [3, 1, 1, 1, 0, 0] and van.score.completed == 2
}

test "a bundle stops at a max_stock, and takes that part from a later job" {
  var records = depot("ab ac")
  records.parts[0].max_stock = 1
  var van = Van(records, [1, 0, 1, 0, 0, 0])
  van.add_bundle(0)
  expect van.kit() == [1, 1, 0, 0, 0, 0] and van.completes(0) and not van.completes(1)
}

test "removing a part removes the rest of its bundle, apart from what other jobs use" {
  var van = Van(depot("abc|abc|cd"), [1, 1, 1, 1, 0, 0])
  van.remove_bundle(0)
  expect van.kit() == [0, 0, 1, 1, 0, 0] and van.score.completed == 1
}

test "changes to a part that no job needs don't pile up in the undo log" {
  var van = Van.keeping(depot("a"), [0, 0, 0, 0, 0, 0], [0, 10, 0, 0, 0, 0])
  for _ in 0..10 { van.add_units(1, 1) }
  expect van.kit()[1] == 10 and van.old_counts.size == 10
}

type Step = add(u8) | remove(Few) | put_back(Few) | keep | undo | mark | undo_to_mark

test "after any changes, the van agrees with the plain replay" (
  small: SmallDepot,
  extra: [Few; 4],
  real_stock: [Few; 4]?,
  steps: List<Step>,
) {
  records = small.records()
  jobs = records.jobs().size
  start = kits.cut_to_max_stock(
    records.parts,
    List.filled_by(4, part => records.parts[part].required + extra[part]),
  )
  held = kits.cut_to_max_stock(
    records.parts,
    List.filled_by(4, part => real_stock.map(counts => counts[part]) else 0),
  )
  var van = if real_stock is none { Van(records, start) } else { Van.keeping(records, start, held) }
  var kept = van.kit(), marks = List<(Mark, Kit)>()
  expect replay(kept, records.weeks) == replay(start, records.weeks)

  for step in steps {
    match step {
      :add(n) => if jobs > 0 and not van.completes(n % jobs) { van.add_bundle(n % jobs) }
      :remove(part) => if van.can_spare(part) { van.remove_bundle(part) }
      :put_back(part) => van.add_units(part, van.unloaded(part))
      :keep => {
        van.keep()
        kept = van.kit()
        marks.clear()
      }
      :undo => {
        van.undo()
        expect van.kit() == kept
        marks.clear()
      }
      :mark => marks.push((van.mark(), van.kit()))
      :undo_to_mark => if marks.pop() is some((mark, marked)) {
        van.undo_to(mark)
        expect van.kit() == marked
      }
    }

    completed = replay(van.kit(), records.weeks)
    load = kits.inspect(records.parts, van.kit(), Limits { weight: 1000, value: 1000 })
    expect List.filled_by(jobs, job => van.completes(job)) == completed
    expect van.score == Score {
      completed: completed.count(is_done => is_done),
      grams: load.weight.units,
      cents: load.value.units,
      spent: kits.spend(records.parts, held, van.kit()).units,
      moved: kits.surplus(van.kit(), held).sum() + kits.surplus(held, van.kit()).sum(),
    }

    // Every unit beyond the safety items and the real van's stock is used.
    for part in 0..4 {
      if not van.can_spare(part) or van.kit()[part] <= held[part] { continue }
      var smaller = van.kit()
      smaller[part] -= 1
      expect replay(smaller, records.weeks) != completed
    }
  }
}
