import ./samples { SmallDepot, SmallVan, depot, room_for }

test "whole repairs beat popular parts" {
  both = compare(depot("abc|abd|abe|f"), room_for(2), 5000)
  expect both.baseline.kit == [1, 1, 0, 0, 0, 0] and count_completed(both.baseline.completed) == 0
  expect both.chosen.kit == [0, 0, 0, 0, 0, 1] and count_completed(both.chosen.completed) == 1
}

test "a safety item keeps its place, though a job could use the room" {
  var records = depot("a|b|b")
  records.parts[5].required = 2
  expect compare(records, room_for(3), 5000).chosen.kit == [0, 1, 0, 0, 0, 2]
  expect compare(records, room_for(1), 5000) fails :safety_items_refused(:too_heavy)
}

test "the search's kit is never turned down" (small: SmallDepot, tries: u8) {
  both = compare(small.records(), small.limits(), tries)
  expect both.chosen.kit
    == search.improve(small.records(), small.goal(), both.baseline.kit, tries).kit
}

test "a proposal that's worse or too heavy leaves the old kit in place" {
  records = depot("a|a|b")
  baseline = compare(records, room_for(1), 0).baseline
  expect choose(records, room_for(1), baseline, [0, 1, 0, 0, 0, 0]) == baseline
  expect choose(records, room_for(1), baseline, [1, 1, 0, 0, 0, 0]) == baseline
}

test "the old kit is cut to max_stock, so the new one still completes no fewer jobs" {
  var records = depot("a a a b")
  records.parts[0].max_stock = 1
  both = compare(records, room_for(3), 0)
  expect both.baseline == Outcome {
    kit: [1, 0, 0, 0, 0, 0],
    load: Load { weight: 1, value: 1 },
    completed: [true, false, false, false],
  }

  expect both.chosen == both.baseline
  expect choose(records, room_for(3), both.baseline, [3, 0, 0, 0, 0, 0]) == both.baseline
}

test "an old kit that breaks a limit is refused" {
  OldModule.popular_kit.answer_next([9, 0, 0, 0, 0, 0])
  expect compare(depot("a"), room_for(1), 0) fails :old_kit_refused(:too_heavy)
}

test "a replay that uses a part twice is refused" {
  OldModule.replay.answer_next([true, true])
  expect compare(depot("a a"), room_for(1), 0) fails :wrong_replay
}

expect jobs_gained([true, true, false, true], [true, false, true, false]) == [1, 3]

test "a van that breaks a rule is shown as it is, and put right though that loses jobs" {
  var records = depot("a b")
  records.parts[5].required = 1
  both = compare_with_van(records, room_for(1), Refit { stock: [1, 1, 0, 0, 0, 0] }, 5000)
  expect both.baseline == Outcome {
    kit: [1, 1, 0, 0, 0, 0],
    load: Load { weight: 2, value: 2 },
    completed: [true, true],
  }

  expect both.chosen.kit == [0, 0, 0, 0, 0, 1]
}

test "a van that's over a max_stock is shown as it is, and put right though that loses jobs" {
  var records = depot("a a a")
  records.parts[0].max_stock = 2
  refit = Refit { stock: [3, 0, 0, 0, 0, 1], max_spend: 0 }
  both = compare_with_van(records, room_for(9), refit, each(0, 5000))
  expect both.baseline.kit == refit.stock and count_completed(both.baseline.completed) == 3
  expect both.chosen.kit == [2, 0, 0, 0, 0, 1] and count_completed(both.chosen.completed) == 2
}

test "missing safety items are bought first, and refused if they alone cost too much" {
  var records = depot("a"), refit = Refit { stock: [0, 5, 0, 0, 0, 1], max_spend: 2 }
  records.parts[5].required = 3
  expect compare_with_van(records, room_for(9), refit, 5000).chosen.kit == [0, 5, 0, 0, 0, 3]

  refit.max_spend = 1.99
  expect compare_with_van(records, room_for(9), refit, 5000) fails :safety_items_unaffordable(2)
  expect compare_with_van(records, room_for(2), refit, 5000) fails :safety_items_refused(:too_heavy)
}

test "a proposal that's worse, too heavy or too costly gives way to the van or the fresh kit" {
  records = depot("a|b|b|c|c")
  stock: Kit = [1, 0, 0, 0, 0, 0]
  fresh: Kit = [0, 1, 0, 0, 0, 0]
  as_good: Kit = [0, 0, 1, 0, 0, 0]
  proposal: Kit = each([0, 0, 0, 1, 0, 0], [0, 1, 1, 0, 0, 0], [])
  no_spend = Refit { stock, max_spend: 0 }
  expect choose_refit(records, room_for(1), Refit { stock }, fresh, proposal) == fresh
  expect choose_refit(records, room_for(1), no_spend, fresh, proposal) == stock
  expect choose_refit(records, room_for(1), no_spend, fresh, as_good) == stock
  expect choose_refit(records, room_for(1), Refit { stock }, fresh, as_good) == as_good
}

test "the search's kit for a real van is never turned down" (
  small: SmallDepot,
  van: SmallVan,
  tries: u8,
) {
  records = small.records()
  refit = van.refit(records.parts)
  (plain, work) = compare_without_van(records, small.limits(), tries)
  expect compare_with_van(records, small.limits(), refit, tries).chosen.kit
    == refitting.improve(records, small.goal(refit), plain.chosen.kit, tries, work)
}
