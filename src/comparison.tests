import ./samples { SmallDepot, depot, room_for }

test "whole repairs beat popular parts" {
  both = compare(depot("abc|abd|abe|f"), room_for(2), 5000)
  expect both.baseline.kit == [1, 1, 0, 0, 0, 0] and count_completed(both.baseline.completed) == 0
  expect both.chosen.kit == [0, 0, 0, 0, 0, 1] and count_completed(both.chosen.completed) == 1
}

test "a safety item keeps its place, though a job could use the room" {
  var records = depot("a|b|b")
  records.parts[5].required = 2
  expect compare(records, room_for(3), 5000).chosen.kit == [0, 1, 0, 0, 0, 2]
  expect compare(records, room_for(1), 5000) fails :safety_items_refused(:too_heavy)
}

test "the search's kit is never turned down" (small: SmallDepot, tries: u8) {
  both = compare(small.records(), small.limits(), tries)
  expect both.chosen.kit
    == search.improve(small.records(), small.limits(), both.baseline.kit, tries)
}

test "a proposal that's worse or too heavy leaves the old kit in place" {
  records = depot("a|a|b")
  baseline = compare(records, room_for(1), 0).baseline
  expect choose(records, room_for(1), baseline, [0, 1, 0, 0, 0, 0]) == baseline
  expect choose(records, room_for(1), baseline, [1, 1, 0, 0, 0, 0]) == baseline
}

test "an old kit that breaks a limit is refused" {
  OldModule.popular_kit.answer_next([9, 0, 0, 0, 0, 0])
  expect compare(depot("a"), room_for(1), 0) fails :old_kit_refused(:too_heavy)
}

test "a replay that uses a part twice is refused" {
  OldModule.replay.answer_next([true, true])
  expect compare(depot("a a"), room_for(1), 0) fails :wrong_replay
}

expect jobs_gained([true, true, false, true], [true, false, true, false]) == [1, 3]
