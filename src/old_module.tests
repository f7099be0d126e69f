import ./kits
import ./replay
import ./samples { Few, SmallDepot, depot, room_for }

test "the most-used parts go in first, even if they complete nothing" {
  expect OldModule.popular_kit(depot("abc|abd|abe|f"), room_for(2)) == [1, 1, 0, 0, 0, 0]
}

test "every part is stocked for an average week before any is for its busiest" {
  records = depot("aaaa|b")
  expect OldModule.popular_kit(records, room_for(3)) == [2, 1, 0, 0, 0, 0]
  expect OldModule.popular_kit(records, room_for(99)) == [4, 1, 0, 0, 0, 0]
}

test "the old kit is within the limits, and has the safety items" (small: SmallDepot) {
  kit = OldModule.popular_kit(small.records(), small.limits())
  expect kits.inspect(small.records().parts, kit, small.limits()) succeeds
}

test "the old replay agrees with the proved one" (small: SmallDepot, counts: [Few; 4]) {
  kit: Kit = counts.map(count => count)
  expect OldModule.replay(small.records(), kit) == replay.replay(kit, small.records().weeks)
}
