import ./kits
import ./replay
import ./samples { Few, SmallDepot, depot, room_for }

test "the most-used parts go in first, even if they complete nothing" {
  expect OldModule.popular_kit(depot("abc|abd|abe|f"), room_for(2)) == [1, 1, 0, 0, 0, 0]
}

test "every part is stocked for an average week before any is for its busiest" {
  records = depot("aaaa|b")
  expect OldModule.popular_kit(records, room_for(3)) == [2, 1, 0, 0, 0, 0]
  expect OldModule.popular_kit(records, room_for(99)) == [4, 1, 0, 0, 0, 0]
}

test "parts go in order of units used, and not by their busiest week or their number of jobs" {
  expect OldModule.popular_kit(depot("aa|b|b|b"), room_for(1)) == [0, 1, 0, 0, 0, 0]
  expect OldModule.popular_kit(depot("a|a|bbb"), room_for(1)) == [0, 1, 0, 0, 0, 0]
}

test "parts that are used equally often go in the order of the parts file" {
  expect OldModule.popular_kit(depot("c b"), room_for(1)) == [0, 1, 0, 0, 0, 0]
}

test "the weekly average is rounded up" {
  expect OldModule.popular_kit(depot("aa|a bb|c"), room_for(2)) == [1, 1, 0, 0, 0, 0]
  expect OldModule.popular_kit(depot("aaa|a bb|c"), room_for(2)) == [2, 0, 0, 0, 0, 0]
}

test "a part that doesn't fit is passed over for the next" {
  var records = depot("a a b")
  records.parts[0].weight = 2
  expect OldModule.popular_kit(records, room_for(1)) == [0, 1, 0, 0, 0, 0]
}

// As floats, 1.001 * 1000 and 0.29 * 100 both come to just under a whole number.
test "weights and values reach Python exactly" {
  var records = depot("a")
  records.parts[0].weight = 1.001
  records.parts[0].value = 0.29
  expect OldModule.popular_kit(records, Limits { weight: 1.001, value: 0.29 })[0] == 1
  expect OldModule.popular_kit(records, Limits { weight: 1.000, value: 0.29 })[0] == 0
  expect OldModule.popular_kit(records, Limits { weight: 1.001, value: 0.28 })[0] == 0
}

// The rule in NOTES.md, followed one unit at a time, up to where units are crossed off.
fn plain_popular_kit(records: Records, limits: Limits) -> Kit {
  // For each part, how many units each week asked for.
  demand = List.filled_by(records.parts.size, part => {
    records.weeks.map(week => week.jobs.sum(job => job.needs.get(part) else 0))
  })

  by_popularity = List.filled_by(demand.size, part => part).sorted_by(part => -demand[part].sum())
  average = demand.map(units => if units.is_empty() { 0 } else { units.sum().ceil_div(units.size) })
  busiest = demand.map(units => units.max() else 0)

  var kit: Kit = records.parts.map(part => part.required)
  for target in [average, busiest] {
    for part in by_popularity {
      while kit[part] < target[part] {
        var larger = kit
        larger[part] += 1
        _ = kits.inspect_ignoring_max_stock(records.parts, larger, limits) catch _ { break }
        kit = larger
      }
    }
  }

  kit
}

test "the old kit is the one that its rule gives" (small: SmallDepot) {
  expect OldModule.popular_kit(small.records(), small.limits())
    == plain_popular_kit(small.records(), small.limits())
}

test "the old kit is within the limits, and has the safety items" (small: SmallDepot) {
  kit = OldModule.popular_kit(small.records(), small.limits())
  expect kits.inspect_ignoring_max_stock(small.records().parts, kit, small.limits()) succeeds
}

test "the old replay agrees with the proved one" (small: SmallDepot, counts: [Few; 4]) {
  kit: Kit = counts.map(count => count)
  expect OldModule.replay(small.records(), kit) == replay.replay(kit, small.records().weeks)
}
