import ./records { Money }
import ./replay { replay }
import ./samples { SmallDepot, depot, goal_for }

// For each option, a letter for each unit that's required.
fn required_in(jobs: Str, room: u8) -> List<Text> {
  options(depot(jobs), goal_for(room))
    .map(option => option.parts.map(part => part.code.repeat(part.required)).join(""))
}

test "a repair is big from a quarter of the room, up to all of it" {
  expect required_in("aa|aa", 9) == []
  expect required_in("aa|aa", each(u8(8), 2)) == ["aa"]
  expect required_in("aa|aa", 1) == []
}

test "only what a repair usually needs is required" {
  expect required_in("aaab|aaabc|aaaaab|aaad|aaab", 6) == ["aaab"]
}

test "the commonest repair comes first, and a rare one isn't tried" {
  expect required_in("a b c|a b c|a c|c|c|c", 1) == ["c", "a"]
  expect required_in("a a", 1) == []
  expect required_in("a b|a b|a|a|a|a", 2) == ["a"]
}

test "the commonest repair is also tried with a second, or twice, where both fit" {
  expect required_in("aa bb|aa bb|bb", 4) == ["bb", "aa", "aabb"]
  expect required_in("aa bb|aa bb|bb", 3) == ["bb", "aa"]
  expect required_in("aa aa|aa aa", 4) == ["aa", "aaaa"]
}

test "a repair isn't tried if its usual parts don't fit together" {
  expect required_in("aabc|aabd|aacd", 4) == []
}

test "a repair is only required as often as a max_stock allows" {
  (most, expected) = each((1, 0), (2, 2), (3, 2), (4, 4))
  var records = depot("aa aa|aa aa")
  records.parts[0].max_stock = most
  expect (options(records, goal_for(4)).last()?.parts.first()?.required else 0) == expected
}

test "a repair is also big if what the van lacks of it takes a quarter of the budget" {
  (most, held, expected) = each((9, 1, 0), (8, 1, 3), (2, 1, 3), (1, 1, 0), (8, 2, 0))
  refit = Refit { stock: [held, 0, 0, 0, 0, 0], max_spend: Money.units(100 * most) }
  found = options(depot("aaa|aaa"), goal_for(99, refit))
  expect (found.first()?.parts.first()?.required else 0) == expected
}

test "each option keeps the safety items, fits the van, and loses no job that could be completed" (
  small: SmallDepot,
  units: [u8; 4],
) {
  records = small.records()
  for option in options(records, small.goal()) {
    required = kits.safety_kit(option.parts)
    expect kits.inspect(records.parts, required, small.limits()) succeeds

    kit: kits.Kit = List.filled_by(4, part => required[part] + units[part] % 3)
    _ = kits.inspect(records.parts, kit, small.limits()) catch _ { continue }
    expect replay(kit, option.weeks).count(is_done => is_done)
      == replay(kit, records.weeks).count(is_done => is_done)
  }
}
