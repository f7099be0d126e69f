import ./samples { depot, room_for }

fn kept(jobs: Str, room: u8, stock: Kit, start: Kit) -> Kit {
  keep_most(depot(jobs), room_for(room), Refit { stock }, start)
}

test "a unit that no job uses stays while there's room" {
  expect kept("a", 9, [0, 0, 5, 0, 0, 0], [1, 0, 0, 0, 0, 0]) == [1, 0, 5, 0, 0, 0]
  expect kept("a", 4, [0, 0, 5, 0, 0, 0], [1, 0, 0, 0, 0, 0]) == [1, 0, 3, 0, 0, 0]
}

test "just the units that would let one job starve two are unloaded" {
  expect kept("aabbbbbb a a", 99, [2, 9, 0, 0, 0, 0], [2, 0, 0, 0, 0, 0]) == [2, 5, 0, 0, 0, 0]
}

test "a part isn't bought if the van's own stock completes as many jobs" {
  expect kept("ab ac", 9, [1, 1, 0, 0, 0, 0], [1, 0, 1, 0, 0, 0]) == [1, 1, 0, 0, 0, 0]
}
