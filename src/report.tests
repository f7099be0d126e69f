import ./samples { depot, room_for }

test "a line break in a name or an id can't forge a row, or hide a lost job" {
  var records = depot("a|b")
  records.parts[0].value = 2
  records.parts[1].name = "Belt\nc  9  9"
  records.weeks[0].jobs[0].id = "1\nJobs lost: none"
  text = report(records, room_for(1), comparison.compare(records, room_for(1), 5000))
  lines = text.lines()
  expect lines[..4] == [
    "Parts to stock: 1",
    "Part  Stock  Was  Required  Name",
    "b         1    0            Belt\u{fffd}c  9  9",
    "",
  ]
  expect lines.last_items(3) == [
    "Jobs lost: 1",
    "Job                Date        Needs",
    "1\u{fffd}Jobs lost: none  2026-03-02  1 x a",
  ]
}

test "the old kit's counts are shown, for the parts that stay and those that go" {
  var records = depot("aaaaaaaab|aaaaaaaab|ccc|ccc")
  records.parts[2].required = 1
  text = report(records, room_for(6), comparison.compare(records, room_for(6), 5000))
  expect text.lines()[..7] == [
    "Parts to stock: 1",
    "Part  Stock  Was  Required  Name",
    "c         3    2         1",
    "",
    "Parts no longer stocked: 1",
    "Part  Was  Name",
    "a       4",
  ]
}

test "a row to load or unload has the value of all its units" {
  var records = depot("")
  records.parts[0].value = 2.5
  records.parts[1].value = 400
  refit = Refit { stock: [1, 12, 4, 0, 0, 0], max_spend: 1000 }
  expect refit_lists(records.parts, refit, [4, 2, 4, 0, 0, 1]) == """
    Parts to load: 2
    Part  Units  Value  Name
    a         3   7.50
    f         1   1.00

    Parts to unload: 1
    Part  Units    Value  Name
    b        10  4000.00

    Spend: 8.50 of 1000.00

    """
}
