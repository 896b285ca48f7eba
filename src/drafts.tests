import ./samples { change, sale }

test "actions on one record build on each other, and not on later commits" {
  seen = sale("2027-01-05", "bread", 1.00)
  var changes = Changes()
  stage(edit changes, "a", :amend([:amount(2.00)]), seen)
  stage(edit changes, "a", :amend([:category("cake")]), sale("2027-01-05", "bread", 9.00))
  expect changes == change("a", seen, sale("2027-01-05", "cake", 2.00))

  stage(edit changes, "a", :delete, seen)
  expect changes == change("a", seen, none)
  expect stage(edit changes, "a", :delete, seen) fails Misfit.no_such_record("a")

  stage(edit changes, "a", :add(seen), seen)
  expect changes == change("a", seen, seen)
}

test "a record is added once, and edited only if it exists" {
  record = sale("2027-01-05", "bread", 1.00)
  var changes = Changes()
  expect stage(edit changes, "a", :add(record), record) fails Misfit.id_taken("a")
  expect stage(edit changes, "a", :amend([:amount(2.00)]), none) fails Misfit.no_such_record("a")
  expect changes.is_empty()
}
