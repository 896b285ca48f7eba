import ./samples { change, sale, set_record }

fn bread(amount: records.Amount) -> Record? { sale("2027-01-05", "bread", amount) }

fn cake(amount: records.Amount) -> Record? { sale("2027-01-05", "cake", amount) }

// Returns books in which transactions 1, 2 and so on each left record a like this.
fn with_versions(versions: [Record?]) -> Books {
  var books = Books.new()
  for after in versions { set_record(edit books, "a", after) }
  books
}

test "an added record is deleted, a deleted one comes back, and an edited one is as it was" {
  expect work_out(with_versions([bread(1.00)]), 1) == change("a", bread(1.00), none)
  after = each(none, cake(2.00))
  expect work_out(with_versions([bread(1.00), after]), 2) == change("a", after, bread(1.00))
}

test "a number that no transaction has is refused" {
  expect work_out(
    with_versions([bread(1.00)]),
    each(Int.min_value(), -1, 0, 2, Int.max_value()),
  ) fails Obstacle.no_such_transaction
}

test "a record that's back already needs no change" {
  expect work_out(with_versions([bread(1.00), cake(2.00), none]), 1).is_empty()
  expect work_out(with_versions([bread(1.00), each(none, cake(2.00)), bread(1.00)]), 2).is_empty()
}

test "a record that the transaction left as it found it is left alone" {
  same = each(none, bread(1.00))
  expect work_out(with_versions([same, same, cake(2.00)]), 2).is_empty()
}

test "later work that would be lost is in the way" {
  (was, left, now) = each<(Record?, Record?, Record?)>(
    (none, bread(1.00), bread(2.00)),
    (bread(1.00), none, bread(2.00)),
    (bread(1.00), bread(2.00), none),
    (bread(1.00), bread(2.00), bread(3.00)),
    (bread(1.00), bread(2.00), cake(2.00)),
    (bread(1.00), bread(2.00), cake(1.00)),
  )
  expect work_out(with_versions([was, left, now]), 2) fails Obstacle.later_work(ids)
    and ids == ["a"]
}

test "later work that was taken back, or restored an old value, isn't in the way" {
  expect work_out(with_versions([bread(1.00), cake(2.00), each(none, cake(3.00)), cake(2.00)]), 2)
    == change("a", cake(2.00), bread(1.00))
  expect work_out(with_versions([bread(1.00), cake(2.00), cake(1.00)]), 2)
    == change("a", cake(1.00), bread(1.00))
}

test "an edit that changed nothing isn't a record's last change" {
  expect last_changes(with_versions([bread(1.00), cake(2.00), cake(2.00)]), ["a"])
    == ["record a was last changed in #2, by ann"]
}
