// Works out what it takes to undo a transaction, and whether later work is in the way. This module
// is pure.
import ./books { Books }
import ./fields { FieldName, agree, field }
import ./records { Change, Changes, Name, Record }

// `later_work` has the records whose later changes would be lost.
pub type Obstacle = no_such_transaction | later_work(ids: List<Name>)

// Returns what a transaction did to a record, if it left it different.
spec fn change_in(books: Books, number: Int, id: Name) -> Change? {
  change = try (try books.entries.get(number - 1)).commit.changes.get(id)
  if change.before != change.after { change } else { none }
}

// Each record that the transaction changed is as it was before it.
pub spec fn is_taken_back(books: Books, number: Int) -> Bool {
  1 <= number <= books.entries.size and every id: Name {
    change_in(books, number, id) is not some(change)
      or books.ledger.records.get(id) == change.before
  }
}

// These changes put back each such record that isn't back already, and do nothing else.
pub spec fn is_undo(books: Books, number: Int, changes: Changes) -> Bool {
  every id: Name {
    current = books.ledger.records.get(id)
    if change_in(books, number, id) is some(change) and current != change.before {
      changes.get(id) == Change { before: current, after: change.before }
    } else {
      not changes.has(id)
    }
  }
}

// Two versions are both missing, or have the same value in this field.
spec fn is_alike(one: Record?, other: Record?, name: FieldName) -> Bool {
  if one is some(first) and other is some(second) {
    agree(first, second, name)
  } else {
    one == other
  }
}

// Going from `current` to `wanted` overwrites only what this change left.
spec fn overwrites_only(change: Change, current: Record?, wanted: Record?) -> Bool {
  every name in FieldName.all {
    is_alike(current, wanted, name) or is_alike(current, change.after, name)
  }
}

// No value, addition or deletion is overwritten, unless it's as that transaction left it.
pub spec fn spares_later_work(books: Books, number: Int, changes: Changes) -> Bool {
  every id, made in changes {
    change_in(books, number, id) is some(change)
      and overwrites_only(change, books.ledger.records.get(id), made.after)
  }
}

spec fn would_lose_work(books: Books, number: Int) -> Bool {
  any id, change in books.entries[number - 1].commit.changes {
    change.before != change.after
      and not overwrites_only(change, books.ledger.records.get(id), change.before)
  }
}

// Says whether putting a record back would lose something that was done to it after this change,
// given that it isn't back already.
fn is_in_the_way(current: Record?, change: Change) -> Bool {
  claim current == change.before or result != overwrites_only(change, current, change.before)

  if current == change.after { return false }
  (some(now), some(was), some(left)) = (current, change.before, change.after) else return true
  FieldName.all.any(
    name => field(now, name) != field(left, name) and field(now, name) != field(was, name)
  )
}

// Returns the changes that take a transaction back. They leave out records that are back already.
pub fn work_out(books: Books, number: Int) -> Changes {
  // Any transaction can be taken back, however old, unless later work would be lost.
  claim succeeds == (1 <= number <= books.entries.size and not would_lose_work(books, number))
  claim if succeeds { is_undo(books, number, result) }
  claim if succeeds { spares_later_work(books, number, result) }

  if not 1 <= number <= books.entries.size { fail Obstacle.no_such_transaction }
  var changes = Changes(), in_the_way = List<Name>()
  for id, change in books.entry(number).commit.changes {
    current = books.ledger.records.get(id)
    if change.before == change.after or current == change.before { continue }
    if is_in_the_way(current, change) { in_the_way.push(id) }
    changes[id] = Change { before: current, after: change.before }
  }

  if not in_the_way.is_empty() { fail Obstacle.later_work(in_the_way) }
  changes
}

// Says which transaction last changed each of these records, and whose it was.
pub fn last_changes(books: Books, ids: [Name]) -> List<Text> {
  var unexplained = Set.of(ids), lines = List<Text>()
  for entry in reverse books.entries {
    for id, change in entry.commit.changes {
      if change.before != change.after and unexplained.swap_remove(id) {
        lines.push("record {id} was last changed in #{entry.number}, by {entry.commit.author}")
      }
    }
  }

  lines
}
