// Works out what it takes to undo a transaction, and whether later work is in the way. This module
// is pure.
import ./books { Books }
import ./imports { FieldName, field }
import ./records { Change, Changes, Name, Record }

// `later_work` has the records whose later changes would be lost.
pub type Obstacle = no_such_transaction | later_work(ids: List<Name>)

// Says whether putting a record back would lose something that was done to it after this change,
// given that it isn't back already.
fn is_in_the_way(current: Record?, change: Change) -> Bool {
  if current == change.after { return false }
  (some(now), some(was), some(left)) = (current, change.before, change.after) else return true
  FieldName.all.any(
    name => field(now, name) != field(left, name) and field(now, name) != field(was, name)
  )
}

// Returns the changes that take a transaction back. They leave out records that are back already.
pub fn work_out(books: Books, number: Int) -> Changes {
  if not 1 <= number <= books.entries.size { fail Obstacle.no_such_transaction }
  var changes = Changes(), in_the_way = List<Name>()
  for id, change in books.entries[number - 1].commit.changes {
    current = books.ledger.records.get(id)
    if change.before == change.after or current == change.before { continue }
    if is_in_the_way(current, change) { in_the_way.push(id) }
    changes[id] = Change { before: current, after: change.before }
  }

  if not in_the_way.is_empty() { fail Obstacle.later_work(in_the_way) }
  changes
}

// Says which transaction last changed each of these records, and whose it was.
pub fn last_changes(books: Books, ids: [Name]) -> List<Text> {
  var unexplained = Set.of(ids), lines = List<Text>()
  for entry in reverse books.entries {
    for id, change in entry.commit.changes {
      if change.before != change.after and unexplained.swap_remove(id) {
        lines.push("record {id} was last changed in #{entry.number}, by {entry.commit.author}")
      }
    }
  }

  lines
}
