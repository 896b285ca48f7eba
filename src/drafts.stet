// A transaction's changes, while they're still private to its writer.
import time { Date }
import ./records { Account, Amount, Change, Changes, Kind, Memo, Name, Record }

pub type Action = add(Record) | amend(List<Field>) | delete

pub type Field = date(Date) | kind(Kind) | category(Name) | amount(Amount) | memo(Memo)

pub type Misfit = id_taken(Name) | no_such_record(Name)

Misfit is Shown {
  fn text(self) -> Text {
    match self {
      :id_taken(id) => "there's already a record {id}"
      :no_such_record(id) => "there's no record {id}"
    }
  }
}

// Adds an action to the changes. `committed` is the record with that id in the books just now.
pub fn stage(edit changes: Changes, id: Name, action: Action, committed: Record?) {
  // The record is remembered as it was first seen, so that a commit can tell if it has changed.
  claim if succeeds {
    changes.get(id) is some(staged)
      and staged.before
        == if (old changes).get(id) is some(first) { first.before } else { committed }
  }

  claim every other: Name {
    other == id or changes.get(other) == (old changes).get(other)
  }

  so_far = changes.get(id) else Change { before: committed, after: committed }
  changes[id] = Change { before: so_far.before, after: outcome(id, action, so_far.after) }
}

fn outcome(id: Name, action: Action, current: Record?) -> Record? {
  match action {
    :add(record) => if current is none { record } else { fail Misfit.id_taken(id) }
    :amend(fields) => amended(current else fail Misfit.no_such_record(id), fields)
    :delete => if current is none { fail Misfit.no_such_record(id) } else { none }
  }
}

fn amended(take record: Record, fields: [Field]) -> Record {
  for field in fields {
    match field {
      :date(date) => record.date = date
      :kind(kind) => record.account.kind = kind
      :category(category) => record.account.category = category
      :amount(amount) => record.amount = amount
      :memo(memo) => record.memo = memo
    }
  }

  record
}
