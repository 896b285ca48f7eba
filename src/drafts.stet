// A transaction's changes, while they're still private to its writer.
import ./fields { Field }
import ./records { Change, Changes, Name, Record }

pub type Action = add(Record) | amend(List<Field>) | delete

pub type Misfit = id_taken(Name) | no_such_record(Name)

Misfit is Shown {
  fn text(self) -> Text {
    match self {
      :id_taken(id) => "there's already a record {id}"
      :no_such_record(id) => "there's no record {id}"
    }
  }
}

// An edit gives each field the last value that it names for it, and keeps the others.
spec fn is_amended(was: Record, fields: [Field], now: Record) -> Bool {
  date = fields.last_where(field => field is :date(_)) else Field.date(was.date)
  kind = fields.last_where(field => field is :kind(_)) else Field.kind(was.account.kind)
  category =
    fields.last_where(field => field is :category(_)) else Field.category(was.account.category)
  amount = fields.last_where(field => field is :amount(_)) else Field.amount(was.amount)
  memo = fields.last_where(field => field is :memo(_)) else Field.memo(was.memo)
  date == :date(now.date)
    and kind == :kind(now.account.kind)
    and category == :category(now.account.category)
    and amount == :amount(now.amount)
    and memo == :memo(now.memo)
}

spec fn is_carried_out(action: Action, current: Record?, after: Record?) -> Bool {
  match action {
    :add(record) => after == record
    :amend(fields) => current is some(was) and after is some(now) and is_amended(was, fields, now)
    :delete => after is none
  }
}

// Adds an action to the changes. `committed` is the record with that id in the books just now.
pub fn stage(edit changes: Changes, id: Name, action: Action, committed: Record?) {
  // The record is remembered as it was first seen, so that a commit can tell if it has changed.
  claim if succeeds {
    changes.get(id) is some(staged)
      and staged.before
        == if (old changes).get(id) is some(first) { first.before } else { committed }
  }

  // The action does what it says, to the record as this transaction last left it. It's refused only
  // if it adds a record that's there, or changes one that isn't.
  spec current = if (old changes).get(id) is some(earlier) { earlier.after } else { committed }
  claim if succeeds {
    changes.get(id) is some(staged) and is_carried_out(action, current, staged.after)
  }

  claim fails == if action is :add(_) { current is not none } else { current is none }
  claim if fails { identical(changes, old changes) }
  claim every other: Name {
    other == id or changes.get(other) == (old changes).get(other)
  }

  so_far = changes.get(id) else Change { before: committed, after: committed }
  changes[id] = Change { before: so_far.before, after: outcome(id, action, so_far.after) }
}

fn outcome(id: Name, action: Action, current: Record?) -> Record? {
  match action {
    :add(record) => if current is none { record } else { fail Misfit.id_taken(id) }
    :amend(fields) => amended(current else fail Misfit.no_such_record(id), fields)
    :delete => if current is none { fail Misfit.no_such_record(id) } else { none }
  }
}

fn amended(take record: Record, fields: [Field]) -> Record {
  claim is_amended(old record, fields, result)

  for at, field in fields {
    invariant is_amended(old record, fields[..at], record)

    match field {
      :date(date) => record.date = date
      :kind(kind) => record.account.kind = kind
      :category(category) => record.account.category = category
      :amount(amount) => record.amount = amount
      :memo(memo) => record.memo = memo
    }
  }

  record
}
