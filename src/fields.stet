// The fields of a record, and how each is named, shown and read. This module is pure.
import time { Date }
import ./records { Account, Amount, Kind, Memo, Name, Record }

pub type FieldName = date | kind | category | amount | memo

pub type Field = date(Date) | kind(Kind) | category(Name) | amount(Amount) | memo(Memo)

pub fn field(record: Record, name: FieldName) -> Field {
  match name {
    :date => :date(record.date)
    :kind => :kind(record.account.kind)
    :category => :category(record.account.category)
    :amount => :amount(record.amount)
    :memo => :memo(record.memo)
  }
}

// The claims compare fields by this, and never by `field`, so that they'd catch a slip there.
pub spec fn agree(one: Record, other: Record, name: FieldName) -> Bool {
  match name {
    :date => one.date == other.date
    :kind => one.account.kind == other.account.kind
    :category => one.account.category == other.account.category
    :amount => one.amount == other.amount
    :memo => one.memo == other.memo
  }
}

pub fn field_text(value: Field) -> Text {
  match value {
    :date(date) => "{date}"
    :kind(kind) => kind.name
    :category(category) => "\"{category}\""
    :amount(amount) => "{amount}"
    :memo(memo) => "\"{memo}\""
  }
}

pub table BadValue | message: Str {
  bad_date         | "expected a date such as 2027-01-31"
  bad_kind         | "expected sale or expense"
  bad_amount       | "expected an amount in whole cents, such as 12.50"
  bad_name         | "an id or a category can't be empty, or have control characters"
  bad_memo         | "a memo can't have control characters"
}

pub fn parse_record(date: Str, kind: Str, category: Str, amount: Str, memo: Str) -> Record {
  Record {
    date: parse_date(date),
    account: Account { kind: parse_kind(kind), category: parse_name(category) },
    amount: parse_amount(amount),
    memo: parse_memo(memo),
  }
}

pub fn parse_field(name: FieldName, word: Str) -> Field {
  match name {
    :date => :date(parse_date(word))
    :kind => :kind(parse_kind(word))
    :category => :category(parse_name(word))
    :amount => :amount(parse_amount(word))
    :memo => :memo(parse_memo(word))
  }
}

// Reads an id or a category.
pub fn parse_name(word: Str) -> Name { Name.of(word) else fail BadValue.bad_name }

fn parse_date(word: Str) -> Date { Date.parse(word) else fail BadValue.bad_date }

fn parse_kind(word: Str) -> Kind { Kind.from_name(word) else fail BadValue.bad_kind }

fn parse_amount(word: Str) -> Amount { Amount.read(word) else fail BadValue.bad_amount }

fn parse_memo(word: Str) -> Memo { Memo.of(word) else fail BadValue.bad_memo }
