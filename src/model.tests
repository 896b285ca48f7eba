// A slow, plain model of the books, written from the spec. Its totals use no adjustments: what a
// month shows as closed is whatever the records up to that month came to at its close, less what
// the earlier months already showed.

pub type Id = a | b | c | d
pub type Kind = sale | expense
pub type Category = bread | cake
pub type Day = first | last
pub type Memo = paid | owed

// The months cross a year's end and a leap day. The last is a year after the second, and is never
// closed.
pub type Month = Int where 1 <= it <= 7
pub const last_to_close = 5

const month_ends: List<Text> = [
  "2027-11-30", "2027-12-31", "2028-01-31", "2028-02-29", "2028-03-31", "2028-04-30", "2028-12-31",
]

pub fn month_name(month: Int) -> Text { month_ends[month - 1][..7] }

pub data Item { month: Month, day: Day, kind: Kind, category: Category, cents: i16, memo: Memo }

pub fn Item.date(self) -> Text {
  if @day is :first { "{month_name(@month)}-01" } else { month_ends[@month - 1] }
}

pub fn Item.fields(self) -> List<Text> {
  [@date(), @kind.name, @category.name, money(@cents), @memo.name]
}

const field_names: List<Text> = ["date", "kind", "category", "amount", "memo"]

type Dollars = Decimal(2)

fn money(cents: Int) -> Text { "{Dollars.units(cents)}" }

// A position in `field_names`.
pub type Field = Int where 0 <= it <= 4

pub fn Item.copy_field(edit self, field: Field, source: Item) {
  match field {
    0 => (@month, @day) = (source.month, source.day)
    1 => @kind = source.kind
    2 => @category = source.category
    3 => @cents = source.cents
    else => @memo = source.memo
  }
}

// Sets a record, or deletes it.
pub data Edit { id: Id, item: Item? }

pub type Items = Map<Id, Item>

// A line of `history`.
pub data Note { number: Int, id: Id, month: Int, booked_in: Int, text: Text }

// `at_close` has all the records as they were when each month was closed, and `before_commit` as
// they were just before each transaction.
pub data Model {
  items: Items = Map(),
  at_close: List<Items> = [],
  before_commit: List<Items> = [],
  notes: List<Note> = [],
  remembered: Items = Map(),
}

// A transaction in flight: what it saw, and what it wants.
pub data Work {
  seen: Map<Id, Item?> = Map(),
  wanted: Map<Id, Item?> = Map(),
  months: List<Int> = [],
  script: Text = "",
}

pub fn Model.plan(self, edits: [Edit]) -> Work {
  var work = Work {}
  for Edit { id, item } in edits {
    current = work.wanted.get(id) else @items.get(id)
    if current is none and item is none { continue }
    work.seen[id] = @items.get(id)
    work.wanted[id] = item
    for version in [current, item] {
      if version is some(touched) { work.months.push(touched.month) }
    }

    work.script.add(statement(id, current, item))
  }

  work
}

// An edit names only the fields that differ, or all of them if none does.
fn statement(id: Id, current: Item?, wanted: Item?) -> Text {
  now = wanted?.fields() else return "delete {id.name}\n"
  was = current?.fields() else return "add {id.name} {now.join(" ")}\n"
  var text = "edit {id.name}"
  for at, name in field_names {
    if now[at] != was[at] or now == was { text.add(" {name}={now[at]}") }
  }

  "{text}\n"
}

// Returns false if someone else got there first.
pub fn Model.commit(edit self, work: Work) -> Bool {
  if work.seen.any((id, seen) => @items.get(id) != seen) { return false }
  if not work.wanted.is_empty() { @before_commit.push(@items) }
  for id, wanted in work.wanted {
    if @items.get(id) == wanted { continue }
    if @items.swap_remove(id) is some(item) { @note(id, item, "reversal", -Int(item.cents)) }
    if wanted is some(item) {
      @items[id] = item
      @note(id, item, "entry", item.cents)
    }
  }

  true
}

pub table Prefer | option: Str {
  neither        | ""
  books          | "--prefer books"
  file           | "--prefer file"
}

// The two lines of an import's answer and its warnings, or how each line of its refusal starts.
pub type Answer = accepted(counts: Text, reply: Text, warnings: Text) | refused(List<Text>)

pub fn Model.import_rows(edit self, rows: Items, prefer: Prefer) -> Answer {
  var work = Work {}, clashes = List<Text>(), missing = List<Text>()
  for at, id in rows.keys() {
    subject = "line {at + 2}: record {id.name}"
    wanted = @reconcile(id, rows[id], prefer, what => clashes.push("{subject} {what}"))
    is_listed = prefer == :neither and clashes.any(clash => clash.starts_with(subject))
    if wanted is none and not is_listed { missing.push("{subject} stays deleted") }
    if wanted != @items.get(id) { work.wanted[id] = wanted }
  }

  if prefer == :neither and not clashes.is_empty() { return :refused(clashes + missing) }
  warnings = missing.map(line => "{line}\n").join("")
  added = work.wanted.count((id, _) => not @items.has(id))
  updated = work.wanted.count((id, _) => @items.has(id))
  counts = "{added} added, {updated} updated, {rows.size - added - updated} unchanged"
  if rows.all((id, row) => @remembered.get(id) == row) {
    return :accepted(counts, "nothing to commit", warnings)
  }

  for id, row in rows { @remembered[id] = row }
  :accepted(counts, @commit_with_reply(work), warnings)
}

fn Model.commit_with_reply(edit self, work: Work) -> Text {
  earlier_notes = @notes.size
  if work.wanted.is_empty() { @before_commit.push(@items) } else { _ = @commit(work) }
  var reply = "committed #{@before_commit.size}"
  if @notes[earlier_notes..].any(it => it.month != it.booked_in) {
    reply.add(", with adjustments in {month_name(@next_open())}")
  }

  reply
}

fn Model.reconcile(self, id: Id, row: Item, prefer: Prefer, clash: fn(Str)) -> Item? {
  last = @remembered.get(id)
  if @history(id).is_empty() { return row }
  if last == row { return @items.get(id) }
  var item = @items.get(id) else {
    clash("was deleted")
    return if prefer == :file { row } else { none }
  }

  for field in 0..5 {
    (value, new) = (item.fields()[field], row.fields()[field])
    remembered = last.map(it => it.fields()[field])
    if remembered == new { continue }
    is_clash = remembered != value and new != value
    if is_clash { clash("has {field_names[field]} ") }
    if not is_clash or prefer == :file { item.copy_field(field, row) }
  }

  item
}

// Returns an undo's reply, or none if it's refused. It goes by whole copies of the records, and
// takes them in the order that the transaction's history lists them.
pub fn Model.undo(edit self, number: Int) -> Text? {
  before = copy try @before_commit.get(number - 1)
  after = copy (@before_commit.get(number) else @items)
  var work = Work {}
  for id in @notes.filter(it => it.number == number).map(it => it.id) {
    (was, left, now) = (before.get(id), after.get(id), @items.get(id))
    if was == now { continue }
    for field in 0..5 {
      (old_value, left_value, value) = (cell(was, field), cell(left, field), cell(now, field))
      is_later_work = value != left_value
      if is_later_work and value != old_value { return none }
    }

    work.wanted[id] = was
  }

  if work.wanted.is_empty() { "nothing to commit" } else { @commit_with_reply(work) }
}

fn cell(item: Item?, field: Int) -> Text? { item.map(it => it.fields()[field]) }

fn Model.note(edit self, id: Id, item: Item, what: Str, cents: Int) {
  booked_in = max(item.month, @next_open())
  title = if booked_in == item.month { "{what}" } else { "adjusting {what}" }
  var fields = item.fields()
  fields[3] = money(cents)
  text = "{@before_commit.size} {month_name(booked_in)} {title} {id.name} {fields.join(" ")}"
  @notes.push(Note { number: @before_commit.size, id, month: item.month, booked_in, text })
}

pub fn Model.next_open(self) -> Int { @at_close.size + 1 }

pub fn Model.may_close(self, month: Int, clock: Month) -> Bool {
  if month > clock { return false }
  for earlier in @next_open()..month {
    if not @is_empty(earlier) { return false }
  }

  month == @next_open() or @at_close.is_empty() or not @is_empty(month)
}

pub fn Model.close_through(edit self, month: Int) {
  while @next_open() <= month { @at_close.push(@items) }
}

pub fn Model.is_empty(self, month: Int) -> Bool {
  Kind.all.all(kind => Category.all.all(category => @row(month, kind, category).all(it => it == 0)))
}

// Returns the five columns of a report's row.
fn Model.row(self, month: Int, kind: Kind, category: Category) -> List<Int> {
  then = @at_close.get(month - 1) else @items
  recorded = total(then, kind, category, month, month)
  corrected = total(@items, kind, category, month, month)
  booked = if month > @next_open() {
    recorded
  } else {
    total(then, kind, category, 1, month)
      - total(@at_close.get(month - 2) else Items(), kind, category, 1, month - 1)
  }

  [recorded, booked - recorded, booked, corrected - recorded, corrected]
}

fn total(items: Items, kind: Kind, category: Category, first: Int, last: Int) -> Int {
  items.values()
    .filter(item => item.kind == kind and item.category == category and first <= item.month <= last)
    .sum(item => Int(item.cents))
}

fn row_text(title: Str, cents: [Int]) -> Text { "{title} {cents.map(it => money(it)).join(" ")}" }

// These return what the commands should print, with single spaces and no column titles.
pub fn Model.month_report(self, month: Int) -> List<Text> {
  var lines =
    ["{month_name(month)}: {if month < @next_open() { "closed" } else { "open" }}"] + List<Text>()
  var net = List.filled(5, 0)
  for (kind, title, sign) in [(Kind.sale, "sales", 1), (Kind.expense, "expenses", -1)] {
    rows = Category.all.map(category => @row(month, kind, category))
    for at, cents in rows {
      if cents.any(it => it != 0) { lines.push(row_text(Category.all[at].name, cents)) }
    }

    subtotal = List.filled_by(5, column => rows.sum(cents => cents[column]))
    lines.push(row_text(title, subtotal))
    for column in 0..5 { net[column] += sign * subtotal[column] }
  }

  lines + [row_text("net", net)]
}

pub fn Model.reconciliation(self) -> List<Text> {
  sums = Kind.all.map(kind => Category.all.sum(category => total(@items, kind, category, 1, 7)))
  [
    "all months",
    row_text("sales", [sums[0]; 2]),
    row_text("expenses", [sums[1]; 2]),
    row_text("net", [sums[0] - sums[1]; 2]),
  ]
}

pub fn listing(items: Items, month: Int?) -> List<Text> {
  items.entry_list()
    .filter(it => month is none or month == it.value.month)
    .sorted_by(it => (it.value.date(), Int(it.key)))
    .map(it => "{it.key.name} {it.value.fields().join(" ")}")
}

pub fn Model.adjustments(self, month: Int) -> List<Text> {
  @notes
    .filter(it => it.month != it.booked_in and (it.month == month or it.booked_in == month))
    .map(it => it.text)
}

pub fn Model.history(self, id: Id) -> List<Text> {
  @notes.filter(it => it.id == id).map(it => it.text)
}
