// A slow, plain model of the books, written from the spec. It has no adjustments: what a month
// shows as closed is whatever the records up to that month came to at its close, less what the
// earlier months already showed.

pub type Id = a | b | c | d
pub type Category = bread | cake
pub type Month = Int where 1 <= it <= 4

pub data Sale { month: Month, category: Category, cents: i16 }

// Sets a record, or deletes it.
pub data Edit { id: Id, sale: Sale? }

pub type Totals = Map<Category, Int>

pub data Model { sales: Map<Id, Sale> = Map(), as_closed: List<Totals> = [] }

// A transaction in flight: what it saw, and what it wants.
pub data Work {
  seen: Map<Id, Sale?> = Map(),
  wanted: Map<Id, Sale?> = Map(),
  months: List<Int> = [],
  script: Text = "",
}

pub fn Model.plan(self, edits: [Edit]) -> Work {
  var work = Work {}
  for Edit { id, sale } in edits {
    current = work.wanted.get(id) else @sales.get(id)
    if current is none and sale is none { continue }
    work.seen[id] = @sales.get(id)
    work.wanted[id] = sale
    for version in [current, sale] {
      if version is some(touched) { work.months.push(touched.month) }
    }

    work.script.add(statement(id, current is not none, sale))
  }

  work
}

fn statement(id: Id, exists: Bool, sale: Sale?) -> Text {
  some(Sale { month, category, cents }) = sale else return "delete {id.name}\n"
  (date, amount) = ("2027-0{month}-28", Dollars.units(cents))
  if exists {
    "edit {id.name} date={date} category={category.name} amount={amount}\n"
  } else {
    "add {id.name} {date} sale {category.name} {amount}\n"
  }
}

type Dollars = Decimal(2)

// Returns false if someone else got there first.
pub fn Model.commit(edit self, work: Work) -> Bool {
  if work.seen.any((id, seen) => @sales.get(id) != seen) { return false }
  for id, wanted in work.wanted {
    if wanted is some(sale) { @sales[id] = sale } else { _ = @sales.swap_remove(id) }
  }

  true
}

pub fn Model.close_next(edit self) { @as_closed.push(@booked(@as_closed.size + 1)) }

pub fn Model.corrected(self, month: Int) -> Totals {
  Map.of(Category.all, category => (category, @total(category, month, month)))
}

pub fn Model.booked(self, month: Int) -> Totals {
  if @as_closed.get(month - 1) is some(totals) { return totals }
  if month > @as_closed.size + 1 { return @corrected(month) }
  Map.of(Category.all, category => {
    (category, @total(category, 1, month) - @as_closed.sum(totals => totals[category]))
  })
}

fn Model.total(self, category: Category, first: Int, last: Int) -> Int {
  @sales.values()
    .filter(sale => sale.category == category and first <= sale.month <= last)
    .sum(sale => Int(sale.cents))
}

// Returns the cells that a report's column should have, without its zeros.
pub fn cells(totals: Totals) -> Map<Text, Text> {
  sum = totals.values().sum()
  var lines: List<(Text, Int)> = [("sales", sum), ("net", sum)]
  for category, cents in totals { lines.push((category.name, cents)) }
  Map.of(
    lines.filter(((_, cents)) => cents != 0),
    ((name, cents)) => (name, "{Dollars.units(cents)}"),
  )
}
