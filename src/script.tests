import ./fields { BadValue }
import ./records { Account, Memo, Record }
import ./samples { sale }

expect parse(each("", "  ", " # it's a comment")) is none
expect parse(" begin ") == :begin
expect parse("commit") == :commit
expect parse("rollback") == :rollback
expect parse("pause 250ms") == :pause(250ms)
expect parse("delete a") == :change("a", :delete)

expect parse("add a 2027-01-05 sale bread -3")
  == :change("a", :add(sale("2027-01-05", "bread", -3.00)))

expect parse(`add a 2027-01-05 sale "rye bread" 1.5 "invoice #12"`)
  == :change("a", :add(Record { ..sale("2027-01-05", "rye bread", 1.50), memo: "invoice #12" }))

expect parse("edit a kind=expense category=a=b amount=0.01 memo=")
  == :change("a", :amend([:kind(:expense), :category("a=b"), :amount(0.01), :memo("")]))

expect parse([0xff]) fails Mistake.not_utf8
expect parse("delete 'a") fails Mistake.open_quote
expect parse("comit") fails Mistake.unknown_statement
expect parse("commit now") fails Mistake.extra_words

expect parse(
  each("add a 2027-01-05 sale bread", "add a 2027-01-05 sale bread 1 invoice #12")
) fails Mistake.add_usage

expect parse(
  "add a 2027-01-05 sale 'rye bread' 1 {each("250.00", "000", "-5", "1e3", `\250`)}"
) fails Mistake.amount_as_memo

expect parse("add a 2027-01-05 sale bread 1 {each("4711a", "#12", "1.005")}") is some(:change(_, _))
expect parse(each("edit a", "edit a amount", "edit a id=b")) fails Mistake.edit_usage
expect parse(each("delete", "delete a b")) fails Mistake.delete_usage
expect parse(each("pause", "pause soon", "pause -1s")) fails Mistake.pause_usage
expect parse("edit a date={each("2027-02-29", "2027-1-5", "")}") fails BadValue.bad_date
expect parse("edit a kind=gift") fails BadValue.bad_kind

expect parse(
  "edit a amount={each("1.005", "1,50", "", "92233720368547758.08")}"
) fails BadValue.bad_amount

expect parse(each("delete ''", "edit a category='a\tb'")) fails BadValue.bad_name
expect parse("edit a memo=\u{1b}") fails BadValue.bad_memo

test "any record that's written out is read as it was" (id: Name, record: Record) {
  Record { date, account: Account { kind, category }, amount, memo } = record
  added: List<Text> = ["add", id, "{date}", kind.name, category, "{amount}", memo]
  expect parse("{shlex.join(added)}''") == :change(id, :add(record))  // The memo has quotes.

  edited: List<Text> = [
    "edit",
    id,
    "date={date}",
    "kind={kind.name}",
    "category={category}",
    "amount={amount}",
    "memo={memo}",
  ]
  expect parse(shlex.join(edited)) == :change(id, :amend([
    :date(date),
    :kind(kind),
    :category(category),
    :amount(amount),
    :memo(memo),
  ]))
}

test "a space anywhere in an amount never gives another amount" (amount: Amount) {
  spelled = each("{amount}", "{amount}".without_trailing_zeros())
  (category, gap, ending) = (each("bread", "'bread'"), each(" ", "\t"), each("", " "))
  for at in 0..=spelled.size {
    line = "add a 2027-01-05 sale {category} {spelled[..at]}{gap}{spelled[at..]}{ending}"
    statement = parse(line) catch Mistake(_) | BadValue(_) { continue }
    expect statement == :change("a", :add(sale("2027-01-05", "bread", amount)))
  }
}

test "any amount is a good memo in quotes, or in an edit" (amount: Amount) {
  memo = Memo.of("{amount}") else panic("an amount has no control characters")
  quote = each(`"`, "'")
  expect parse("add a 2027-01-05 sale bread 1 {quote}{memo}{quote}{each("", " \t")}")
    == :change("a", :add(Record { ..sale("2027-01-05", "bread", 1.00), memo }))
  expect parse("edit a memo={memo}") == :change("a", :amend([:memo(memo)]))
}

test "any line is read or refused" (line: List<u8>) {
  _ = parse(line) catch Mistake(_) | BadValue(_) {}
}
