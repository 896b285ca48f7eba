// Reads one line of a script. Words are quoted as in a shell.
import shlex
import time
import ./drafts { Action }
import ./fields { Field, FieldName, parse_field, parse_name, parse_record }
import ./records { Amount, Name }

pub type Statement = begin | change(id: Name, action: Action) | pause(Duration) | commit | rollback

pub table Mistake   | message: Str {
  not_utf8          | "the line isn't UTF-8"
  open_quote        | "a quote isn't closed"
  unknown_statement | "expected begin, add, edit, delete, pause, commit or rollback"
  extra_words       | "begin, commit and rollback go on a line by themselves"
  add_usage         | "expected add ID DATE KIND CATEGORY AMOUNT [MEMO]"
  edit_usage        | "expected edit ID FIELD=VALUE..., with date, kind, category, amount or memo"
  delete_usage      | "expected delete ID"
  pause_usage       | "expected pause DURATION, such as pause 2s"
  amount_as_memo    | "the memo reads as an amount (quote it if it's really a memo)"
}

// Returns none for a blank line or a comment. A comment takes a whole line, so that the # in a
// memo such as "invoice #12" is never dropped.
pub fn parse(line: [u8]) -> Statement? {
  text = line.utf8() else fail Mistake.not_utf8
  if text.trim_start().starts_with("#") { return none }
  words = shlex.split(text) else fail Mistake.open_quote
  verb = try words.first()
  operands = words[1..]
  match verb {
    "begin" | "commit" | "rollback" if not operands.is_empty() => fail Mistake.extra_words
    "begin" => :begin
    "commit" => :commit
    "rollback" => :rollback
    "add" => parse_add(operands, text)
    "edit" => parse_edit(operands)
    "delete" => parse_delete(operands)
    "pause" => parse_pause(operands)
    else => fail Mistake.unknown_statement
  }
}

fn parse_add(operands: [Text], line: Str) -> Statement {
  [id, date, kind, category, amount, ..] = operands else fail Mistake.add_usage
  if operands.size > 6 { fail Mistake.add_usage }
  record = parse_record(date, kind, category, amount, operands.get(5) else "")
  if Amount.read(record.memo) is not none and not ends_in_quoted_word(line) {
    fail Mistake.amount_as_memo
  }

  :change(parse_name(id), :add(record))
}

// This is right only for a last word with no space in it, such as an amount.
fn ends_in_quoted_word(line: Str) -> Bool {
  line.words().last() is some(word) and (word.has('"') or word.has('\''))
}

fn parse_edit(operands: [Text]) -> Statement {
  if operands.size < 2 { fail Mistake.edit_usage }
  :change(parse_name(operands[0]), :amend(operands[1..].map(word => parse_assignment(word))))
}

fn parse_assignment(word: Str) -> Field {
  (name, some(value)) = word.cut('=') else fail Mistake.edit_usage
  parse_field(FieldName.from_name(name) else fail Mistake.edit_usage, value)
}

fn parse_delete(operands: [Text]) -> Statement {
  [id] = operands else fail Mistake.delete_usage
  :change(parse_name(id), :delete)
}

fn parse_pause(operands: [Text]) -> Statement {
  [word] = operands else fail Mistake.pause_usage
  duration = time.parse_duration(word) else fail Mistake.pause_usage
  if duration < 0s { fail Mistake.pause_usage }
  :pause(duration)
}
