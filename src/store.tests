import clock { FakeClock }
import system { FakeDisk }
import ./ledger { Figures }
import ./records { Record }
import ./samples { february, sale }

with Fs, Disk, FileInfo, FileControl = FakeDisk.new()

// The built program wrote these, for a sale, a close and a correction.
const sample_head = `{"size":941,"checksum":2667240464}`

const sample_lines: List<Text> = [
  `{"size":0,"checksum":0}`,
  `{"commit":{"author":"unnamed","at":"2027-01-08T06:25:20.475767Z","held":"2027-01","changes":{"s1":{"after":{"date":"2027-01-05","account":{"kind":"sale","category":"bread"},"amount":100.00,"memo":""}}}}}`,
  `{"size":228,"checksum":2569810222}`,
  `{"barrier":{"month":"2027-01","deadline":"2027-01-08T06:25:50.477765Z"}}`,
  `{"size":336,"checksum":2767972982}`,
  `{"seal":{"month":"2027-01","at":"2027-01-08T06:25:20.478429Z","has_stragglers":false,"snapshot":[[{"month":"2027-01","account":{"kind":"sale","category":"bread"}},{"recorded":"10000","adjustments":"0","corrections":"0"}]]}}`,
  `{"size":595,"checksum":3286131398}`,
  `{"commit":{"author":"unnamed","at":"2027-01-08T06:25:20.480587Z","held":"2027-01","changes":{"s1":{"before":{"date":"2027-01-05","account":{"kind":"sale","category":"bread"},"amount":100.00,"memo":""},"after":{"date":"2027-01-05","account":{"kind":"sale","category":"bread"},"amount":110.00,"memo":"café"}}}}}`,
  `{"size":941,"checksum":2667240464}`,
]

test "books that the built program wrote are read" {
  io.make_folders("books")
  io.save("books/journal", sample_lines.join("\n") + "\n")
  io.save("books/head", sample_head)
  store = Store.open("books")
  expect store.books.ledger.first_open == february
  expect store.books.ledger.records.values()
    == [Record { ..sale("2027-01-05", "bread", 110.00), memo: "café" }]
  expect store.books.ledger.figures.values()
    == [Figures { recorded: 10000, corrections: 1000 }, Figures { adjustments: 1000 }]
}

test "events that import nothing are written as they were before there were imports" {
  for line in sample_lines {
    if not line.starts_with(`{"size":`) {
      expect json.encode(json.decode_saved<Event>(line)) == line
    }
  }
}

test "an event that's unreadable or breaks a rule is refused, even with the right checksum" {
  (was, now, reason) = each(
    (`"after":`, `"later":`, "an event can't be read: "),
    (`"10000"`, `"10001"`, "an event breaks a rule: the sealed totals aren't those of the records"),
    (
      `"barrier":{"month":"2027-01"`,
      `"barrier":{"month":"2026-12"`,
      "an event breaks a rule: that month isn't being closed",
    ),
  )
  create("books")
  var forged = Journal.at_start("books")
  for line in sample_lines {
    if not line.starts_with(`{"size":`) { forged.append(line.replace(was, now)) }
  }

  expect Store.open("books") fails Trouble.damaged(how) and how.starts_with(reason)
}

test "a month begins at exactly 00:00 UTC on its first day" (month: YearMonth)
    with Clock = FakeClock { frozen: true } {
  midnight = time.parse("{month}-01T00:00:00Z") else panic("every month has a first day")
  create("books")
  var store = Store.open("books")

  Clock.ms = midnight.ms() - 1
  expect store.begin_close(month, none) fails Refusal.not_begun(named) and named == month
  expect Store.open("books").books.barrier is none

  Clock.ms = midnight.ms()
  if "{month}" == "9999-12" {
    expect store.begin_close(month, none) fails Refusal.last_month
  } else {
    store.begin_close(month, none)
    expect Store.open("books").books.barrier == Barrier { month, deadline: midnight + 30s }
  }
}
