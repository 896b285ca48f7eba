// Short ways to write the values that tests need.
import time { Date, YearMonth }
import ./records { Account, Amount, Change, Changes, Name, Record }

pub const january = YearMonth { year: 2027, month: 1 }
pub const february = YearMonth { year: 2027, month: 2 }
pub const march = YearMonth { year: 2027, month: 3 }

pub fn sale(date: Str, category: Name, amount: Amount) -> Record {
  Record {
    date: Date.parse(date) else panic("a sample's date is valid"),
    account: Account { kind: :sale, category },
    amount,
  }
}

pub fn change(id: Name, before: Record?, after: Record?) -> Changes {
  Map.of_pairs([(id, Change { before, after })])
}
