// What a script, an import or an undo says of its commit.
import ./books { Books }

// `number` is none if the transaction had nothing to save.
pub fn commit_reply(books: Books, number: Int?) -> Text {
  entry = books.entry(number else return "nothing to commit")
  for _, change in entry.commit.changes {
    if entry.adjustment_month(change) is some(month) {
      return "committed #{entry.number}, with adjustments in {month}"
    }
  }

  "committed #{entry.number}"
}
