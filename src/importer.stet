// Runs an import against a store, and words its answer or its refusal.
import cli
import io
import ./books { Books }
import ./exports { Export, Problem }
import ./imports { Clash, Side, Unsettled }
import ./records { Name, Rows }
import ./replies { commit_reply }
import ./store { Store }

pub data ImportOptions {
  author: Name = "unnamed",  // who is making these changes
  prefer: Side?,             // which side wins a clash
  dry_run: Bool,             // say what would happen, and save nothing
}

pub ImportOptions is cli.Cli { author as "--as NAME", prefer as "--prefer SIDE" }

pub data Reply { text: Text, left_deleted: List<Name> }

// `reasons` has a line for each row that the user has to know about.
pub data Rejection { reasons: Text, summary: Text }

pub fn run(edit opened: Store, export: Export, options: ImportOptions) -> Reply {
  // With no lock, it can neither wait for a close nor delay one.
  claim if options.dry_run or not export.problems.is_empty() {
    Store.record never called and io.lock never called
  }

  claim before Store.import_rows(_, given, prefer, _) {
    identical(given, export.rows) and prefer == options.prefer
  }

  // The user is told of just the rows that have no record afterward.
  claim if succeeds and not options.dry_run {
    every id: Name {
      result.left_deleted.has(id)
        == (export.rows.has(id) and not opened.books.ledger.records.has(id))
    }
  }

  (rows, prefer) = (export.rows, options.prefer)
  if not export.problems.is_empty() {
    fail rejection(opened.books, export, imports.unsettled_clashes(opened.books, rows, prefer))
  }

  text = {
    if options.dry_run {
      preview(opened.books, rows, prefer)
    } else {
      save(edit opened, rows, options)
    }
  } catch Unsettled { clashes } {
    fail rejection(opened.books, export, clashes)
  }

  Reply { text, left_deleted: imports.left_deleted(opened.books, rows, prefer) }
}

fn preview(books: Books, rows: Rows, prefer: Side?) -> Text {
  "{imports.counts(rows, imports.work_out(books, rows, prefer).changes)}\nnothing saved\n"
}

fn save(edit opened: Store, rows: Rows, options: ImportOptions) -> Text {
  number = opened.import_rows(rows, options.prefer, options.author)
  counts = if number is some(saved) {
    imports.counts(rows, opened.books.entry(saved).commit.changes)
  } else {
    imports.counts(rows, Map())
  }

  "{counts}\n{commit_reply(opened.books, number)}\n"
}

pub fn Reply.warnings(self, export: Export) -> Text {
  @left_deleted.map(id => "{stays_deleted(export, id)}\n").join("")
}

fn stays_deleted(export: Export, id: Name) -> Problem {
  Problem { line: export.lines[id], reason: "record {id} stays deleted" }
}

// Lists the bad rows. If there are clashes, those come next, and then the rows that stay deleted.
fn rejection(books: Books, export: Export, clashes: [Clash]) -> Rejection {
  var problems = copy export.problems, summary = "nothing was imported"
  if not clashes.is_empty() {
    problems += clashes.map(clash => Problem { line: export.lines[clash.id], reason: "{clash}" })
    problems += imports.left_deleted(books, export.rows, none).map(id => stays_deleted(export, id))
    summary += " (--prefer books or --prefer file settles clashes)"
  }

  Rejection { reasons: problems.map(problem => "{problem}").join("\n"), summary }
}
