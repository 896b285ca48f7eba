// Runs a script against a store, a line at a time as the lines arrive.
import tasks
import ./records { Name }
import ./replies { commit_reply }
import ./script { Statement }
import ./store { Store, Transaction }

pub table Misstep | message: Str {
  no_transaction  | "there's no transaction, so write begin first"
  nested          | "a transaction has already begun"
  unfinished      | "the script ended without a commit"
}

pub type Session {
  store: Store,
  author: Name,
  transaction: Transaction? = none,
  pub readonly line_number: Int = 0,
}

pub fn Session.new(take store: Store, author: Name) -> Session { Session { store, author } }

// Returns what to tell the user, if anything.
pub fn Session.run_line(edit self, line: [u8]) -> Text? {
  @line_number += 1
  match try script.parse(line) {
    :begin => {
      if @transaction is not none { fail Misstep.nested }
      @transaction = Transaction.new(@author)
    }
    :change(id, action) => {
      edit transaction = @transaction else fail Misstep.no_transaction
      @store.stage(edit transaction, id, action)
    }
    :pause(duration) => _ = tasks.sleep(duration)
    :commit => return @commit()
    :rollback => {
      if @transaction.take() is none { fail Misstep.no_transaction }
      return "rolled back"
    }
  }

  none
}

fn Session.commit(edit self) -> Text {
  transaction = @transaction.take() else fail Misstep.no_transaction
  number = @store.commit(take transaction)
  commit_reply(@store.books, number)
}

// A script whose writer died looks like one that has ended, so nothing commits by itself.
pub fn Session.finish(self) {
  if @transaction is not none { fail Misstep.unfinished }
}
