// An append-only file of lines, which survives crashes and notices damage.
//
// The file `head` says how many bytes of `journal` count, and what their checksum is. A line is
// added by syncing it and then replacing the head, so whatever lies past the head is from a write
// that never finished, and whatever is wrong before it is damage. A checksum on each line couldn't
// tell those two apart in the last line, and would reopen a month whose seal had rotted.
import crc
import io
import json { Json }

data Head { size: Size, checksum: u32 }
Head is Json { is_saved = true }

pub type Trouble = no_books | already_exists | damaged(how: Text) | outcome_unknown(io.Error)

Trouble is Shown {
  fn text(self) -> Text {
    match self {
      :no_books => "there are no books in that folder (init starts them)"
      :already_exists => "that folder already has books"
      :damaged(how) => "the books are damaged: {how}"
      :outcome_unknown(cause) => "the last change may or may not have been saved: {cause}"
    }
  }
}

// `head` is as far as this run has read.
pub type Journal { folder: Path, head: Head }

const empty = Head { size: 0, checksum: 0 }

// The caller has to keep other writers out.
pub fn create(folder: Path) {
  if io.exists("{folder}/head") or has_lines(folder) { fail Trouble.already_exists }
  _ = io.open_to_write("{folder}/journal")
  io.save("{folder}/head", json.encode(empty))
}

fn has_lines(folder: Path) -> Bool { io.stat("{folder}/journal") is some(stat) and stat.size > 0 }

pub fn Journal.at_start(folder: Path) -> Journal { Journal { folder, head: empty } }

// Passes on each line that has been added since the last call. It needs no lock, since the bytes
// before a head never change.
pub fn Journal.read_new<E>(edit self, handle: fn([u8]) fails E) {
  head = @read_head()
  if head == @head { return }
  if head.size < @head.size {
    fail Trouble.damaged("the journal was replaced by a shorter one")
  }

  // The head's writer may have been killed before its last sync. Nothing may be reported or built
  // on while a power cut could still take it back.
  io.sync(@folder)

  file = io.open("{@folder}/journal")
  if file.size() < head.size { fail Trouble.damaged("the journal is cut short") }
  added = file.read_exact(@head.size, head.size - @head.size)
    else fail Trouble.damaged("the journal is cut short")
  if crc.crc32c(@head.checksum, added) != head.checksum {
    fail Trouble.damaged("the journal doesn't match its checksum")
  }

  lines = added.strip_suffix("\n") else fail Trouble.damaged("the journal ends inside a line")
  for line in lines.split('\n') { handle(line) }
  @head = head
}

fn Journal.read_head(self) -> Head {
  saved = io.read("{@folder}/head") catch io.Error { reason: :missing, .. } {
    fail if has_lines(@folder) {
      Trouble.damaged("the head file is missing")
    } else {
      Trouble.no_books
    }
  }

  json.decode_saved<Head>(saved) catch _ { fail Trouble.damaged("the head file can't be read") }
}

// The line is durable when this returns. The caller has to keep other writers out, from before its
// last `read_new`.
pub fn Journal.append(edit self, take line: Text) {
  require not line.has('\n')

  // The head never points at bytes that a power cut could lose.
  claim before io.save(_, _, _) { io.File.sync returned _ }
  claim if succeeds { io.save returned _ }

  line.push('\n')
  file = io.open_to_write("{@folder}/journal", create: false)
  if file.size() < @head.size { fail Trouble.damaged("the journal is cut short") }
  file.resize(@head.size)
  file.write_at(@head.size, line)
  file.sync()

  head = Head { size: @head.size + line.size, checksum: crc.crc32c(@head.checksum, line) }
  io.save("{@folder}/head", json.encode(head)) catch e { fail Trouble.outcome_unknown(e) }
  @head = head
}
