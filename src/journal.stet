// An append-only file of lines, which survives crashes and notices damage.
//
// The file `head` says how many bytes of `journal` count, and what their checksum is. A line is
// added by syncing it and then replacing the head, so a line past the head is from a write that
// never finished, and whatever is wrong before it is damage. A checksum on each line couldn't tell
// those two apart in the last line, and would reopen a month whose seal had rotted.
//
// That would be wrong of an older head that someone has put back. So once a head is saved, a copy
// of it is added to the journal, as a receipt. A line that has a receipt counts, whatever the head
// says.
import crc
import io
import json { Json }

data Head { size: Size, checksum: u32 }
Head is Json { is_saved = true }

fn Head.past(self, added: [u8]) -> Head {
  Head { size: @size + added.size, checksum: crc.crc32c(@checksum, added) }
}

fn is_receipt(line: [u8]) -> Bool { line.starts_with(`{"size":`) }

pub type Trouble = no_books | already_exists | damaged(how: Text) | outcome_unknown(io.Error)

Trouble is Shown {
  fn text(self) -> Text {
    match self {
      :no_books => "there are no books in that folder (init starts them)"
      :already_exists => "that folder already has books"
      :damaged(how) => "the books are damaged: {how}"
      :outcome_unknown(cause) => "the last change may or may not have been saved: {cause}"
    }
  }
}

// `head` is as far as this run has read, and `head_on_file` is what it last saw in that file.
pub type Journal { folder: Path, head: Head, head_on_file: Head? = none }

const empty = Head { size: 0, checksum: 0 }

// The caller has to keep other writers out.
pub fn create(folder: Path) {
  if io.exists("{folder}/head") or has_lines(folder) { fail Trouble.already_exists }
  _ = io.open_to_write("{folder}/journal")
  io.save("{folder}/head", json.encode(empty))
}

fn has_lines(folder: Path) -> Bool { io.stat("{folder}/journal") is some(stat) and stat.size > 0 }

pub fn Journal.at_start(folder: Path) -> Journal { Journal { folder, head: empty } }

// Passes on each line that has been added since the last call. It needs no lock, since the bytes
// before a head never change.
pub fn Journal.read_new<E>(edit self, handle: fn([u8]) fails E) {
  // A writer may cut off a receipt while this is looking for it. But it first saves a head that
  // counts those lines, which the second pass then finds.
  for _ in 0..2 {
    head = @read_head()
    if head == @head_on_file { return }
    @catch_up(head, handle)
  }
}

fn Journal.catch_up<E>(edit self, head: Head, handle: fn([u8]) fails E) {
  claim before io.File.read_exact(_, _, _) { io.sync returned _ } except [handle]

  if head.size < @head.size {
    fail Trouble.damaged("the journal was replaced by a shorter one")
  }

  // The head's writer may have been killed before its last sync. Nothing may be reported or built
  // on while a power cut could still take it back.
  io.sync(@folder)

  file = io.open("{@folder}/journal")
  @read_up_to(head, file, handle)
  if later_receipt(@unread(file), head) is some(later) { @read_up_to(later, file, handle) }
  @head_on_file = head
}

fn Journal.read_up_to<E>(edit self, head: Head, file: io.File, handle: fn([u8]) fails E) {
  if head == @head { return }
  if file.size() < head.size { fail Trouble.damaged("the journal is cut short") }
  added = file.read_exact(@head.size, head.size - @head.size)
    else fail Trouble.damaged("the journal is cut short")
  if crc.crc32c(@head.checksum, added) != head.checksum {
    fail Trouble.damaged("the journal doesn't match its checksum")
  }

  lines = added.strip_suffix("\n") else fail Trouble.damaged("the journal ends inside a line")
  for line in lines.split('\n') {
    if not is_receipt(line) { handle(line) }
  }

  @head = head
}

// Returns the bytes past those that have been read. If they shrink meanwhile, a writer has cut off
// an unfinished line.
fn Journal.unread(self, file: io.File) -> List<u8> {
  size = Size.of(file.size() - @head.size) else fail Trouble.damaged("the journal is cut short")
  file.read_exact(@head.size, size) else []
}

// Returns the last receipt in the bytes that follow this head, apart from its own, which is first.
fn later_receipt(bytes: [u8], head: Head) -> Head? {
  var latest: Head? = none
  for line in (try bytes.cut('\n').1).split('\n') {
    if not is_receipt(line) { continue }

    // A power cut can tear a receipt, or only its line break.
    end = line.find('}') else continue
    receipt = json.decode_saved<Head>(line[..end + 1]) catch _ { continue }
    if receipt.size > head.size { latest = receipt }
  }

  latest
}

fn Journal.read_head(self) -> Head {
  saved = io.read("{@folder}/head") catch io.Error { reason: :missing, .. } {
    fail if has_lines(@folder) {
      Trouble.damaged("the head file is missing")
    } else {
      Trouble.no_books
    }
  }

  json.decode_saved<Head>(saved) catch _ { fail Trouble.damaged("the head file can't be read") }
}

// The line is durable when this returns. The caller has to keep other writers out, from before its
// last `read_new`.
pub fn Journal.append(edit self, take line: Text) {
  require not line.has('\n') and not is_receipt(line)

  // The head never points at bytes that a power cut could lose, and a receipt never comes first.
  claim before io.save(_, _, _) {
    io.File.sync returned _
      and after io.File.write_at(_, _, _) returned _ { io.File.sync returned _ }
  }

  claim before add_receipt(_, head) {
    last Journal.save_head(_, saved) returned _ and saved == head
  }

  claim if succeeds { io.save(durable: true) returned _ }

  file = io.open_to_write("{@folder}/journal", create: false)
  receipt = "{json.encode(@head)}\n"
  unread = @unread(file)
  if unread != receipt.bytes { @cut_off(unread, file) }
  line.push('\n')
  file.write_at(@head.size, receipt)
  file.write_at(@head.size + receipt.size, line)
  file.sync()

  head = @head.past(receipt).past(line)
  @save_head(head) catch e { fail Trouble.outcome_unknown(e) }
  add_receipt(file, head) catch _ {}  // The line is saved, and the next append makes up for this.
}

// Removes what a crash or a failing disk left past the last line.
fn Journal.cut_off(edit self, unread: [u8], file: io.File) {
  if later_receipt(unread, @head) is not none {
    fail Trouble.damaged("an older head was put back during this run")
  }

  // The last line's receipt goes too, so the head has to count that line first.
  if @head_on_file != @head {
    file.sync()
    @save_head(@head)
  }

  file.resize(@head.size)
}

fn Journal.save_head(edit self, head: Head) {
  io.save("{@folder}/head", json.encode(head))
  (@head, @head_on_file) = (head, head)
}

// Bytes whose sync failed still read back, but nothing written beside them is safe until they're
// cut off. So a receipt gets its line break, which spares it from that, only after its sync.
fn add_receipt(file: io.File, head: Head) {
  receipt = json.encode(head)
  file.write_at(head.size, receipt)
  file.sync()
  file.write_at(head.size + receipt.size, "\n")
}
