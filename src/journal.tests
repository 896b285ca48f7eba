import system { FakeDisk }

with Fs, Disk, FileInfo, FileControl = FakeDisk.new()

fn Journal.new_lines(edit self) -> List<Text> {
  var lines = List<Text>()
  @read_new(line => lines.push(line.utf8_lossy()))
  lines
}

fn all_lines() -> List<Text> {
  var journal = Journal.at_start("books")
  journal.new_lines()
}

fn with_two_lines() -> Journal {
  io.make_folders("books")
  create("books")
  var journal = Journal.at_start("books")
  journal.append("one")
  journal.append("two")
  journal
}

test "a reader gets each line once" {
  var writer = with_two_lines(), reader = Journal.at_start("books")
  expect reader.new_lines() == ["one", "two"]
  expect reader.new_lines() == []
  writer.append("three")
  expect reader.new_lines() == ["three"]
}

test "an unfinished write is ignored, and then replaced" {
  var journal = with_two_lines()
  whole = io.read_text("books/journal")
  io.save("books/journal", "{whole}a long line that never counted{".".repeat(99)}\n")
  expect all_lines() == ["one", "two"]
  journal.append("three")
  expect io.read_text("books/journal") == "{whole}three\n{io.read_text("books/head")}\n"
}

test "any changed or lost byte that the head counts is noticed, and no other matters" {
  journal = with_two_lines()
  is_journal = each(true, false)
  path: Path = if is_journal { "books/journal" } else { "books/head" }
  whole = io.read(path)
  for at in 0..whole.size {
    var versions = [copy whole[..at]] + List.filled(8, whole)
    for bit in 0..8 { versions[bit + 1][at] ^= 1 << bit }
    for damaged in versions {
      io.save(path, damaged)
      if is_journal and at >= journal.head.size {
        expect all_lines() == ["one", "two"]
      } else {
        expect all_lines() fails Trouble.damaged(_)
      }
    }
  }
}

// Returns the head from before each of three lines.
fn older_heads() -> List<List<u8>> {
  io.make_folders("books")
  create("books")
  var journal = Journal.at_start("books"), heads = List<List<u8>>()
  for line in ["one", "two", "three"] {
    heads.push(io.read("books/head"))
    journal.append(line)
  }

  heads
}

test "an older head loses no line, even after a power cut or beside an unfinished one" {
  older = older_heads()[each(0..3)]
  match each(0..3) {
    0 => {}
    1 => Disk.restart(each(0..10))
    else => io.save("books/journal", io.read_text("books/journal") + "never counted\n")
  }

  io.save("books/head", older)
  var journal = Journal.at_start("books")
  expect journal.new_lines() == ["one", "two", "three"]
  expect journal.new_lines() == []
  journal.append("four")
  expect all_lines() == ["one", "two", "three", "four"]
}

test "damage past an older head is noticed" {
  io.save("books/head", older_heads()[0])
  damaged = io.read_text("books/journal").replace(each("one", "two", "three"), each("ten", ""))
  io.save("books/journal", damaged)
  expect all_lines() fails Trouble.damaged(_)
}

test "a run whose own head was put back doesn't write over later lines" {
  var stale = with_two_lines(), other = Journal.at_start("books")
  older = io.read("books/head")
  _ = other.new_lines()
  other.append("three")
  io.save("books/head", older)
  expect stale.append("four") fails Trouble.damaged("an older head was put back during this run")
  expect all_lines() == ["one", "two", "three"]
}

test "a receipt whose sync failed doesn't endanger the next line" {
  var journal = with_two_lines()
  long = "x".repeat(4096 - 10 - io.read("books/journal").size)  // Its receipt begins a new block.
  Fs.syncs_before_failure = 3
  journal.append(long)
  expect Fs.has_met_fault
  Fs.syncs_before_failure = none
  journal.append("four")
  Disk.restart(each(0..10))
  expect all_lines() == ["one", "two", long, "four"]
}

test "a journal from before there were receipts is read, and gets them" {
  io.make_folders("books")
  older = json.encode(Head { size: 4, checksum: crc.crc32c(0, "one\n") })
  io.save("books/head", older)
  io.save("books/journal", "one\n")
  var journal = Journal.at_start("books")
  expect journal.new_lines() == ["one"]
  journal.append("two")
  io.save("books/head", older)
  expect all_lines() == ["one", "two"]
}

test "a journal without its head is neither read nor started afresh" {
  expect all_lines() fails Trouble.no_books
  _ = with_two_lines()
  io.remove("books/head")
  expect all_lines() fails Trouble.damaged("the head file is missing")
  expect create("books") fails Trouble.already_exists
}

test "a head isn't reset because its journal is missing" {
  _ = with_two_lines()
  io.remove("books/journal")
  expect create("books") fails Trouble.already_exists
}

test "a run notices that older books were put back" {
  var journal = with_two_lines()
  older = io.read("books/head")
  journal.append("three")
  io.save("books/head", older)
  expect journal.new_lines() fails Trouble.damaged("the journal was replaced by a shorter one")
}
