import system { FakeDisk }

with Fs, Disk, FileInfo, FileControl = FakeDisk.new()

fn Journal.new_lines(edit self) -> List<Text> {
  var lines = List<Text>()
  @read_new(line => lines.push(line.utf8_lossy()))
  lines
}

fn all_lines() -> List<Text> {
  var journal = Journal.at_start("books")
  journal.new_lines()
}

fn with_two_lines() -> Journal {
  io.make_folders("books")
  create("books")
  var journal = Journal.at_start("books")
  journal.append("one")
  journal.append("two")
  journal
}

test "a reader gets each line once" {
  var writer = with_two_lines(), reader = Journal.at_start("books")
  expect reader.new_lines() == ["one", "two"]
  expect reader.new_lines() == []
  writer.append("three")
  expect reader.new_lines() == ["three"]
}

test "an unfinished write is ignored, and then replaced" {
  var journal = with_two_lines()
  io.save("books/journal", "one\ntwo\na long line that never counted\n")
  expect all_lines() == ["one", "two"]
  journal.append("three")
  expect io.read_text("books/journal") == "one\ntwo\nthree\n"
}

test "any changed or lost byte is noticed" {
  _ = with_two_lines()
  path: Path = if each(true, false) { "books/journal" } else { "books/head" }
  whole = io.read(path)
  for at in 0..whole.size {
    io.save(path, whole[..at])
    expect all_lines() fails Trouble.damaged(_)
    for bit in 0..8 {
      var damaged = copy whole
      damaged[at] ^= 1 << bit
      io.save(path, damaged)
      expect all_lines() fails Trouble.damaged(_)
    }
  }
}

test "a journal without its head is neither read nor started afresh" {
  expect all_lines() fails Trouble.no_books
  _ = with_two_lines()
  io.remove("books/head")
  expect all_lines() fails Trouble.damaged("the head file is missing")
  expect create("books") fails Trouble.already_exists
}

test "a head isn't reset because its journal is missing" {
  _ = with_two_lines()
  io.remove("books/journal")
  expect create("books") fails Trouble.already_exists
}

test "a run notices that older books were put back" {
  var journal = with_two_lines()
  older = io.read("books/head")
  journal.append("three")
  io.save("books/head", older)
  expect journal.new_lines() fails Trouble.damaged("the journal was replaced by a shorter one")
}
