// Where the locks are. Each is a lock on a folder, which the system releases however its run ends,
// even by a kill. Nothing is saved in any of them.
//
//   BOOKS/                      the turn to write, which one run has at a time (turns.stet)
//   BOOKS/holds/line/PLACE/     locked by the run that's waiting in that place (turns.stet)
//   BOOKS/holds/MONTH/          shared by the transactions that hold that month (holds.stet)
//   BOOKS/holds/closing/MONTH/  shared by the closes that have announced that month (holds.stet)
//
// Lock each with a slash at the end of its path, or a missing folder would be made as a file.

pub fn turn(folder: Path) -> Path { "{folder}/" }

pub fn holds(folder: Path) -> Path { "{folder}/holds" }

pub fn announcements(folder: Path) -> Path { "{holds(folder)}/closing" }

pub fn line(folder: Path) -> Path { "{holds(folder)}/line" }

pub fn place(folder: Path, name: Str) -> Path { "{line(folder)}/{name}" }
