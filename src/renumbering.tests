import ./runs

// Returns each change that `compare --clauses` prints, as its label and then its comments.
fn listed(old_text: Str, new_text: Str) -> List<Text> {
  report = runs.compare_clauses(old_text, new_text)
  expect runs.apply(old_text, report) == new_text.bytes
  report.utf8_lossy().split_text("\n\n").list()[1..].map(change => {
    lines = change.lines()
    label = (lines[0].cut(' ').1 else panic("a change has a number")).cut(':').0
    comments = lines.filter_map(line => line.strip_prefix("  # ").map(rest => copy rest))
    ([copy label] + comments).join("; ").replace("\"", "")
  })
}

// Each "/" is a blank line.
fn changes(old_text: Str, new_text: Str) -> List<Text> {
  listed(old_text.replace("/", "\n\n"), new_text.replace("/", "\n\n"))
}

test "a title goes with its words" {
  expect changes("# 1. Scope/# 2. Safety/", "# 1. Safety/# 2. Scope/")
    == ["moved and renumbered; clause: 2 -> 1", "renumbered; clause: 1 -> 2"]
}

test "each renumbered pair is one change whatever its spacing, and respacings come after them" {
  expect changes("1.1 Aa a. Bb b./1.2 Cc c./1.3 Dd d.", "2.1 Aa a. Bb\nb./2.2\tCc\nc./2.3. Dd d.")
    == [
      "renumbered; clause: 1.1 -> 2.1",
      "renumbered; clause: 1.2 -> 2.2",
      "renumbered; clause: 1.3 -> 2.3",
      "respaced; clause: 1.1 -> 2.1",
    ]
}

test "a sentence that gains or loses a clause number is renumbered" {
  (plain, numbered) = ("# Scope/# Safety/", "# 1. Scope/# 2. Safety/")
  expect changes(plain, numbered) == ["renumbered; clause:  -> 1", "renumbered; clause:  -> 2"]
  expect changes(numbered, plain) == ["renumbered; clause: 1 -> ", "renumbered; clause: 2 -> "]
}

test "a passage that moves within its clause is a plain move" {
  expect changes("1.1 Aa a. Bb. Cc. Dd./1.2 Ee./", "1.1 Aa a. Cc. Dd. Bb./1.2 Ee./")
    == ["moved; clause: 1.1 -> 1.1", "respaced; clause: 1.1 -> 1.1"]
}

test "a list item's number is a changed number" {
  expect changes("1. Prime it./2. Close it./", "2. Prime it./3. Close it./")
    == ["edited, number changed; numbers: 1 -> 2", "edited, number changed; numbers: 2 -> 3"]
}

test "clauses that are the same but for their numbers are boilerplate" {
  expect changes("1.1 Void./1.2 Aa./1.3 Bb./1.4 Void./", "1.1 Aa./1.2 Void./1.3 Bb./1.4 Void./")
    == ["removed; clause: 1.1 -> ", "inserted; clause:  -> 1.2", "renumbered; clause: 1.2 -> 1.1"]
}
