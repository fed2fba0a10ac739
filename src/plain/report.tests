// Writes the changes as a report for people to read, which also has all that's needed to apply
// them.
import ./changes { Change, Kind }
import ./clauses { Clause, number_at }
import ./header { fingerprint, title }
import ./numbers
import ./quoting
import ./revision { Revision }

pub fn write(
  before: Revision,
  after: Revision,
  all_changes: [Change],
  olds: [Clause],
  news: [Clause],
  stale: [(Size, numbers.Difference)],
) -> List<u8> {
  var out = List<u8>()
  out.extend("{title}\nold: {fingerprint(before.text)}\nnew: {fingerprint(after.text)}\n")
  add_totals(edit out, all_changes)

  (old_lines, new_lines) = (first_lines(before), first_lines(after))
  for (at, reference) in stale {
    add_comment(edit out, "# stale reference, new line {new_lines[at]}", reference)
  }

  for index, change in all_changes {
    out.extend("\n{index + 1}. {change.kind.label}:")
    start: Size? = if change.kind is :respaced { 0 } else { none }
    (old_at, new_at) = (change.old_at else start, change.new_at else start)
    if old_at is some(at) { add_place(edit out, "old", old_lines[at], before.bounds[at]) }
    if new_at is some(at) { add_place(edit out, "new", new_lines[at], after.bounds[at]) }
    out.push('\n')
    was = change.old_at.map(at => number_at(olds, before.bounds[at])) else []
    now = change.new_at.map(at => number_at(news, after.bounds[at])) else []
    if was != [] or now != [] {
      add_comment(edit out, "  # clause", numbers.Difference { before: was, after: now })
    }

    for difference in change.new_numbers { add_comment(edit out, "  # numbers", difference) }
    for i in 0..change.count {
      add_rows(
        edit out,
        if change.old_at is some(at) { before.sentence(at + i) } else { [] },
        if change.new_at is some(at) { after.sentence(at + i) } else { [] },
      )
    }
  }

  out
}

fn add_totals(edit out: List<u8>, all_changes: [Change]) {
  if all_changes.is_empty() { out.extend("# no changes\n") }
  for kind in Kind.all {
    total = all_changes.count(change => change.kind == kind)
    if total > 0 { out.extend("# {total} {kind.label}\n") }
  }
}

// Returns the line that each sentence starts on.
fn first_lines(revision: Revision) -> List<Int> {
  var lines: List<Int> = [1]
  for at in 0..revision.count() {
    lines.push(lines[at] + revision.sentence(at).count(byte => byte == '\n'))
  }

  lines
}

fn add_place(edit out: List<u8>, side: Str, line: Int, offset: Size) {
  out.extend(" {side} line {line} (byte {offset})")
}

fn add_comment(edit out: List<u8>, name: Str, difference: numbers.Difference) {
  out.extend("{name}: ")
  quoting.add_quoted(edit out, difference.before)
  out.extend(" -> ")
  quoting.add_quoted(edit out, difference.after)
  out.push('\n')
}

// A sentence isn't written twice just because the space after it changed.
fn add_rows(edit out: List<u8>, before: [u8], after: [u8]) {
  if before == after { return add_row(edit out, '=', before) }

  body = before.trim_end()
  kept = if body == after.trim_end() { body.size } else { 0 }
  add_row(edit out, '=', before[..kept])
  add_row(edit out, '-', before[kept..])
  add_row(edit out, '+', after[kept..])
}

fn add_row(edit out: List<u8>, mark: u8, text: [u8]) {
  if text.is_empty() { return }
  out.extend([' ', ' ', mark, ' '])
  quoting.add_quoted(edit out, text)
  out.push('\n')
}
