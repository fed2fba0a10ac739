// Writes the changes as a report for people to read, which also has all that's needed to apply
// them.
import ./census { nowhere }
import ./changes { Batch, Change, Kind }
import ./header { fingerprint, title }
import ./quoting
import ./revision { Revision }

pub fn write(
  old_text: [u8],
  new_text: [u8],
  before: Revision,
  after: Revision,
  batches: [Batch],
) -> List<u8> {
  var out = List<u8>()
  out.extend("{title}\nold: {fingerprint(old_text)}\nnew: {fingerprint(new_text)}\n")
  add_totals(edit out, batches)

  var number = 0
  for batch in batches {
    var numbers = batch.numbers.split('\n')
    for change in batch.changes {
      number += 1
      Change { old_at, new_at, .. } = change
      out.extend("\n{number}. {change.kind.label}:")
      if old_at != nowhere { add_place(edit out, "old", before, old_at) }
      if new_at != nowhere { add_place(edit out, "new", after, new_at) }
      out.push('\n')
      for _ in 0..change.differences {
        (some(was), some(now)) =
          (numbers.next(), numbers.next()) else panic("a difference has two lines")
        add_numbers(edit out, was, now)
      }

      for i in 0..change.count {
        add_rows(
          edit out,
          if old_at != nowhere { before.sentence(old_at + i) } else { [] },
          if new_at != nowhere { after.sentence(new_at + i) } else { [] },
        )
      }
    }
  }

  out
}

fn add_totals(edit out: List<u8>, batches: [Batch]) {
  if batches.is_empty() { out.extend("# no changes\n") }
  for kind in Kind.all {
    total = batches.sum(batch => batch.changes.count(change => change.kind == kind))
    if total > 0 { out.extend("# {total} {kind.label}\n") }
  }
}

fn add_place(edit out: List<u8>, side: Str, revision: Revision, at: Size) {
  out.extend(" {side} line {revision.line(at)} (byte {revision.offset(at)})")
}

fn add_numbers(edit out: List<u8>, was: [u8], now: [u8]) {
  out.extend("  # numbers: ")
  quoting.add_quoted(edit out, was)
  out.extend(" -> ")
  quoting.add_quoted(edit out, now)
  out.push('\n')
}

// A sentence isn't written twice just because the space after it changed.
fn add_rows(edit out: List<u8>, before: [u8], after: [u8]) {
  if before == after { return add_row(edit out, '=', before) }

  body = before.trim_end()
  kept = if body == after.trim_end() { body.size } else { 0 }
  add_row(edit out, '=', before[..kept])
  add_row(edit out, '-', before[kept..])
  add_row(edit out, '+', after[kept..])
}

fn add_row(edit out: List<u8>, mark: u8, text: [u8]) {
  if text.is_empty() { return }
  out.extend([' ', ' ', mark, ' '])
  quoting.add_quoted(edit out, text)
  out.push('\n')
}
