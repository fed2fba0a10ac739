// Writes the changes as a report for people to read, which also has all that's needed to apply
// them. Each batch of changes is a part of the report, and can be written by itself.
import ./audit { hide_no_edit, only_renumber }
import ./buffer { Buffer, store }
import ./census { nowhere }
import ./changes { Batch, Change, Kind }
import ./clauses { Outline }
import ./decimal_digits { store_number }
import ./header { Fingerprint, title }
import ./quoting
import ./renumbering { Renumbering, Stale }
import ./revision { Revision }
import ./wording { without_gap }

// `firsts` has the number of each batch's first change. Without `--clauses` there's no renumbering.
pub type Report {
  pub readonly old_print: Fingerprint,
  pub readonly new_print: Fingerprint,
  pub readonly before: Revision,
  pub readonly after: Revision,
  opening: Text,
  batches: List<Batch>,
  firsts: List<Size>,
  renumbering: Renumbering?,
}
  // No report calls a sentence moved or respaced if any of its words or numbers changed.
  claim every batch in @batches { hide_no_edit(batch.changes, @before, @after) }
  // Nor renumbered, if more changed than its breaks, spacing, clause numbers and references that
  // kept up.
  claim every batch in @batches { only_renumber(batch.changes, @renumbering, @before, @after) }

pub fn Report.new(
  take old_print: Fingerprint,
  take new_print: Fingerprint,
  take before: Revision,
  take after: Revision,
  take batches: List<Batch>,
  take renumbering: Renumbering?,
) -> Report {
  proved require every batch in batches { hide_no_edit(batch.changes, before, after) }
  proved require every batch in batches { only_renumber(batch.changes, renumbering, before, after) }

  var firsts = List<Size>(), first = 1, totals = List.filled(Kind.all.size, 0)
  for batch in batches {
    firsts.push(first)
    first += batch.changes.size
    for change in batch.changes { totals[Int(change.kind)] += 1 }
  }

  var opening = "{title}\nold: {old_print.name()}\nnew: {new_print.name()}\n"
  if batches.is_empty() { opening.add("# no changes\n") }
  for i, kind in Kind.all {
    if totals[i] > 0 { opening.add("# {totals[i]} {kind.label}\n") }
  }

  if renumbering is some(known) {
    for Stale { line, number, became } in known.stale {
      opening.add("# stale reference, new line {line}: \"{number}\" -> \"{became}\"\n")
    }
  }

  Report { old_print, new_print, before, after, opening, batches, firsts, renumbering }
}

pub fn Report.has_changes(self) -> Bool { not @batches.is_empty() }
pub fn Report.part_count(self) -> Size { @batches.size + 1 }

// All of its parts, one after the other.
pub spec fn Report.text(self) -> List<u8> { @text_before(@batches.size + 1) }

pub spec fn Report.text_before(self, end: Size) -> List<u8> {
  range_list(0, end).flat_map(index => @part(index))
}

// The first part is the opening.
pub simd fn Report.part(self, index: Int) -> List<u8> {
  if index == 0 { return copy @opening.bytes }

  batch = @batches[index - 1]
  var out = Buffer(batch.changes.sum(change => @likely_size(change)))
  var numbers = batch.numbers[..]
  for i, change in batch.changes {
    if batch.changes.get(i + 4) is some(later) {
      if later.old_at != nowhere { @before.prefetch(later.old_at) }
      if later.new_at != nowhere { @after.prefetch(later.new_at) }
    }

    @add_heading(edit out, @firsts[index - 1] + i, change)
    @add_clauses(edit out, change)
    for _ in 0..change.differences {
      out.add("  # numbers: ")
      numbers = add_quoted_line(edit out, numbers)
      out.add(" -> ")
      numbers = add_quoted_line(edit out, numbers)
      out.add("\n")
    }

    for k in 0..change.count {
      add_rows(edit out, row_of(@before, change.old_at, k), row_of(@after, change.new_at, k))
    }
  }

  out.into_bytes()
}

inline fn Report.likely_size(self, change: Change) -> Size {
  old_size = size_of(@before, change.old_at, change.count)
  new_size = size_of(@after, change.new_at, change.count)
  170 + 16 * Int(change.count) + if change.kind is :moved { old_size } else { old_size + new_size }
}

inline fn size_of(revision: Revision, at: u32, count: u32) -> Size {
  if at == nowhere { 0 } else { revision.offset(at + count) - revision.offset(at) }
}

inline fn Report.add_heading(self, edit out: Buffer, number: Size, change: Change) {
  out.make_room(256)
  edit room = out.room()
  var at = store_number(edit room, store(edit room, 0, "\n"), number)
  at = store(edit room, store(edit room, at, ". "), change.kind.label)
  at = store(edit room, at, ":")
  if place_of(change.kind, change.old_at) is some(sentence) {
    at = store_place(edit room, store(edit room, at, " old line "), @before, sentence)
  }

  if place_of(change.kind, change.new_at) is some(sentence) {
    at = store_place(edit room, store(edit room, at, " new line "), @after, sentence)
  }

  out.keep(store(edit room, at, "\n"))
}

// Space at the start has a place even in the revision that lacks it.
inline fn place_of(kind: Kind, first: u32) -> u32? {
  if first != nowhere { first } else if kind is :respaced { 0 } else { none }
}

inline fn store_place(edit out: [u8], start: Size, revision: Revision, sentence: u32) -> Size {
  var at = store_number(edit out, start, revision.line(sentence))
  at = store_number(edit out, store(edit out, at, " (byte "), revision.offset(sentence))
  store(edit out, at, ")")
}

inline fn Report.add_clauses(self, edit out: Buffer, change: Change) {
  known = @renumbering else return
  was = clause_at(known.olds, @before, change.old_at)
  now = clause_at(known.news, @after, change.new_at)
  if was.is_empty() and now.is_empty() { return }
  out.add(`  # clause: "`)
  out.add(was)
  out.add(`" -> "`)
  out.add(now)
  out.add("\"\n")
}

inline fn clause_at(outline: Outline, revision: Revision, first: u32) -> [u8] {
  if first == nowhere { [] } else { outline.number_at(revision.offset(first)) }
}

// Adds the first line, and returns the others.
inline fn add_quoted_line(edit out: Buffer, lines: [u8]) -> [u8] {
  size = lines.find_or_end('\n')
  quoting.add_quoted(edit out, lines, size)
  lines[size + 1..]
}

// A row's text is the first `size` bytes of `onward`. It's quicker to quote with more behind it.
data Row { onward: [u8], size: Size }

inline fn Row.text(self) -> [u8] { @onward[..@size] }

inline fn row_of(revision: Revision, first: u32, index: u32) -> Row {
  if first == nowhere { return Row { onward: [], size: 0 } }
  Row { onward: revision.onward(first + index), size: size_of(revision, first + index, 1) }
}

// A sentence isn't written twice just because the space after it changed.
inline fn add_rows(edit out: Buffer, before: Row, after: Row) {
  (was, now) = (before.text(), after.text())
  body = without_gap(was)
  kept = if body != without_gap(now) {
    0
  } else if was[body.size..] == now[body.size..] {
    was.size
  } else {
    body.size
  }

  add_row(edit out, '=', before.onward, kept)
  add_row(edit out, '-', before.onward[kept..], before.size - kept)
  add_row(edit out, '+', after.onward[kept..], after.size - kept)
}

inline fn add_row(edit out: Buffer, mark: u8, onward: [u8], size: Size) {
  if size == 0 { return }
  out.add([' ', ' ', mark, ' '])
  quoting.add_quoted(edit out, onward, size)
  out.add("\n")
}
