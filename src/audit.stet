// Checks a report before it's printed. Applied to the old text, it has to give the new one, and
// what it calls moved or respaced has to have the same words, but for breaks. What it calls
// renumbered may only differ in clause numbers and references that kept up.
//
// The report is read and laid out by the code that `apply` uses. Each piece is then compared with
// the new revision, where `apply` would copy it.
import cores
import parallel
import ./breaks { differ_only_in_breaks }
import ./census { nowhere }
import ./changes { Batch, Change }
import ./format
import ./header { Fingerprint }
import ./layout { Layout }
import ./patch
import ./renumbering { Renumbering }
import ./revision { Cursor, Revision, has_same_wording }
import ./roles { sentence_of }
import ./splices { Put, Splices }

// Reads a report, each of whose parts `part` writes. Fails if it puts what the new revision lacks.
// Also returns how many parts it read.
pub inline fn read_all(
  after: Revision,
  old_print: Fingerprint,
  part_count: Size,
  part: pure fn(Int) -> List<u8>,
) -> (Splices, Size) {
  proved require old_print.bytes == after.old_text

  cores.fold_stream(
    Size(0),
    (edit next) => if next < part_count { replace(edit next, next + 1) } else { none },
    :in_order,
    Splices(after.old_text),
    (take index) => read_checked(part(index), index == 0, old_print, after),
    (edit so_far, take next) => so_far.add(next, 0),
  )
}

pub spec fn is_read_for(all: Splices, after: Revision) -> Bool {
  all.old_text == after.old_text and not all.is_unreadable and are_in(all.puts, after.text)
}

pub spec fn are_in(puts: [Put], text: [u8]) -> Bool {
  every put in puts { appears_at(text, put.text, put.at) }
}

// Fails if something that's put isn't in the new revision at that offset.
simd fn read_checked(
  text: [u8],
  is_first: Bool,
  old_print: Fingerprint,
  after: Revision,
) -> Splices {
  proved require old_print.bytes == after.old_text
  claim if succeeds {
    result.source == text and result.old_text == after.old_text and are_in(result.puts, after.text)
  }

  var cursor = Cursor {}, reader = splices.Reader(text, is_first, after.old_text, old_print)
  while reader.next_put() is some((_, at)) {
    if not after.has_text(edit cursor, at, reader.change.put.written(), none) {
      fail patch.Error.wrong_result
    }
  }

  reader.finish()
}

// Returns whether what was read gives the whole of the new revision, and names it.
pub fn gives(take all: Splices, after: Revision, new_print: Fingerprint) -> Bool {
  proved require is_read_for(all, after) and new_print.bytes == after.text
  claim if succeeds and result { format.applied(after.old_text, all.source) == after.text }

  all.new_name == new_print.name().bytes and keeps_the_rest(Layout(all, after.old_text), after)
}

const bytes_per_job = 1024 * 1024

fn keeps_the_rest(laid_out: Layout, after: Revision) -> Bool {
  proved require laid_out.old_text == after.old_text and are_in(laid_out.puts, after.text)
  claim if result { laid_out.text == after.text }

  size = laid_out.size
  if size != after.offset(after.count()) { return false }
  jobs = size.ceil_div(bytes_per_job)
  are_kept = parallel.filled_by(jobs, job => keeps_a_share(laid_out, after, job))
  if are_kept.has(false) { return false }
  prove every at in 0..size { laid_out.text[at] == after.text[at] } by {
    prove are_kept[at / bytes_per_job]
  }

  true
}

fn keeps_a_share(laid_out: Layout, after: Revision, job: Size) -> Bool {
  proved require laid_out.old_text == after.old_text and are_in(laid_out.puts, after.text)
  proved require laid_out.size == after.text.size
  claim if result {
    every at in job * bytes_per_job..min((job + 1) * bytes_per_job, laid_out.size) {
      laid_out.text[at] == after.text[at]
    }
  }

  start = job * bytes_per_job
  end = min(start + bytes_per_job, laid_out.size)
  var walk = laid_out.walk_from(start), cursor = Cursor {}
  while walk.at < end {
    // The puts were compared as they were read, so only the kept pieces are left.
    invariant laid_out.has_walk(walk)
      and start <= walk.at <= end
      and laid_out.text[start..walk.at] == after.text[start..walk.at]

    at = walk.at
    if laid_out.next_piece(edit walk, end) is :kept(old_at, size)
        and not after.has_text(edit cursor, at, after.old_text[old_at..old_at + size], old_at) {
      return false
    }
  }

  true
}

// Whatever is called moved or respaced has the same words, and so the same numbers, in both
// revisions, but for breaks.
pub spec fn hide_no_edit(changes: [Change], before: Revision, after: Revision) -> Bool {
  every change in changes {
    if change.kind is :moved | :moved_onto_number | :respaced {
      every k in 0..Int(change.count) {
        words_at(before, change.old_at, k) == words_at(after, change.new_at, k)
          or (change.old_at != nowhere
            and change.new_at != nowhere
            and differ_only_in_breaks(
              before.bytes_of(change.old_at + k),
              after.bytes_of(change.new_at + k),
            ))
      }
    }
  }
}

// Whether that's so with no help from breaks. Then the check is sure to pass.
pub spec fn keep_their_words(changes: [Change], before: Revision, after: Revision) -> Bool {
  every change in changes {
    if change.kind is :moved | :moved_onto_number | :respaced {
      every k in 0..Int(change.count) {
        words_at(before, change.old_at, k) == words_at(after, change.new_at, k)
      }
    }
  }
}

// A side that a change lacks has no words.
pub spec fn words_at(revision: Revision, first: u32, index: Int) -> List<u8> {
  if first == nowhere { [] } else { revision.wording(first + index) }
}

pub fn has_true_labels(batches: [Batch], before: Revision, after: Revision) -> Bool {
  proved require before.text == after.old_text
  claim if result {
    every batch in batches { hide_no_edit(batch.changes, before, after) }
  }

  claim if every batch in batches { keep_their_words(batch.changes, before, after) } { result }

  not parallel.map(batches, batch => are_labeled_truly(batch.changes, before, after)).has(false)
}

simd fn are_labeled_truly(changes: [Change], before: Revision, after: Revision) -> Bool {
  proved require before.text == after.old_text
  claim if result { hide_no_edit(changes, before, after) }
  claim if keep_their_words(changes, before, after) { result }

  for change in changes {
    if change.kind is not :moved | :moved_onto_number | :respaced { continue }
    for k in 0..Int(change.count) {
      is_same = if (change.old_at == nowhere) | (change.new_at == nowhere) {
        has_no_words(before, change.old_at, k) and has_no_words(after, change.new_at, k)
      } else {
        has_same_wording(before, change.old_at + k, after, change.new_at + k)
          or breaks.are_same(before.sentence(change.old_at + k), after.sentence(change.new_at + k))
      }

      if not is_same { return false }
    }
  }

  true
}

fn has_no_words(revision: Revision, first: u32, index: Int) -> Bool {
  claim result == (words_at(revision, first, index) == [])

  first == nowhere or revision.has_wording(first + index, [])
}

// Whatever is called renumbered differs only in breaks, spacing, clause numbers and references that
// kept up. Without `--clauses`, nothing is called so.
pub spec fn only_renumber(
  changes: [Change],
  renumbering: Renumbering?,
  before: Revision,
  after: Revision,
) -> Bool {
  every change in changes {
    if change.kind is :renumbered | :moved_and_renumbered | :renumbered_onto_number {
      every k in 0..Int(change.count) {
        renumbering is some(known)
          and known.is_all_that_differs(
            sentence_of(before, change.old_at + k),
            sentence_of(after, change.new_at + k),
          )
      }
    }
  }
}

pub fn has_true_renumberings(
  batches: [Batch],
  renumbering: Renumbering?,
  before: Revision,
  after: Revision,
) -> Bool {
  claim if result {
    every batch in batches { only_renumber(batch.changes, renumbering, before, after) }
  }

  not parallel
    .map(batches, batch => are_renumbered_truly(batch.changes, renumbering, before, after))
    .has(false)
}

fn are_renumbered_truly(
  changes: [Change],
  renumbering: Renumbering?,
  before: Revision,
  after: Revision,
) -> Bool {
  claim if result { only_renumber(changes, renumbering, before, after) }

  for change in changes {
    if change.kind is not :renumbered | :moved_and_renumbered | :renumbered_onto_number { continue }
    for k in 0..Int(change.count) {
      (was, now) = (sentence_of(before, change.old_at + k), sentence_of(after, change.new_at + k))
      if not (renumbering is some(known) and known.explains(was, now)) { return false }
    }
  }

  true
}
