// Checks a report before it's printed: applied to the old text, it has to give the new one.
//
// The report is read and laid out by the code that `apply` uses. Each piece is then compared with
// the new revision, where `apply` would copy it.
import cores
import parallel
import ./format
import ./header { Fingerprint }
import ./layout { Layout }
import ./patch
import ./revision { Cursor, Revision }
import ./splices { Put, Splices }

// Reads a report, each of whose parts `part` writes. Fails if it puts what the new revision lacks.
// Also returns how many parts it read.
pub inline fn read_all(
  after: Revision,
  old_print: Fingerprint,
  part_count: Size,
  part: pure fn(Int) -> List<u8>,
) -> (Splices, Size) {
  proved require old_print.bytes == after.old_text

  cores.fold_stream(
    Size(0),
    (edit next) => if next < part_count { replace(edit next, next + 1) } else { none },
    :in_order,
    Splices(after.old_text),
    (take index) => read_checked(part(index), index == 0, old_print, after),
    (edit so_far, take next) => so_far.add(next, 0),
  )
}

pub spec fn is_read_for(all: Splices, after: Revision) -> Bool {
  all.old_text == after.old_text and not all.is_unreadable and are_in(all.puts, after.text)
}

pub spec fn are_in(puts: [Put], text: [u8]) -> Bool {
  every put in puts { appears_at(text, put.text, put.at) }
}

// Fails if something that's put isn't in the new revision at that offset.
simd fn read_checked(
  text: [u8],
  is_first: Bool,
  old_print: Fingerprint,
  after: Revision,
) -> Splices {
  proved require old_print.bytes == after.old_text
  claim if succeeds {
    result.source == text and result.old_text == after.old_text and are_in(result.puts, after.text)
  }

  var cursor = Cursor {}, reader = splices.Reader(text, is_first, after.old_text, old_print)
  while reader.next_put() is some((_, at)) {
    invariant reader.text == text and reader.old_text == after.old_text
    invariant are_in(reader.puts, after.text)

    if not after.has_text(edit cursor, at, reader.change.put.written(), none) {
      fail patch.Error.wrong_result
    }
  }

  reader.finish()
}

// Returns whether what was read gives the whole of the new revision, and names it.
pub fn gives(take all: Splices, after: Revision, new_print: Fingerprint) -> Bool {
  proved require is_read_for(all, after) and new_print.bytes == after.text
  claim if succeeds and result { format.applied(after.old_text, all.source) == after.text }

  all.new_name == new_print.name().bytes and keeps_the_rest(Layout(all, after.old_text), after)
}

const bytes_per_job = 1024 * 1024

fn keeps_the_rest(laid_out: Layout, after: Revision) -> Bool {
  proved require laid_out.old_text == after.old_text and are_in(laid_out.puts, after.text)
  claim if result { laid_out.text == after.text }

  size = laid_out.size
  if size != after.offset(after.count()) { return false }
  jobs = size.ceil_div(bytes_per_job)
  are_kept = parallel.filled_by(jobs, job => keeps_a_share(laid_out, after, job))
  if are_kept.has(false) { return false }
  prove every at in 0..size { laid_out.text[at] == after.text[at] } by {
    prove are_kept[at / bytes_per_job]
  }

  true
}

fn keeps_a_share(laid_out: Layout, after: Revision, job: Size) -> Bool {
  proved require laid_out.old_text == after.old_text and are_in(laid_out.puts, after.text)
  proved require laid_out.size == after.text.size
  claim if result {
    every at in job * bytes_per_job..min((job + 1) * bytes_per_job, laid_out.size) {
      laid_out.text[at] == after.text[at]
    }
  }

  start = job * bytes_per_job
  end = min(start + bytes_per_job, laid_out.size)
  var walk = laid_out.walk_from(start), cursor = Cursor {}
  while walk.at < end {
    invariant laid_out.has_walk(walk) and start <= walk.at <= end
    invariant laid_out.text[start..walk.at] == after.text[start..walk.at]

    at = walk.at
    if laid_out.next_piece(edit walk, end) is :kept(old_at, size)
        and not after.has_text(edit cursor, at, after.old_text[old_at..old_at + size], old_at) {
      return false
    }

    prove laid_out.text[at..walk.at] == after.text[at..walk.at]
  }

  true
}
