// Checks a report before it's printed: applied to the old text, it has to give the new one.
//
// The report is read and laid out by the code that `apply` uses. Each piece is then compared with
// the new revision, where `apply` would copy it.
import cores
import parallel
import ./header { Fingerprint }
import ./layout { Layout }
import ./patch
import ./revision { Cursor, Revision }
import ./splices { Splices }

// `part` writes each of the report's parts.
pub inline fn is_right(
  before: Revision,
  after: Revision,
  old_print: Fingerprint,
  new_print: Fingerprint,
  part_count: Size,
  part: pure fn(Int) -> List<u8>,
) -> Bool {
  {
    all = cores.fold(
      List.filled_by(part_count, index => index),
      :in_order,
      Splices(0),
      index => {
        text = part(index)
        if index > 0 { return read_checked(text, before, after) }
        (new_name, start) = patch.read_header(text, old_print)
        if new_name != new_print.text().bytes { fail patch.Error.wrong_result }
        read_checked(text[start..], before, after)
      },
      (edit so_far, take next) => if not so_far.add(next, 0) {
        fail patch.Error.unreadable(so_far.lines)
      },
    )

    keeps_the_rest(Layout(all, before.old_text), after)
  } catch patch.Error(_) {
    false
  }
}

// Fails if something that's put isn't in the new revision at that offset.
simd fn read_checked(text: [u8], before: Revision, after: Revision) -> Splices {
  var cursor = Cursor {}, reader = splices.Reader(text, before.old_text)
  while reader.next_put() is some((_, at)) {
    if not after.has_text(edit cursor, at, reader.change.put.written(), none) {
      fail patch.Error.wrong_result
    }
  }

  reader.finish()
}

const bytes_per_job = 1024 * 1024

fn keeps_the_rest(laid_out: Layout, after: Revision) -> Bool {
  size = laid_out.size
  size == after.offset(after.count())
    and not parallel
      .filled_by(size.ceil_div(bytes_per_job), job => {
        start = job * bytes_per_job
        end = min(start + bytes_per_job, size)
        var walk = laid_out.walk_from(start), cursor = Cursor {}, is_kept = true
        while walk.at < end {
          invariant laid_out.has_walk(walk)

          at = walk.at
          :kept(old_at, kept) = laid_out.next_piece(edit walk, end) else continue
          is_kept &= after.has_text(edit cursor, at, after.old_text[old_at..old_at + kept], old_at)
        }

        is_kept
      })
      .has(false)
}
