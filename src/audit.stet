// Checks a report before it's printed: applied to the old text, it has to give the new one.
//
// The report is read and laid out by the code that `apply` uses. Each piece is then compared with
// the new revision, where `apply` would copy it.
import cores
import parallel
import ./header { Fingerprint }
import ./layout { Layout }
import ./patch
import ./revision { Cursor, Revision }
import ./splices { Splices }

// `part` writes each of the report's parts.
pub inline fn is_right(
  before: Revision,
  after: Revision,
  old_print: Fingerprint,
  new_print: Fingerprint,
  part_count: Size,
  part: pure fn(Int) -> List<u8>,
) -> Bool {
  proved require old_print.bytes == before.old_text and after.old_text == before.old_text

  {
    all = cores.fold(
      List.filled_by(part_count, index => index),
      :in_order,
      Splices(before.old_text),
      index => read_checked(part(index), index == 0, old_print, after),
      (edit so_far, take next) => so_far.add(next, 0),
    )

    prove all.old_text == before.old_text
    all.new_name == new_print.name().bytes and keeps_the_rest(Layout(all, before.old_text), after)
  } catch patch.Error(_) {
    false
  }
}

// Fails if something that's put isn't in the new revision at that offset.
simd fn read_checked(
  text: [u8],
  is_first: Bool,
  old_print: Fingerprint,
  after: Revision,
) -> Splices {
  proved require old_print.bytes == after.old_text
  claim if succeeds { result.old_text == after.old_text }

  var cursor = Cursor {}, reader = splices.Reader(text, is_first, after.old_text, old_print)
  while reader.next_put() is some((_, at)) {
    if not after.has_text(edit cursor, at, reader.change.put.written(), none) {
      fail patch.Error.wrong_result
    }
  }

  reader.finish()
}

const bytes_per_job = 1024 * 1024

fn keeps_the_rest(laid_out: Layout, after: Revision) -> Bool {
  size = laid_out.size
  size == after.offset(after.count())
    and not parallel
      .filled_by(size.ceil_div(bytes_per_job), job => {
        start = job * bytes_per_job
        end = min(start + bytes_per_job, size)
        var walk = laid_out.walk_from(start), cursor = Cursor {}, is_kept = true
        while walk.at < end {
          invariant laid_out.has_walk(walk)

          at = walk.at
          :kept(old_at, kept) = laid_out.next_piece(edit walk, end) else continue
          is_kept &= after.has_text(edit cursor, at, after.old_text[old_at..old_at + kept], old_at)
        }

        is_kept
      })
      .has(false)
}
