// Lemmas about wordings, and their hash as a function of the wording alone.
part of wording

spec fn is_trimmed(text: [u8]) -> Bool {
  text.size == 0 or not (text[0].is_space() or text[text.size - 1].is_space())
}

// Two texts that start alike have the same wording if the rest has.
proof fn sharing(a: [u8], b: [u8], shared: Int, follows_space: Bool) {
  require 0 <= shared <= min(a.size, b.size), every i in 0..shared { overlap.is_alike(a[i], b[i]) }
  decreases shared

  ends_space = if shared == 0 { follows_space } else { a[shared - 1].is_space() }
  claim (squeezed(a, follows_space) == squeezed(b, follows_space))
    == (squeezed(a[shared..], ends_space) == squeezed(b[shared..], ends_space))

  if shared > 0 { sharing(a[1..], b[1..], shared - 1, a[0].is_space()) }
}

proof fn comparing(a: [u8], b: [u8], shared: Int) {
  require is_trimmed(a), is_trimmed(b), 0 <= shared <= min(a.size, b.size)
  require every i in 0..shared { overlap.is_alike(a[i], b[i]) }
  require shared == min(a.size, b.size) or not overlap.is_alike(a[shared], b[shared])
  claim (squeezed(a, true) == squeezed(b, true))
    == if shared == min(a.size, b.size) {
      a.size == b.size
    } else {
      shared > 0
        and a[shared - 1].is_space()
        and squeezed(a[shared..], true) == squeezed(b[shared..], true)
    }

  sharing(a, b, shared, true)
}

proof fn skipping(text: [u8]) {
  require text.size > 0, not text[text.size - 1].is_space()
  decreases text.size
  claim squeezed(text.trim_start(), true) == squeezed(text, true) and is_trimmed(text.trim_start())

  if text[0].is_space() { skipping(text[1..]) }
}

proof fn squeezing_twice(text: [u8], follows_space: Bool) {
  decreases text.size
  claim squeezed(squeezed(text, follows_space), follows_space) == squeezed(text, follows_space)

  if text.size > 0 { squeezing_twice(text[1..], text[0].is_space()) }
}

// Where there's no long gap, only the kind of each space changes.
proof fn blurring(text: [u8], follows_space: Bool) {
  require every i in 1..text.size { text[i - 1] > ' ' or text[i] > ' ' }
  require text.size == 0 or not (follows_space and text[0].is_space())
  decreases text.size
  claim squeezed(text, follows_space) == blurred(text)

  if text.size > 0 { blurring(text[1..], text[0].is_space()) }
}

pub spec fn hash_of(wording: [u8]) -> u32 {
  opaque

  if wording.size <= lanes { return finish(row_at(wording, 0), u64(wording.size)) }
  long_hash(blurred(wording), wording[wording.size - 1])
}

spec fn blurred(text: [u8]) -> List<u8> {
  text.map(byte => if byte.is_space() { u8(' ') } else { byte })
}

spec fn long_hash(text: [u8], last: u8) -> u32 {
  finish_long(state_after(text, (text.size - 1).ceil_div(lanes)), min(text.size, 1 << 56), last)
}

spec fn state_after(text: [u8], rows: Int) -> [u32; lanes / 4] {
  decreases rows

  if rows <= 0 { return [0; lanes / 4] }
  stirred(state_after(text, rows - 1), row_at(text, min((rows - 1) * lanes, text.size - 1 - lanes)))
}

spec fn row_at(text: [u8], start: Int) -> [u8; lanes] {
  claim every k in 0..lanes { result[k] == (text.get(start + k) else 0) }

  var row = [u8(0); lanes]
  for k in 0..lanes { row[k] = text.get(start + k) else 0 }
  row
}
