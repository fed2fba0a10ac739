// A sentence's wording is its words with one space between them, so rewrapping doesn't change it.
import xxh

const lanes = 16

// Writes the wording at the start of `out`, and returns its size.
simd fn write(sentence: [u8], edit out: [u8]) -> Size {
  require out.size >= sentence.size

  // Most sentences have no two spaces in a row, and then each byte stays where it is.
  body = sentence.trim()
  if body.size <= lanes { return compact(body, edit out) }

  var doubles = [u8(0); lanes]
  for start in 0..body.size - 1 by lanes {
    at = min(start, body.size - 1 - lanes)  // The last block overlaps the one before it.
    (block, following) = (body[at..at + lanes], body[at + 1..at + 1 + lanes])
    edit target = out[at..at + lanes]
    for k in 0..lanes {
      target[k] = if block[k].is_space() { ' ' } else { block[k] }
      doubles[k] |= u8((block[k] <= ' ') & (following[k] <= ' '))
    }
  }

  if doubles != [u8(0); lanes] { return compact(body, edit out) }
  out[body.size - 1] = body[body.size - 1]
  body.size
}

// Copies the text with one space for each run of them. It has no branch on the bytes.
fn compact(text: [u8], edit out: [u8]) -> Size {
  require out.size >= text.size

  var size = 0, was_space = false
  for byte in text {
    is_space = byte.is_space()
    out[size] = if is_space { ' ' } else { byte }
    size += Int(not (is_space & was_space))
    was_space = is_space
  }

  size
}

fn of(sentence: [u8]) -> List<u8> {
  var out = List.filled(sentence.size, u8(0))
  out.truncate(write(sentence, edit out))
  out
}

pub fn is_same(a: [u8], b: [u8]) -> Bool { a == b or of(a) == of(b) }

// Hashes the wording. `scratch` is only there to be reused from one call to the next.
pub fn hash(sentence: [u8], edit scratch: List<u8>) -> u64 {
  if scratch.size < sentence.size { scratch.grow_to(sentence.size, 0) }
  size = write(sentence, edit scratch)
  xxh.xxh64(scratch[..size])
}

expect is_same("At most\r\n  5 mg.\n\n", "At most 5 mg. ")
expect not is_same("At most 1 000 mg.", "At most 1000 mg.")

table Piece | text: Str {
  one       | "1"
  two       | "2"
  space     | " "
  newline   | "\n"
  tab       | "\t"
}

test "the wording is the words, and only it is hashed" (pieces: List<Piece>) {
  sentence = pieces.map(piece => piece.text).join("")
  plain = sentence.words().list().join(" ")
  var scratch = List<u8>()
  expect of(sentence) == plain.bytes
  expect hash(sentence, edit scratch) == xxh.xxh64(plain)
}

test "a gap is found at any offset" {
  (head, tail) = ("a".repeat(each(0..36)), "b".repeat(each(0, 1, 2, 15, 16, 17)))
  sentence = "{head}{each("\n", "\r\n", "\u{1}", "\u{1} ")}{tail}"
  expect of(sentence) == sentence.words().list().join(" ").bytes
}
