// A sentence's wording is its words with one space between them, so rewrapping doesn't change it.
import xxh

// Writes the wording at the start of `out`, and returns its size. It has no branch on the bytes.
fn write(sentence: [u8], edit out: [u8]) -> Size {
  require out.size >= sentence.size

  var size = 0, was_space = true
  for byte in sentence.trim_end() {
    is_space = byte.is_space()
    out[size] = if is_space { ' ' } else { byte }
    size += Int(not (is_space & was_space))
    was_space = is_space
  }

  size
}

fn of(sentence: [u8]) -> List<u8> {
  var out = List.filled(sentence.size, u8(0))
  out.truncate(write(sentence, edit out))
  out
}

pub fn is_same(a: [u8], b: [u8]) -> Bool { a == b or of(a) == of(b) }

// Hashes the wording. `scratch` is only there to be reused from one call to the next.
pub fn hash(sentence: [u8], edit scratch: List<u8>) -> u64 {
  if scratch.size < sentence.size { scratch.grow_to(sentence.size, 0) }
  size = write(sentence, edit scratch)
  xxh.xxh64(scratch[..size])
}

expect is_same("At most\r\n  5 mg.\n\n", "At most 5 mg. ")
expect not is_same("At most 1 000 mg.", "At most 1000 mg.")

table Piece | text: Str {
  one       | "1"
  two       | "2"
  space     | " "
  newline   | "\n"
  tab       | "\t"
}

test "the wording is the words, and only it is hashed" (pieces: List<Piece>) {
  sentence = pieces.map(piece => piece.text).join("")
  plain = sentence.words().list().join(" ")
  var scratch = List<u8>()
  expect of(sentence) == plain.bytes
  expect hash(sentence, edit scratch) == xxh.xxh64(plain)
}
