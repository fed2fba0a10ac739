// A sentence's wording is its words with one space between them, so rewrapping doesn't change it.
import masks
import ./overlap

const lanes = 32

// This is `trim_end`, with no branch on whether there's one space or two.
pub inline fn without_gap(sentence: [u8]) -> [u8] {
  if sentence.size < 3 { return sentence.trim_end() }
  var end = sentence.size - Int(is_space(sentence[sentence.size - 1]))
  end -= Int(is_space(sentence[end - 1]))
  if sentence[end - 1] <= ' ' { sentence.trim_end() } else { sentence[..end] }
}

const space_table: List<Bool> = List.filled_by(256, code => u8(code).is_space())

inline fn is_space(byte: u8) -> Bool { space_table[byte] }

// This is `trim`.
pub inline fn body_of(sentence: [u8]) -> [u8] {
  if (sentence.first() else 0) <= ' ' { sentence.trim() } else { without_gap(sentence) }
}

pub fn is_same(first: [u8], second: [u8]) -> Bool {
  var a = body_of(first), b = body_of(second)
  loop {
    shared = overlap.head_but_for_spaces(a, b)
    if shared == min(a.size, b.size) { return a.size == b.size }

    // Only a longer gap can explain a difference.
    if shared == 0 or not a[shared - 1].is_space() { return false }
    (a, b) = (a[shared..].trim_start(), b[shared..].trim_start())
  }
}

// Hashes the wording. Most sentences have no two spaces in a row, and are hashed where they lie.
pub inline fn hash(sentence: [u8]) -> u32 {
  body = body_of(sentence)
  if body.size <= lanes { return hash_short(body) }
  (hashed, has_long_gap) = hash_rows(body)
  if has_long_gap { hash_compacted(body) } else { hashed }
}

// Takes any control character for a space. Also returns whether two of those are in a row.
inline fn hash_rows(body: [u8]) -> (u32, Bool) {
  require body.size > lanes

  var state = [u32(0); lanes / 4], lowest_pair = [u8(255); lanes], row = [u8(0); lanes]
  for start in 0..body.size - 1 by lanes {
    at = min(start, body.size - 1 - lanes)  // The last row overlaps the one before it.
    bytes = body[at..at + lanes + 1]
    for k in 0..lanes {
      row[k] = max(bytes[k], ' ')
      lowest_pair[k] = min(lowest_pair[k], max(bytes[k], bytes[k + 1]))
    }

    for k in 0..lanes / 4 {
      product = row.load_le32(4 * k) *% 0x9e37_79b1
      state[k] = state[k].rotate_left(7) +% (product ^ (product >> 15))
    }
  }

  for k in 0..lanes / 4 { row.store_le32(4 * k, state[k]) }
  has_long_gap = masks.bitmask_x32(k => lowest_pair[k] <= ' ') != 0
  (finish(row, (u64(body.size) <<% 8) | u64(body[body.size - 1])), has_long_gap)
}

fn hash_short(body: [u8]) -> u32 {
  var row = [u8(0); lanes]
  size = compact(body, edit row)
  row[size..].fill(0)
  finish(row, 0)
}

fn hash_compacted(body: [u8]) -> u32 {
  var words = List.filled(body.size, u8(0))
  words.truncate(compact(body, edit words))
  if words.size <= lanes { hash_short(words) } else { hash_rows(words).0 }
}

inline fn finish(row: [u8; lanes], extra: u64) -> u32 {
  low = mix(row.load_le64(0) ^ 0xa076_1d64_78bd_642f, row.load_le64(8) ^ 0xe703_7ed1_a0b4_28db)
  high = mix(row.load_le64(16) ^ 0x8ebc_6af0_9c88_c6e3, row.load_le64(24) ^ 0x5899_65cc_7537_4cc3)
  u32(((low ^ high ^ extra) *% 0x9e37_79b9_7f4a_7c15) >> 32)
}

inline fn mix(a: u64, b: u64) -> u64 { (a *% b) ^ a.mul_high(b) }

// Copies the text with one space for each run of them. It has no branch on the bytes.
fn compact(text: [u8], edit out: [u8]) -> Size {
  require out.size >= text.size

  var size = 0, was_space = false
  for byte in text {
    is_blank = is_space(byte)
    out[size] = if is_blank { ' ' } else { byte }
    size += Int(not (is_blank & was_space))
    was_space = is_blank
  }

  size
}

expect is_same("At most\r\n  5 mg.\n\n", "At most 5 mg. ")
expect not is_same("At most 1 000 mg.", "At most 1000 mg.")

table Piece | text: Str {
  one       | "1"
  two       | "2"
  space     | " "
  newline   | "\n"
  tab       | "\t"
}

fn plain_wording(sentence: Str) -> Text { sentence.words().list().join(" ") }

test "the wording is the words, and only it is hashed" (pieces: List<Piece>, others: List<Piece>) {
  (sentence, other) =
    (pieces.map(piece => piece.text).join(""), others.map(piece => piece.text).join(""))
  expect is_same(sentence, plain_wording(sentence))
  expect hash(sentence) == hash(plain_wording(sentence))
  expect without_gap(sentence) == sentence.bytes.trim_end()
    and body_of(sentence) == sentence.bytes.trim()
  expect is_same(sentence, other) == (plain_wording(sentence) == plain_wording(other))
}

test "a gap is found at any offset" {
  (head, tail) = ("a".repeat(each(0..68)), "b".repeat(each(0, 1, 2, 15, 16, 17, 31, 32, 33)))
  sentence = "{head}{each("\n", "\r\n", "\u{1}", "\u{1} ")}{tail}"
  expect is_same(sentence, plain_wording(sentence))
  expect hash(sentence) == hash(plain_wording(sentence))
}

test "every byte of a word counts" {
  sentence = "a".repeat(each(1, 31, 32, 33, 64, 65, 100)).into_bytes()
  var other = copy sentence
  other[each(0..other.size)] = 'b'
  expect not is_same(sentence, other) and hash(sentence) != hash(other)
}
