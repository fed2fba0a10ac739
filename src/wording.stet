// A sentence's wording is its words with one space between them, so rewrapping doesn't change it.
part proofs/wording

import masks
import ./overlap

pub const spaces = ascii_set_where(byte => byte.is_space())

pub spec fn wording_of(sentence: [u8]) -> List<u8> { squeezed(sentence.trim(), true) }

// Has one space for each run of them, and none for a run that goes on from before the text.
spec fn squeezed(text: [u8], follows_space: Bool) -> List<u8> {
  decreases text.size
  claim result.size <= text.size

  byte = text.first() else return []
  rest = squeezed(text[1..], byte.is_space())
  if not byte.is_space() { [byte] + rest } else if follows_space { rest } else { [' '] + rest }
}

const lanes = 32

// This is `trim_end`, with no branch on whether there's one space or two.
pub inline fn without_gap(sentence: [u8]) -> [u8] {
  claim result == sentence.trim_end()

  if sentence.size < 3 { return sentence.trim_end() }
  var end = sentence.size - Int(is_space(sentence[sentence.size - 1]))
  end -= Int(is_space(sentence[end - 1]))
  if sentence[end - 1] <= ' ' { sentence.trim_end() } else { sentence[..end] }
}

const space_table: List<Bool> = List.filled_by(256, code => u8(code).is_space())

inline fn is_space(byte: u8) -> Bool {
  claim result == byte.is_space()

  space_table[byte]
}

// This is `trim`.
pub inline fn body_of(sentence: [u8]) -> [u8] {
  claim result == sentence.trim()

  if (sentence.first() else 0) <= ' ' { sentence.trim() } else { without_gap(sentence) }
}

pub fn is_same(first: [u8], second: [u8]) -> Bool {
  claim result == (wording_of(first) == wording_of(second))

  var a = body_of(first), b = body_of(second)
  loop {
    invariant (squeezed(a, true) == squeezed(b, true)) == (wording_of(first) == wording_of(second))

    shared = overlap.head_but_for_spaces(a, b)
    proof comparing(a, b, shared)
    if shared == min(a.size, b.size) { return a.size == b.size }

    // Only a longer gap can explain a difference.
    if shared == 0 or not a[shared - 1].is_space() { return false }
    proof {
      skipping(a[shared..])
      skipping(b[shared..])
    }

    (a, b) = (a[shared..].trim_start(), b[shared..].trim_start())
  }
}

pub fn of(sentence: [u8]) -> List<u8> {
  claim result == wording_of(sentence)

  compacted(sentence.trim())
}

// Hashes the wording. Most sentences have no two spaces in a row, and are hashed where they lie.
pub inline fn hash(sentence: [u8]) -> u32 {
  claim result == hash_of(wording_of(sentence))

  body = body_of(sentence)
  if body.size <= lanes { return hash_short(body) }
  (hashed, has_long_gap) = hash_rows(body)
  proof if not has_long_gap { blurring(body, true) }
  prove has_long_gap or blurred(squeezed(body, true)) == blurred(body)
  if has_long_gap { hash_compacted(body) } else { hashed }
}

// Also returns whether it has two spaces or control characters in a row.
inline fn hash_rows(body: [u8]) -> (u32, Bool) {
  require body.size > lanes
  claim result.0 == long_hash(blurred(body), body[body.size - 1])
  claim result.1 or every i in 1..body.size { body[i - 1] > ' ' or body[i] > ' ' }

  var state = [u32(0); lanes / 4], lowest_pair = [u8(255); lanes], row = [u8(0); lanes]
  rows = (body.size - 1).ceil_div(lanes)
  for index in 0..rows {
    invariant state == state_after(blurred(body), index)
    invariant (any pair in lowest_pair { pair <= ' ' })
      or every i in 1..min(index * lanes + 1, body.size) { body[i - 1] > ' ' or body[i] > ' ' }

    at = min(index * lanes, body.size - 1 - lanes)  // The last row overlaps the one before it.
    bytes = body[at..at + lanes + 1]
    for k in 0..lanes {
      row[k] = if bytes[k].is_space() { ' ' } else { bytes[k] }
      lowest_pair[k] = min(lowest_pair[k], max(bytes[k], bytes[k + 1]))
    }

    prove row == row_at(blurred(body), at)
    state = stirred(state, row)
  }

  has_long_gap = masks.bitmask_x32(k => lowest_pair[k] <= ' ') != 0
  (finish_long(state, body.size, body[body.size - 1]), has_long_gap)
}

inline fn stirred(take state: [u32; lanes / 4], row: [u8; lanes]) -> [u32; lanes / 4] {
  for k in 0..lanes / 4 {
    product = row.load_le32(4 * k) *% 0x9e37_79b1
    state[k] = state[k].rotate_left(7) +% (product ^ (product >> 15))
  }

  state
}

inline fn finish_long(state: [u32; lanes / 4], size: Size, last: u8) -> u32 {
  var row = [u8(0); lanes]
  for k in 0..lanes / 4 { row.store_le32(4 * k, state[k]) }
  finish(row, (u64(size) <<% 8) | u64(last))
}

fn hash_short(body: [u8]) -> u32 {
  claim result == hash_of(squeezed(body, true))

  var row = [u8(0); lanes]
  size = compact(body, edit row)
  row[size..].fill(0)
  prove row == row_at(squeezed(body, true), 0)
  finish(row, u64(size))
}

fn hash_compacted(body: [u8]) -> u32 {
  claim result == hash_of(squeezed(body, true))

  words = compacted(body)
  proof squeezing_twice(body, true)
  if words.size <= lanes { hash_short(words) } else { hash_rows(words).0 }
}

inline fn finish(row: [u8; lanes], extra: u64) -> u32 {
  low = mix(row.load_le64(0) ^ 0xa076_1d64_78bd_642f, row.load_le64(8) ^ 0xe703_7ed1_a0b4_28db)
  high = mix(row.load_le64(16) ^ 0x8ebc_6af0_9c88_c6e3, row.load_le64(24) ^ 0x5899_65cc_7537_4cc3)
  u32(((low ^ high ^ extra) *% 0x9e37_79b9_7f4a_7c15) >> 32)
}

inline fn mix(a: u64, b: u64) -> u64 { (a *% b) ^ a.mul_high(b) }

fn compacted(text: [u8]) -> List<u8> {
  claim result == squeezed(text, true)

  var words = List.filled(text.size, u8(0))
  words.truncate(compact(text, edit words))
  words
}

// Copies the text with one space for each run of them. It has no branch on the bytes.
fn compact(text: [u8], edit out: [u8]) -> Size {
  require out.size >= text.size
  claim result <= text.size and out[..result] == squeezed(text, true)

  var size = 0, was_space = true
  for i, byte in text {
    invariant out[..size] + squeezed(text[i..], was_space) == squeezed(text, true)

    is_blank = is_space(byte)
    out[size] = if is_blank { ' ' } else { byte }
    size += Int(not (is_blank & was_space))
    was_space = is_blank
  }

  size
}

expect is_same("At most\r\n  5 mg.\n\n", "At most 5 mg. ")
expect not is_same("At most 1 000 mg.", "At most 1000 mg.")

table Piece | text: Str {
  one       | "1"
  two       | "2"
  space     | " "
  newline   | "\n"
  tab       | "\t"
}

fn plain_wording(sentence: Str) -> Text { sentence.words().list().join(" ") }

test "the wording is the words, and only it is hashed" (pieces: List<Piece>, others: List<Piece>) {
  (sentence, other) =
    (pieces.map(piece => piece.text).join(""), others.map(piece => piece.text).join(""))
  expect is_same(sentence, plain_wording(sentence))
  expect hash(sentence) == hash(plain_wording(sentence))
  expect of(sentence) == plain_wording(sentence).bytes
  expect without_gap(sentence) == sentence.bytes.trim_end()
    and body_of(sentence) == sentence.bytes.trim()
  expect is_same(sentence, other) == (plain_wording(sentence) == plain_wording(other))
}

test "a gap is found at any offset" {
  (head, tail) = ("a".repeat(each(0..68)), "b".repeat(each(0, 1, 2, 15, 16, 17, 31, 32, 33)))
  sentence = "{head}{each("\n", "\r\n", "\u{1}", "\u{1} ")}{tail}"
  expect is_same(sentence, plain_wording(sentence))
  expect hash(sentence) == hash(plain_wording(sentence))
}

test "every byte of a word counts" {
  sentence = "a".repeat(each(1, 31, 32, 33, 64, 65, 100)).into_bytes()
  var other = copy sentence
  other[each(0..other.size)] = 'b'
  expect not is_same(sentence, other) and hash(sentence) != hash(other)
}

// Sentences with one hash are compared with each other, so many of them would take quadratic time.
test "no two bytes in the same place give one hash, unless both are spaces" {
  var sentence = "a".repeat(each(3, 32, 33, 70)).into_bytes(), hashes = Set<u32>()
  at = each(0..sentence.size)
  for code in 0..256 {
    sentence[at] = u8(code)
    if code == ' ' or not u8(code).is_space() { expect hashes.add(hash(sentence)) }
  }
}
