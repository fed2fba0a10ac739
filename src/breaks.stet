// A break is a hyphen that ends a line inside a sentence and has no space before it, along with the
// spacing up to the next word. It matches "sterilized", "single-use" and "pre- and" alike, though
// those spellings don't match each other.
part proofs/breaks

import unicode
import ./jobs
import ./revision { Revision }
import ./wording { spaces, wording_of }

// If a break's hyphen is at this offset, returns where the next word starts.
pub fn end_of(sentence: [u8], at: Int) -> Size? {
  claim (result is not none) == is_break(sentence, at)
  claim if result is some(end) { end == next_word(sentence, at + 1) }

  if not (0 < at < sentence.size) or sentence[at] != '-' or sentence[at - 1].is_space() {
    return none
  }

  end = sentence.skip(at + 1, spaces)
  is_break = end < sentence.size and sentence[at + 1..end].count(byte => byte == '\n') == 1
  if is_break { end } else { none }
}

pub fn is_in(sentence: [u8]) -> Bool {
  var at = sentence.find_or_end('-')
  while at < sentence.size and end_of(sentence, at) is none {
    at += 1 + sentence[at + 1..].find_or_end('-')
  }

  at < sentence.size
}

// A new sentence that's kept in the old text needn't be read again.
pub fn are_in(before: Revision, after: Revision) -> Bool {
  jobs
    .map(max(before.count(), after.count()), (start, end) => any at in start..end {
      (at < before.count() and is_in(before.sentence(at)))
        or (at < after.count() and after.place(at) < 0 and is_in(after.sentence(at)))
    })
    .has(true)
}

// Returns whether a hyphen between two texts can go without changing a number. Before a numeral
// it's a range's dash or a minus sign, unless it follows a letter that isn't the "e" of "1e-5".
pub fn may_close(head: [u8], tail: [u8]) -> Bool {
  claim if head.last() is some('0'..='9') and tail.first() is some('0'..='9') { not result }

  sign = Int(tail.first() is some('+' | '-'))
  point = Int(tail.get(sign) is some('.' | ','))
  (first, _) = tail.decode_char(sign + point) else return true
  if unicode.category(first) is not :decimal_number | :letter_number | :other_number { return true }
  start = head.find_last_where(byte => byte & 0xc0 != 0x80) else return false
  (last, size) = head.decode_char(start) else return false
  start + size == head.size
    and unicode.is_letter(last)
    and not (last is 'e' | 'E' and head.get(start - 1) is some('0'..='9'))
}

// Returns whether two sentences differ at most in breaks and spacing.
pub fn are_same(first: [u8], second: [u8]) -> Bool {
  claim if result { differ_only_in_breaks(first, second) }
  claim if wording_of(first) == wording_of(second) { result }

  wording.is_same(first, second) or agree(first.trim(), second.trim())
}

fn agree(a: [u8], b: [u8]) -> Bool {
  claim if result { agree_from(a, 0, b, 0) }

  var i = 0, j = 0
  while i < a.size and j < b.size {
    invariant 0 <= i and 0 <= j and if agree_from(a, i, b, j) { agree_from(a, 0, b, 0) }

    (i, j) = match (end_of(a, i), end_of(b, j)) {
      (some(end), none) => (end, past_spelling(a[..i], a[end..], b, j) else return false)
      (none, some(end)) => (past_spelling(b[..j], b[end..], a, i) else return false, end)
      _ if a[i].is_space() and b[j].is_space() => (a.skip(i, spaces), b.skip(j, spaces))
      _ if a[i] == b[j] => (i + 1, j + 1)
      else => return false
    }
  }

  i == a.size and j == b.size
}

// One sentence has a break between `head` and `tail`. Returns where the other goes on after its own
// spelling of that place, which starts `at`.
fn past_spelling(head: [u8], tail: [u8], other: [u8], at: Size) -> Size? {
  // A lone hyphen there may be the one that starts the tail.
  is_lone = not (other.get(at + 1) is some(next) and (next == '-' or next.is_space()))
  if other[at] == '-' and not (tail[0] == '-' and is_lone) { return other.skip(at + 1, spaces) }
  if not other[at - 1].is_space() and may_close(head, tail) { at } else { none }
}
