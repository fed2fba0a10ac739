// A break is a hyphen that ends a line inside a sentence and has no space before it.
import unicode
import ./numbers { has_numeral }
import ./wording

// Returns the sentence's words, with a line feed after each break's hyphen and a space in each
// other gap.
pub fn marked(sentence: [u8]) -> List<u8> {
  var text = List<u8>(), gap = List<u8>()
  for byte in sentence.trim() {
    if byte.is_space() {
      gap.push(byte)
      continue
    }

    if not gap.is_empty() {
      is_break = text.last_items(2) is [before, '-']
        and not before.is_space()
        and gap.split('\n').count() == 2
      text.push(if is_break { '\n' } else { ' ' })
    }

    text.push(byte)
    gap.clear()
  }

  text
}

// Whether a hyphen between these may be part of a number's value.
pub fn is_in_number(head: [u8], tail: [u8]) -> Bool {
  var start = 0
  for marks in ["+-", ".,"] {
    if tail.get(start) is some(byte) and marks.bytes.has(byte) { start += 1 }
  }

  next = tail[start..].first_items(4).utf8_lossy().char_list().first() else return false
  before = head.last_items(5).utf8_lossy().char_list()
  has_numeral("{next}")
    and (before.last().map(unicode.is_letter) != true
      or before.last_items(2) is ['0'..='9', 'e' | 'E'])
}

pub fn are_same(a: [u8], b: [u8]) -> Bool {
  wording.is_same(a, b) or agree(marked(a), 0, marked(b), 0)
}

// Tries each spelling of each break.
fn agree(a: [u8], a_start: Size, b: [u8], b_start: Size) -> Bool {
  var i = a_start, j = b_start
  while not a[i..].starts_with("-\n") and not b[j..].starts_with("-\n") {
    if i == a.size or j == b.size or a[i] != b[j] { return i == a.size and j == b.size }
    (i, j) = (i + 1, j + 1)
  }

  if not a[i..].starts_with("-\n") { return agree(b, j, a, i) }
  for spelling in ["-\n", "- ", "-"] {
    if b[j..].starts_with(spelling) and agree(a, i + 2, b, j + spelling.size) { return true }
  }

  not ["-\n", "- ", "--"].any(dash => b[j..].starts_with(dash))
    and not b[j - 1].is_space()
    and not is_in_number(a[..i], a[i + 2..])
    and agree(a, i + 2, b, j)
}
