// Finds the numbers in a sentence, to draw the reader's eye to those that changed.
import unicode
import ./overlap
import ./wording { spaces, without_gap }

const number_words: Set<List<u8>> = Set.of(
  """
    zero one two three four five six seven eight nine ten eleven twelve thirteen fourteen fifteen
    sixteen seventeen eighteen nineteen twenty thirty forty fifty sixty seventy eighty ninety hundred
    thousand million billion half once twice
    """.words()
    .map(word => copy word.bytes)
)

const openers = ascii_set("([\"'")
const closers = ascii_set(".,;:!?)]\"'")

// A number is a whole word, so it keeps any sign, unit or prefix that's joined to it.
pub fn as_number(word: [u8]) -> [u8]? {
  bare = word.trim_start_chars(openers).trim_end_chars(closers)
  if bare.first() is some('0'..='9') { return bare }
  var is_simple = true
  for byte in bare { is_simple &= (byte | 32) -% 'a' < 26 }
  is_number = if is_simple {
    is_number_word(bare)
  } else {
    has_numeral(bare) or has_number_word(bare)
  }

  if is_number { bare } else { none }
}

// Returns whether a word that counts as a number could be a unit, such as "cm³" or "mmH2O".
pub fn is_like_unit(word: [u8]) -> Bool {
  word.decode_char(0) is some((first, _))
    and unicode.is_letter(first)
    and has_numeral(word[..word.find_in_or_end(spaces)])
}

fn has_numeral(word: [u8]) -> Bool {
  if word.is_ascii() { return word.any(byte => byte.is_digit()) }

  for char in word.utf8_lossy().chars {
    if unicode.category(char) is :decimal_number | :letter_number | :other_number { return true }
  }

  false
}

// Whatever isn't a letter sets a number word apart, as in "two-year", "**two**" and "“two”".
fn has_number_word(word: [u8]) -> Bool {
  var start = 0, at = 0
  while at < word.size {
    (char, size) = word.decode_char(at) else ('?', 1)
    if not unicode.is_letter(char) {
      if is_number_word(word[start..at]) { return true }
      start = at + size
    }

    at += size
  }

  is_number_word(word[start..])
}

// This is true at the index of each number word, and of few other words.
const word_filter: List<Bool> =
  List.filled_by(1024, index => number_words.any(word => filter_index(word) == index))

inline fn filter_index(word: [u8]) -> Int {
  (
    word.size
      + 7 * Int(word[0] & 31)
      + 32 * Int(word[word.size - 2] & 31)
      + 101 * Int(word[word.size - 1] & 31)
  ) & 1023
}

pub fn is_number_word(word: [u8]) -> Bool {
  if not (3 <= word.size <= 9 and word_filter[filter_index(word)]) { return false }
  var lower = [u8(0); 9]
  for i, byte in word { lower[i] = byte.lower_ascii() }
  number_words.has(lower[..word.size])
}

// If two sentences don't have the same numbers in the same order, adds a line for each and returns
// true. A line has the numbers from the first that differs to the last, with spaces between them.
pub fn add_difference(edit out: List<u8>, before: [u8], after: [u8]) -> Bool {
  var head = overlap.head_but_for_spaces(before, after)
  while head > 0 and not before[head - 1].is_space() { head -= 1 }
  (was, now) = (without_gap(before[head..]), without_gap(after[head..]))

  // Most edits change one word.
  (old_word, new_word) = (was[..was.find_in_or_end(spaces)], now[..now.find_in_or_end(spaces)])
  (old_rest, new_rest) = (was[old_word.size..], now[new_word.size..])
  if old_rest.size == new_rest.size
      and overlap.head_but_for_spaces(old_rest, new_rest) == old_rest.size {
    (old_number, new_number) = (as_number(old_word), as_number(new_word))
    if old_number == new_number { return false }
    if (old_number, new_number) is (some(old_one), some(new_one)) {
      add_line(edit out, [old_one])
      add_line(edit out, [new_one])
      return true
    }
  }

  (olds, news) = (was.words().filter_map(as_number), now.words().filter_map(as_number))
  if olds == news { return false }

  shorter = min(olds.size, news.size)
  var first = 0, tail = 0
  while first < shorter and olds[first] == news[first] { first += 1 }
  while first + tail < shorter and olds[olds.size - 1 - tail] == news[news.size - 1 - tail] {
    tail += 1
  }

  add_line(edit out, olds[first..olds.size - tail])
  add_line(edit out, news[first..news.size - tail])
  true
}

inline fn add_line(edit out: List<u8>, numbers: [[u8]]) {
  for i, number in numbers {
    if i > 0 { out.push(' ') }
    out.extend(number)
  }

  out.push('\n')
}
