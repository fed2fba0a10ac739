// Finds the numbers in a sentence, to draw the reader's eye to those that changed.
import unicode

const number_words: Set<List<u8>> = Set.of(
  """
    zero one two three four five six seven eight nine ten eleven twelve thirteen fourteen fifteen
    sixteen seventeen eighteen nineteen twenty thirty forty fifty sixty seventy eighty ninety hundred
    thousand million billion half once twice
    """.words()
    .map(word => copy word.bytes)
)

const openers = ascii_set("([\"'")
const closers = ascii_set(".,;:!?)]\"'")

// A number is a whole word, so it keeps any sign, unit or prefix that's joined to it.
pub fn as_number(word: [u8]) -> [u8]? {
  bare = word.trim_start_chars(openers).trim_end_chars(closers)
  if has_numeral(bare) or letter_runs(bare).words().any(is_number_word) { bare } else { none }
}

pub fn is_like_unit(word: [u8]) -> Bool {
  has_numeral(word) and word.utf8_lossy().char_list().first().map(unicode.is_letter) == true
}

// Returns whether `next` goes on with a number that a sentence's words so far end with.
pub fn goes_on(so_far: [List<u8>], next: [u8]) -> Bool {
  last = so_far.last() else return false
  is_unit =
    is_like_unit(last) and so_far.get(so_far.size - 2) is some(word) and as_number(word) is not none
  as_number(last) is not none
    and as_number(next) is not none
    and last.trim_end_chars(closers) == last
    and next.trim_start_chars(openers) == next
    and not is_unit
    and not is_like_unit(next)
}

// Returns a sentence's words, with those that make one number put together.
pub fn terms_of(sentence: [u8]) -> List<List<u8>> {
  words = sentence.words().map(word => copy word)
  var terms = List<List<u8>>()
  for i, word in words {
    if goes_on(words[..i], word) {
      terms[terms.size - 1].append(concat([" ", word]))
    } else {
      terms.push(word)
    }
  }

  terms
}

// Puts a space for each character that isn't a letter.
fn letter_runs(word: [u8]) -> List<u8> {
  var runs = ""
  for char in word.utf8_lossy().chars {
    runs.push_char(if unicode.is_letter(char) { char } else { ' ' })
  }

  runs.into_bytes()
}

pub fn has_numeral(word: [u8]) -> Bool {
  if word.is_ascii() { return word.any(byte => byte.is_digit()) }

  for char in word.utf8_lossy().chars {
    if unicode.category(char) is :decimal_number | :letter_number | :other_number { return true }
  }

  false
}

pub fn is_number_word(word: [u8]) -> Bool {
  if not (3 <= word.size <= 9) { return false }
  var lower = [u8(0); 9]
  for i, byte in word { lower[i] = byte.lower_ascii() }
  number_words.has(lower[..word.size])
}

// The numbers of two sentences, from the first that differs to the last, with spaces between them.
pub data Difference { before: List<u8>, after: List<u8> }

// Returns none if both have the same numbers in the same order.
pub fn difference(before: [u8], after: [u8]) -> Difference? {
  (olds, news) = (before.words().filter_map(as_number), after.words().filter_map(as_number))
  if olds == news { return none }

  shorter = min(olds.size, news.size)
  var head = 0, tail = 0
  while head < shorter and olds[head] == news[head] { head += 1 }
  while head + tail < shorter and olds[olds.size - 1 - tail] == news[news.size - 1 - tail] {
    tail += 1
  }

  Difference {
    before: olds[head..olds.size - tail].join(" "),
    after: news[head..news.size - tail].join(" "),
  }
}
