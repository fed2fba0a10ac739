// Measures how much of their wording two sentences share.

import masks
import ./overlap
import ./wording { without_gap }

// A sentence's terms, and a bit for each, which rules out most pairs at a glance. If there are few,
// `row` has them too. If not, they're sorted.
pub type Bag { terms: List<u32> = [], row: [u32; few] = [0; few], bits: [u64; 2] = [0; 2] }

const few = 32

// Below this percentage, two sentences aren't taken for versions of each other.
pub const threshold = 50

const empty_hash: u64 = 0xcbf2_9ce4_8422_2325
const any_number: u32 = 0

// What a byte does to the hash of its word. Punctuation does nothing.
data Step { factor: u64 = 1, term: u8 = 0, is_space: Bool, is_digit: Bool }

const steps: List<Step> = List.filled_by(256, code => {
  byte = u8(code)
  step = Step { is_space: byte.is_space(), is_digit: byte.is_digit() }
  if not (byte.is_letter() or byte.is_digit() or byte >= 128) { return step }
  Step { ..step, factor: 0x9e37_79b9_7f4a_7c15, term: byte.lower_ascii() }
})

// Adds a hash of each word, without its ASCII case and punctuation. Returns how many have a digit.
// It has no branch on the bytes.
pub fn add_words(edit words: List<u32>, sentence: [u8]) -> Size {
  var hash = empty_hash, has_digit = false, numbers = 0, ended = [u32(0); 256]
  for piece in sentence.chunks(255) {
    var count: u8 = 0
    for byte in piece {
      step = steps[byte]
      ended[count] = u32(hash >> 32)
      count += u8(step.is_space & (hash != empty_hash))
      numbers += Int(step.is_space & has_digit)
      has_digit = (has_digit | step.is_digit) & (not step.is_space)
      kept = u64(step.is_space) -% 1
      hash = (((hash ^ u64(step.term)) *% step.factor) & kept) | (empty_hash & ~kept)
    }

    words.extend(ended[..count])
  }

  if hash != empty_hash { words.push(u32(hash >> 32)) }
  numbers + Int(has_digit)
}

pub fn Bag.new(sentence: [u8]) -> Bag {
  var bag = Bag {}
  bag.refill(sentence)
  bag
}

// A number adds a second term that all numbers share. So a row whose every number changed still
// reaches the threshold.
pub fn Bag.refill(edit self, sentence: [u8]) {
  @terms.clear()
  numbers = add_words(edit @terms, sentence)
  @terms.grow_by(numbers, any_number)
  if @terms.size > few { @terms.sort() } else { @row[..@terms.size].copy_from(@terms) }

  var low: u64 = 0, high: u64 = 0
  for term in @terms {
    low |= u64(~term >> 31) << ((term >> 25) & 63)
    high |= u64(term >> 31) << ((term >> 25) & 63)
  }

  @bits = [low, high]
}

// Returns a percentage that the two share at least, which is near the true one for most small
// edits. It counts the words that they start and end with, against the most that the rest could
// amount to.
pub inline fn least_percent(first: [u8], second: [u8]) -> Int {
  (a, b) = (without_gap(first), without_gap(second))
  head = overlap.head_but_for_spaces(a, b)
  tail = overlap.tail_but_for_spaces(a[head..], b[head..])

  // Each middle has one word more than it has spaces, and a word is at most two terms. Of the words
  // that start in the head, the last may reach into the middle.
  words = max(count_words(a[..head]) - 1, 0) + count_words(a[a.size - tail..])
  middles = count_spaces(a[head..a.size - tail]) + count_spaces(b[head..b.size - tail]) + 2
  numbers = Int(has_digit_beside(a, head) & has_digit_beside(b, head))
  100 * (words + numbers) / (words + middles)
}

inline fn has_digit_beside(text: [u8], at: Size) -> Bool {
  (text.get(at) is some('0'..='9')) | (text.get(at - 1) is some('0'..='9'))
}

inline fn count_spaces(text: [u8]) -> Int { text.count(byte => byte.is_space()) }

// Counts the letters and digits that follow a space.
inline fn count_words(text: [u8]) -> Int {
  var count = 0
  if text.size <= 32 {
    for at in 1..text.size { count += Int(starts_word(text[at - 1], text[at])) }
    return count
  }

  for start in 0..text.size - 1 by 32 {
    at = min(start, text.size - 33)  // The last row overlaps the one before it.
    row = text[at..at + 33]
    count += (masks.bitmask_x32(k => starts_word(row[k], row[k + 1])) >> (start - at)).count_ones()
  }

  count
}

inline fn starts_word(previous: u8, byte: u8) -> Bool {
  previous.is_space() & (((byte | 32) -% 'a' < 26) | (byte -% '0' < 10))
}

// Returns the percentage of terms that are in both (Dice's coefficient), if it reaches the
// threshold.
pub inline fn percent(a: Bag, b: Bag) -> Int? {
  total = a.terms.size + b.terms.size
  if total == 0 or 200 * min(most_shared(a, b), most_shared(b, a)) < threshold * total {
    return none
  }

  score = 200 * count_shared(a, b) / total
  if score >= threshold { score } else { none }
}

// Each bit that only `a` has stands for at least one term that `b` lacks.
inline fn most_shared(a: Bag, b: Bag) -> Int {
  a.terms.size - (a.bits[0] & ~b.bits[0]).count_ones() - (a.bits[1] & ~b.bits[1]).count_ones()
}

simd fn count_shared(a: Bag, b: Bag) -> Int {
  if a.terms.size <= few { return count_in_row(a, b.terms) }
  if b.terms.size <= few { return count_in_row(b, a.terms) }
  count_sorted(a.terms, b.terms)
}

// Each term crosses off one that's like it in the bag's row.
inline fn count_in_row(bag: Bag, terms: [u32]) -> Int {
  var left = u32((u64(1) << bag.terms.size) - 1)
  for term in terms {
    alike = masks.bitmask_x32(k => bag.row[k] == term) & left
    left ^= alike & (0 -% alike)
  }

  bag.terms.size - left.count_ones()
}

fn count_sorted(a: [u32], b: [u32]) -> Int {
  var i = 0, j = 0, shared = 0
  while i < a.size and j < b.size {
    (x, y) = (a[i], b[j])
    shared += Int(x == y)
    i += Int(x <= y)
    j += Int(y <= x)
  }

  shared
}
