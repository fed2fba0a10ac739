// Measures how much of their wording two sentences share.

// A sentence's terms in sorted order, and a bit for each, which rules out most pairs at a glance.
pub type Bag { terms: List<u32>, bits: [u64; 2] }

// Below this percentage, two sentences aren't taken for versions of each other.
pub const threshold = 50

const empty_hash: u64 = 0xcbf2_9ce4_8422_2325
const any_number: u32 = 0

// Passes on a hash of each word, without its ASCII case and punctuation, and whether it has a
// digit.
pub inline fn for_each_word(sentence: [u8], handle: fn(u32, Bool)) {
  var hash = empty_hash, has_digit = false
  for at in 0..=sentence.size {
    byte = if at < sentence.size { sentence[at] } else { ' ' }
    if byte.is_letter() or byte.is_digit() or byte >= 128 {
      hash = (hash ^ u64(byte.lower_ascii())) *% 0x9e37_79b9_7f4a_7c15
      has_digit = has_digit or byte.is_digit()
    } else if byte.is_space() and hash != empty_hash {
      handle(u32(hash >> 32), has_digit)
      (hash, has_digit) = (empty_hash, false)
    }
  }
}

// A number adds a second term that all numbers share. So a row whose every number changed still
// reaches the threshold.
pub fn Bag.new(sentence: [u8]) -> Bag {
  var terms = List<u32>(), bits = [u64(0); 2]
  terms.reserve(sentence.size / 4)
  for_each_word(sentence, (word, has_digit) => {
    terms.push(word)
    if has_digit { terms.push(any_number) }
  })

  terms.sort()
  for term in terms { bits[term >> 31] |= u64(1) << ((term >> 25) & 63) }
  Bag { terms, bits }
}

// Returns the percentage of terms that are in both (Dice's coefficient), if it reaches the
// threshold.
pub fn percent(a: Bag, b: Bag) -> Int? {
  total = a.terms.size + b.terms.size
  if total == 0 or 200 * min(most_shared(a, b), most_shared(b, a)) < threshold * total {
    return none
  }

  score = 200 * count_shared(a.terms, b.terms) / total
  if score >= threshold { score } else { none }
}

// Each bit that only `a` has stands for at least one term that `b` lacks.
fn most_shared(a: Bag, b: Bag) -> Int {
  a.terms.size - (a.bits[0] & ~b.bits[0]).count_ones() - (a.bits[1] & ~b.bits[1]).count_ones()
}

fn count_shared(a: [u32], b: [u32]) -> Int {
  var i = 0, j = 0, shared = 0
  while i < a.size and j < b.size {
    (x, y) = (a[i], b[j])
    shared += Int(x == y)
    i += Int(x <= y)
    j += Int(y <= x)
  }

  shared
}
