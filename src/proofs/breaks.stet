// What it means for two sentences to differ only in breaks, and what follows from that.
part of breaks

pub spec fn differ_only_in_breaks(first: [u8], second: [u8]) -> Bool {
  wording_of(first) == wording_of(second) or agree_from(first.trim(), 0, second.trim(), 0)
}

// Whether the texts are the same from these offsets on, but for the size of each gap, and for
// breaks that the other has closed up, or has with a hyphen and any spacing.
spec fn agree_from(a: [u8], i: Int, b: [u8], j: Int) -> Bool {
  decreases (a.size - i) + (b.size - j)

  if not (0 <= i < a.size and 0 <= j < b.size) { return i == a.size and j == b.size }
  (a_next, b_next) = (next_word(a, i + 1), next_word(b, j + 1))
  (a[i] == b[j] and agree_from(a, i + 1, b, j + 1))
    or (a[i].is_space() and b[j].is_space() and agree_from(a, a_next, b, b_next))
    or (a[i] == b[j] and (is_break(a, i) or is_break(b, j)) and agree_from(a, a_next, b, b_next))
    or (is_break(a, i) and not parts_digits(a, i) and agree_from(a, a_next, b, j))
    or (is_break(b, j) and not parts_digits(b, j) and agree_from(a, i, b, b_next))
}

spec fn is_break(text: [u8], at: Int) -> Bool {
  0 < at < text.size
    and text[at] == '-'
    and not text[at - 1].is_space()
    and next_word(text, at + 1) < text.size
    and text[at + 1..next_word(text, at + 1)].count(byte => byte == '\n') == 1
}

spec fn parts_digits(text: [u8], at: Int) -> Bool {
  text.get(at - 1) is some('0'..='9') and text.get(next_word(text, at + 1)) is some('0'..='9')
}

// The first offset from `at` on that has no space.
spec fn next_word(text: [u8], at: Int) -> Int {
  decreases text.size - at
  claim at <= result <= max(at, text.size)
  claim every k in at..result { 0 <= k and text[k].is_space() }
  claim not (0 <= result < text.size and text[result].is_space())

  if 0 <= at < text.size and text[at].is_space() { next_word(text, at + 1) } else { at }
}

// All but the spaces and hyphens, from an offset on.
spec fn letters(text: [u8], at: Int) -> List<u8> {
  decreases text.size - at

  if not (0 <= at < text.size) { return [] }
  if text[at] == '-' or text[at].is_space() {
    letters(text, at + 1)
  } else {
    [text[at]] + letters(text, at + 1)
  }
}

// However the breaks are read, no letter, digit or other mark comes, goes or moves.
pub proof fn breaks_hide_no_letter(a: [u8], i: Int, b: [u8], j: Int) {
  decreases (a.size - i) + (b.size - j)
  claim if agree_from(a, i, b, j) { letters(a, i) == letters(b, j) }

  if 0 <= i < a.size and 0 <= j < b.size {
    (a_next, b_next) = (next_word(a, i + 1), next_word(b, j + 1))
    gaps_have_no_letter(a, i + 1)
    breaks_hide_no_letter(a, i + 1, b, j + 1)
    breaks_hide_no_letter(a, a_next, b, b_next)
    breaks_hide_no_letter(a, a_next, b, j)
    breaks_hide_no_letter(a, i, b, b_next)
  }
}

proof fn gaps_have_no_letter(text: [u8], at: Int) {
  decreases text.size - at
  claim letters(text, at) == letters(text, next_word(text, at))

  if 0 <= at < text.size and text[at].is_space() { gaps_have_no_letter(text, at + 1) }
}
