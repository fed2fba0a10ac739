// Lemmas about the lines of a report.
part of format

// A report can be read in parts, if each starts a line and has no rows before its first heading.
pub proof fn parts_join(first: [u8], entry: Entry, second: [u8]) {
  require ends_line(first)
  decreases first.size
  claim if changes_in(first, entry) is some(a) and changes_in(second, Entry {}) is some(b) {
    changes_in(first + second, entry) == a.plus(b)
  }

  if first.size == 0 {
    follows_any_entry(second, entry)
    return
  }

  line_stays_first(first, second)
  line = first_line(first).trim()
  if (if is_row(line) { with_row(entry, line) } else { heading(line) }) is some(next) {
    parts_join(later_lines(first), next, second)
  }
}

pub proof fn header_stays(first: [u8], second: [u8]) {
  require ends_line(first)
  claim if header(first) is some(read) {
    ends_line(read.body) and header(first + second) == Header { ..read, body: read.body + second }
  }

  if header(first) is not none {
    line_stays_first(first, second)
    line_stays_first(later_lines(first), second)
  }
}

proof fn line_stays_first(first: [u8], second: [u8]) {
  require first.size > 0, ends_line(first)
  claim (first + second).find_or_end('\n') == first.find_or_end('\n')
  claim first_line(first + second) == first_line(first)
  claim later_lines(first + second) == later_lines(first) + second
  claim ends_line(later_lines(first))
}

proof fn follows_any_entry(text: [u8], entry: Entry) {
  decreases text.size
  claim if changes_in(text, Entry {}) is some(own) {
    changes_in(text, entry) == entry.changes().plus(own)
  }

  if text.size > 0 { follows_any_entry(later_lines(text), entry) }
}

// What a comment or a row means, if it's indented just as `compare` writes it.
pub proof fn usual_line(text: [u8], entry: Entry) {
  require text.size >= 4, text[0] == ' ', text[1] == ' ', text[3] == ' '

  end = text[4..].find_or_end('\n')
  claim if text[2] == '#' {
    changes_in(text, entry) == changes_in(later_lines(text), entry)
  }

  claim if text[2] is '=' | '-' | '+'
      and 4 + end < text.size
      and unquoted(text[4..][..end]) is some(added)
      and with_text(entry, text[2], added) is some(longer) {
    changes_in(text, entry) == changes_in(text[5 + end..], longer)
  }
}

// Whether a text is just a place with this offset, or is empty if there's none.
pub spec fn is_place(text: [u8], side: [u8], offset: Int?) -> Bool {
  at = offset else return text.size == 0
  text.size > 0
    and text.find_or_end(')') == text.size - 1
    and (every byte in text { byte != '\n' })
    and text.starts_with(side)
    and place(text, side).0 == at
}

pub proof fn usual_place(text: [u8], side: [u8], middle: Int, offset: Int) {
  require side.size <= middle, middle + 8 <= text.size, text[..side.size] == side
  require side == " old line ".bytes or side == " new line ".bytes
  require every i in side.size..middle { '0' <= text[i] <= '9' }
  require text[middle..middle + 7] == " (byte ".bytes, text[text.size - 1] == ')'
  require text[middle + 7..text.size - 1].parse_digits(10) == offset, offset <= 1 << 56
  claim is_place(text, side, offset)

  inside = text[..text.size - 1]

  prove every i in 0..inside.size { text[i] != ')' and text[i] != '\n' }
}

proof fn place_before(text: [u8], side: [u8], offset: Int, rest: [u8]) {
  require is_place(text, side, offset)
  claim place(text + rest, side) == (offset, rest)
}

pub proof fn usual_heading(
  text: [u8],
  colon: Int,
  middle: Int,
  end: Int,
  old_at: Int?,
  new_at: Int?,
) {
  require 0 <= colon < middle <= end < text.size, colon + 1 < end
  require '0' <= text[0] <= '9', text[colon] == ':', text[end] == '\n'
  require every k in 0..colon { text[k] != ':' and text[k] != '\n' }
  require is_place(text[colon + 1..middle], " old line ".bytes, old_at)
  require is_place(text[middle..end], " new line ".bytes, new_at)
  claim later_lines(text) == text[end + 1..]
  claim not is_row(first_line(text).trim())
  claim heading(first_line(text).trim()) == Entry { old_at, new_at }

  (line, was, now) = (text[..end], text[colon + 1..middle], text[middle..end])
  prove text.find_or_end('\n') == end
  prove line.trim() == line
  prove line.find(':') == colon
  if old_at is some(at) {
    place_before(was, " old line ".bytes, at, now)
  } else {
    prove now[1] == 'n' and was + now == now
    prove place(now, " old line ".bytes) == (none, now)
  }

  if new_at is some(at) { place_before(now, " new line ".bytes, at, []) }
}
