// Cuts a text into sentences. Each keeps the space that follows it, so that together they are the
// whole text.
//
// A doubtful break isn't taken. If "at most approx. 5 mg" were cut in two, its first half could be
// reported as moved while the number changed in the second.
import unicode
import ./clauses { as_numbering, follows, unpunctuated }
import ./markers

const spaces = ascii_set_where(byte => byte.is_space())
const stops = ascii_set(".!?")
const stops_or_newline = ascii_set(".!?\n")
const byte_order_mark = "\u{feff}"

// Words whose period doesn't end a sentence, even before a capital. Each is packed into a number.
const abbreviations: List<u64> = """
  approx art ca cat cf ch co corp dr eq eur fig figs inc incl ltd max min mr mrs no nos nr para ph
  prof ref resp rev sec sect std tab ver vol vs
  """.words()
  .map(word => word.bytes.load_le64_padded())

// Returns the offset at which each sentence starts, and then the size of the text. Any space or
// byte-order mark before the first sentence is a piece of its own.
pub fn bounds(text: [u8]) -> List<Size> {
  var starts: List<Size> = [0]
  var at =
    text.skip(if text.starts_with(byte_order_mark) { byte_order_mark.size } else { 0 }, spaces)
  if 0 < at < text.size { starts.push(at) }

  while at < text.size {
    at += first_sentence_size(text[at..])
    if at < text.size { starts.push(at) }
  }

  if not text.is_empty() { starts.push(text.size) }
  starts
}

// Only a gap that follows a stop or holds a newline can end a sentence, so the search skips to
// those.
fn first_sentence_size(text: [u8]) -> Size {
  var at = 0, line_start = 0, item = markers.read(text)
  var line_marker = item
  loop {
    mark = at + text[at..].find_in_or_end(stops_or_newline)
    if mark == text.size { return text.size }

    gap_start = if text[mark] == '\n' { mark } else { skip_closers(text, mark + 1) }
    at = text.skip(gap_start, spaces)
    if at == gap_start { continue }

    newlines = text[gap_start..at].count(byte => byte == '\n')
    if newlines >= 2 { return at }
    if newlines == 0 and line_marker is some(:row) { continue }

    // The period of a line's "4.2." belongs to the marker.
    word = last_word(text[..gap_start])
    is_marker = word.size == gap_start - line_start and line_marker is not none
    has_stopped = not is_marker and is_final_word(word)
    if has_stopped and starts_with_capital(text[at..]) and not is_label(text[..gap_start], word) {
      return at
    }

    if newlines == 0 { continue }

    if item is some(:row) { return at }
    (line_start, line_marker) = (at, markers.read(text[at..]))
    if starts_clause(text[..at], text[at..]) { return at }
    next = line_marker else continue
    has_paused = has_stopped or word.ends_with(":") or word.ends_with(";")
    if starts_item(next, text[at..], item, has_paused) { return at }
    if next is not :row { item = next }
  }
}

fn numbering_with_period(line: [u8]) -> List<u8>? {
  word = try line.words().first()
  if word.has('.') { as_numbering(word) } else { none }
}

// The rule for a line that opens with "2." or "2.1". `sentence` is all that comes before the line.
fn starts_clause(sentence: [u8], line: [u8]) -> Bool {
  numbering = numbering_with_period(line) else return false
  word = last_word(sentence)
  name = unpunctuated(word)
  if word.ends_with(name) and name.lower_ascii().utf8_lossy() is "section" | "clause" {
    return false
  }

  rest = line[line.find_in_or_end(spaces)..]
  gap = rest[..rest.size - rest.trim_start().size]
  earlier = sentence.split('\n').filter_map(each => as_numbering(try each.words().first()))
  Int(word.ends_with(":") or word.ends_with(";") or is_final_word(word))
      + Int(starts_with_capital(rest.trim_start()) and gap.split('\n').count() <= 2)
      + Int(earlier.last() is some(last) and follows(numbering, last))
    >= 2
}

// Decides whether a line that starts with a marker is a new item, or the rest of a wrapped sentence
// as in "at most\n2.5 mg". `current` is the latest marker of the sentence so far.
fn starts_item(
  next: markers.Marker,
  line: [u8],
  current: markers.Marker?,
  has_paused: Bool,
) -> Bool {
  match next {
    :row if line[0] == '|' => true
    :row | :bullet => has_paused or current is not none
    :number(_) | :clause => (current is some(marker) and next.follows(marker))
      or (has_paused
        and numbering_with_period(line) is none
        and starts_with_capital(line[line.skip(line.find_in_or_end(spaces), spaces)..]))
  }
}

fn skip_closers(text: [u8], start: Size) -> Size {
  var at = start
  while text.decode_char(at) is some((char, size)) and is_closer(char) { at += size }
  at
}

fn is_closer(char: Char) -> Bool { char is ')' | ']' | '"' | '\'' | '”' | '’' | '»' }
fn is_opener(char: Char) -> Bool { char is '(' | '[' | '"' | '\'' | '“' | '‘' | '«' | '„' }

fn skip_openers(text: [u8]) -> Size {
  var at = 0
  while text.decode_char(at) is some((char, size)) and is_opener(char) { at += size }
  at
}

// A letter of a script that has no capitals counts as one.
pub fn starts_with_capital(text: [u8]) -> Bool {
  if text.first() is some('A'..='Z') { return true }
  (char, _) = text.decode_char(skip_openers(text)) else return false
  unicode.is_letter(char) and not unicode.is_lower(char)
}

fn last_word(text: [u8]) -> [u8] {
  var end = text.size
  while end > 0 and text[end - 1].is_space() { end -= 1 }
  var start = end
  while start > 0 and not text[start - 1].is_space() { start -= 1 }
  text[start..end]
}

// Returns whether a word ends with a stop that isn't an abbreviation's.
fn is_final_word(word: [u8]) -> Bool {
  stop = word.find_last_where(byte => stops.has(byte)) else return false
  if skip_closers(word, stop + 1) < word.size { return false }
  word[stop] != '.' or not is_abbreviation(word[skip_openers(word)..stop])
}

// Returns whether the sentence so far, whose last word is `word`, is only a label such as "A.2.",
// "Table 3." or "II.".
fn is_label(sentence: [u8], word: [u8]) -> Bool {
  (head, some(tail)) = word.cut_last('.') else return false
  name = head[skip_openers(head)..]
  is_label_mark(name) and skip_closers(tail, 0) == tail.size and sentence.words().get(2) is none
}

// Returns whether a word has a digit, or is one capital letter, or is made of I, V and X.
fn is_label_mark(word: [u8]) -> Bool {
  if has_digit(word) { return true }
  (first, size) = word.decode_char(0) else return false
  (size == word.size and unicode.is_upper(first)) or word.all(byte => byte is 'I' | 'V' | 'X')
}

fn has_digit(word: [u8]) -> Bool {
  if word.is_ascii() { return word.any(byte => byte.is_digit()) }
  word.utf8_lossy().chars.any(char => unicode.category(char) is :decimal_number)
}

// The word comes without its last period.
fn is_abbreviation(word: [u8]) -> Bool {
  if word.size > 8 { return false }
  if word.size >= 3 and word[word.size - 2] == '.' and word[word.size - 1].is_letter() {
    return word[word.size - 3].is_letter()  // As in "e.g." and "U.S."
  }

  var packed: u64 = 0
  for i, byte in word { packed |= u64(byte.lower_ascii()) << (8 * i) }
  abbreviations.has(packed)
}
