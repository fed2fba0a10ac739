// Cuts a text into sentences. Each keeps the space that follows it, so that together they are the
// whole text.
//
// A doubtful break isn't taken. If "at most approx. 5 mg" were cut in two, its first half could be
// reported as moved while the number changed in the second.
import masks
import unicode
import ./line_starts { LineStart }
import ./marks { Marks }
import ./revision
import ./roles
import ./wording { spaces, wording_of }

const stops = ascii_set(".!?")
const stops_or_newline = ascii_set(".!?\n")
const byte_order_mark = "\u{feff}"

// Words whose period doesn't end a sentence, even before a capital. Each is packed into a number.
const abbreviations: List<u64> = """
  approx art ca cat cf ch co corp dr eq eur fig figs inc incl ltd max min mr mrs no nos nr para ph
  prof ref resp rev sec sect std tab ver vol vs
  """.words()
  .map(word => word.bytes.load_le64_padded())

// Part of a text, from the start of one sentence to the start of another. `text` goes on for two
// words after its `size`, if there are any, since no rule looks further ahead.
pub data Block { text: [u8], size: Size, is_first: Bool } where size <= text.size

pub spec fn Block.bytes(self) -> List<u8> { @text[..@size] }

// Sentence i of a block ends at ends[i], and the block has lines[i] newlines before that.
pub data Cut { ends: List<Size> = [], lines: List<Size> = [] }

// Whether the sentences are all of `size` bytes, in order, and none is empty.
pub spec fn Cut.covers(self, size: Int) -> Bool {
  (@ends.last() else 0) == size
    and (every end in @ends { 0 < end <= size })
    and @ends.strictly_sorted((a, b) => a < b)
}

pub spec fn Cut.sentence(self, text: [u8], at: Int) -> [u8] {
  require 0 <= at < @ends.size

  revision.piece(text, if at == 0 { 0 } else { @ends[at - 1] }, @ends[at])
}

pub spec fn Cut.wordings(self, text: [u8]) -> List<List<u8>> {
  range_list(0, @ends.size).map(at => wording_of(@sentence(text, at)))
}

pub inline fn Cut.start(self, at: Int) -> Size {
  if at == 0 { 0 } else { @ends[at - 1] }
}

// Any space or byte-order mark before a text's first sentence is a piece of its own.
pub simd fn cut(block: Block) -> Cut {
  claim result.covers(block.size)

  Block { text, size, is_first } = block
  marks = Marks(text, size)
  var found = Cut {}, next = 0
  var at = if is_first { min(margin_size(text), size) } else { 0 }
  found.ends.reserve(size / 64)
  if at > 0 { found.ends.push(at) }
  while at < size {
    invariant at <= size and found.covers(at)  // The sentences so far end right here.

    end = if starts_row(text[at..]) {
      text.skip(at + text[at..].find_or_end('\n'), spaces)
    } else {
      while marks.offsets[next] < at { next += 1 }
      ordinary_end(text, at, marks.offsets[next]) else (at + first_sentence_size(text[at..]))
    }

    at = min(end, size)  // A block's end is a sentence's.
    next += Int(marks.offsets[next] < at)
    found.ends.push(at)
  }

  found.lines = found.ends.map(end => marks.newlines_before(end))
  found
}

fn margin_size(text: [u8]) -> Size {
  text.skip(if text.starts_with(byte_order_mark) { byte_order_mark.size } else { 0 }, spaces)
}

// Returns whether there's space before a text's first word, after any byte-order mark.
pub fn starts_with_space(text: [u8]) -> Bool {
  text[..margin_size(text)].any(byte => byte.is_space())
}

inline fn starts_row(text: [u8]) -> Bool {
  text[0] == '|' or (text[0] == '#' and line_starts.read(text).kind is :heading)
}

// Nearly every sentence ends at its first mark, which is a stop after three words or more. Returns
// none if that's in any doubt.
inline fn ordinary_end(text: [u8], start: Size, mark: Size) -> Size? {
  claim if result is some(end) { end > mark }

  if mark < 16 or mark + 33 > text.size { return none }
  (head, around) = (text[start..start + 32], text[mark - 16..mark + 18])

  gap = (~masks.bitmask_x16(k => around[k + 17].is_space())).trailing_zeros()
  newlines = u32(masks.bitmask_x16(k => around[k + 17] == '\n')) & ((u32(1) << gap) - 1)

  blanks = masks.bitmask_x32(k => head[k].is_space())
  later_words = u64((blanks <<% 1) & ~blanks) & ((u64(1) << min(mark - start, 32)) - 1)

  letters = (~masks.bitmask_x16(k => (around[k] | 32) -% 'a' < 26)).leading_zeros()
  word = (around.load_le64(8) | 0x2020_2020_2020_2020) >> (64 - 8 * letters.clamp(1, 8))
  may_be_abbreviation = abbreviation_filter[filter_index(word)] | (around[15] == 0)

  has_stopped = (later_words.count_ones() >= 2) & (not may_be_abbreviation)
  has_ended = (newlines.count_ones() >= 2) | (has_stopped & (around[17 + gap] -% 'A' < 26))
  if has_ended & (around[16] != '\n') & (gap > 0) & (gap < 16) { mark + 1 + gap } else { none }
}

// This is true at the index of each abbreviation, and of few other words.
const abbreviation_filter: List<Bool> =
  List.filled_by(4096, index => abbreviations.any(word => filter_index(word) == index))

inline fn filter_index(word: u64) -> Int { Int((word *% 0x9e37_79b9_7f4a_7c15) >> 52) }

// This is for a sentence that isn't a heading or a row. Only a gap that follows a stop or holds a
// newline can end it, so the search skips to those.
fn first_sentence_size(text: [u8]) -> Size {
  claim result > 0 or text.is_empty()

  var at = 0, line_at = 0, lines = Lines {}
  lines.add(line_starts.read(text))
  loop {
    mark = at + text[at..].find_in_or_end(stops_or_newline)
    if mark == text.size { return text.size }

    is_stop = text[mark] != '\n'
    gap_start = if is_stop { skip_closers(text, mark + 1) } else { mark }
    at = text.skip(gap_start, spaces)
    if at == gap_start { continue }

    newlines = text[gap_start..at].count(byte => byte == '\n')
    if newlines >= 2 { return at }
    if newlines == 0 and lines.last.kind is :row | :heading { continue }

    // The period of a line's "4.2." belongs to the marker.
    word = last_word(text[..gap_start])
    is_marker = word.size == gap_start - line_at and lines.last.is_marker()
    has_stopped = is_stop and not is_marker and is_final_word(word)
    if has_stopped and starts_with_capital(text[at..]) and not is_label(text[..gap_start], word) {
      return at
    }

    if newlines == 0 { continue }

    start = line_starts.read(text[at..])
    if lines.end_before(Line { start, rest: text[at + start.word.size..] }, word, has_stopped) {
      return at
    }

    lines.add(start)
    line_at = at
  }
}

// How the lines of a sentence have started so far: the last one, the last that was marked as an
// item or a clause, and the last that had a numbering. Each is plain if there's none.
data Lines {
  last: LineStart = LineStart {},
  last_marked: LineStart = LineStart {},
  last_numbered: LineStart = LineStart {},
}

inline fn Lines.add(edit self, start: LineStart) {
  from start

  @last = start
  if start.is_marker() and start.kind is not :row | :heading { @last_marked = start }
  if start.kind is :numbering | :bare_numbering { @last_numbered = start }
}

// A line's start, and all the text after that.
data Line { start: LineStart, rest: [u8] }

// Decides whether the next line starts a sentence, or is the rest of a wrapped one. `word` ends the
// line before it.
inline fn Lines.end_before(self, next: Line, word: [u8], has_stopped: Bool) -> Bool {
  if next.start.counts_up_from(@last_marked) { return true }
  has_paused = has_stopped or ends_with_pause(word)
  match next.start.kind {
    :plain | :bare_numbering => false
    :row => true
    :heading | :bullet => has_paused or @last_marked.is_marker()
    :item => has_paused and starts_with_capital(next.rest.trim_start())
    :numbering => @has_two_signs(next, word) and not roles.is_bare_section_or_clause(word)
  }
}

// README.md's rule for a line that opens with a numbering, which may be a new clause or a wrapped
// quantity, as in "at most\n2.5 mg". Any one sign of a clause could be chance, so it takes two.
fn Lines.has_two_signs(self, next: Line, word: [u8]) -> Bool {
  gap = next.rest.skip(0, spaces)
  signs = [
    is_final_word(word) or ends_with_pause(word),
    starts_with_capital(next.rest[gap..]) and next.rest[..gap].count(byte => byte == '\n') < 2,
    next.start.follows(@last_numbered),
  ]

  signs.count(holds => holds) >= 2
}

fn ends_with_pause(word: [u8]) -> Bool { word.ends_with(":") or word.ends_with(";") }

fn skip_closers(text: [u8], start: Size) -> Size {
  var at = start
  while text.decode_char(at) is some((char, size)) and is_closer(char) { at += size }
  at
}

fn is_closer(char: Char) -> Bool { char is ')' | ']' | '"' | '\'' | '”' | '’' | '»' }
fn is_opener(char: Char) -> Bool { char is '(' | '[' | '"' | '\'' | '“' | '‘' | '«' | '„' }

fn skip_openers(text: [u8]) -> Size {
  var at = 0
  while text.decode_char(at) is some((char, size)) and is_opener(char) { at += size }
  at
}

// A letter of a script that has no capitals counts as one.
pub fn starts_with_capital(text: [u8]) -> Bool {
  if text.first() is some('A'..='Z') { return true }
  (char, _) = text.decode_char(skip_openers(text)) else return false
  unicode.is_letter(char) and not unicode.is_lower(char)
}

pub fn last_word(text: [u8]) -> [u8] {
  var end = text.size
  while end > 0 and text[end - 1].is_space() { end -= 1 }
  var start = end
  while start > 0 and not text[start - 1].is_space() { start -= 1 }
  text[start..end]
}

// Returns whether a word ends with a stop that isn't an abbreviation's.
fn is_final_word(word: [u8]) -> Bool {
  stop = word.find_last_where(byte => stops.has(byte)) else return false
  if skip_closers(word, stop + 1) < word.size { return false }
  word[stop] != '.' or not is_abbreviation(word[skip_openers(word)..stop])
}

// Returns whether the sentence so far, whose last word is `word`, is only a label such as "A.2.",
// "Table 3." or "II.".
fn is_label(sentence: [u8], word: [u8]) -> Bool {
  (head, some(tail)) = word.cut_last('.') else return false
  name = head[skip_openers(head)..]
  is_label_mark(name) and skip_closers(tail, 0) == tail.size and sentence.words().get(2) is none
}

// Returns whether a word has a digit, or is one capital letter, or is made of I, V and X.
fn is_label_mark(word: [u8]) -> Bool {
  if has_digit(word) { return true }
  (first, size) = word.decode_char(0) else return false
  (size == word.size and unicode.is_upper(first)) or word.all(byte => byte is 'I' | 'V' | 'X')
}

fn has_digit(word: [u8]) -> Bool {
  if word.is_ascii() { return word.any(byte => byte.is_digit()) }
  word.utf8_lossy().chars.any(char => unicode.category(char) is :decimal_number)
}

// The word comes without its last period.
fn is_abbreviation(word: [u8]) -> Bool {
  if word.size > 8 { return false }
  if word.size >= 3 and word[word.size - 2] == '.' and word[word.size - 1].is_letter() {
    return word[word.size - 3].is_letter()  // As in "e.g." and "U.S."
  }

  var packed: u64 = 0
  for i, byte in word { packed |= u64(byte.lower_ascii()) << (8 * i) }
  abbreviations.has(packed)
}
