// Says what a report means, in words for claims to use. None of this is built or run, and it shares
// no code with what reads and writes reports.
part proofs/format, proofs/splicing

import xxh

// Returns the text that a report gives when it's applied to the old one, or none if it gives none.
// Its header has to name both texts.
pub spec fn applied(old_text: [u8], report: [u8]) -> List<u8>? {
  Header { old_name, new_name, body } = try header(report)
  new_text = try (try changes_in(body, Entry {})).applied_to(old_text)
  if old_name == name_of(old_text) and new_name == name_of(new_text) { new_text } else { none }
}

// A text's size and checksum.
pub spec fn name_of(text: [u8]) -> List<u8> {
  "{text.size} bytes, xxh64 {xxh.xxh64_spec(text, 0).hex(16)}".bytes
}

// `body` is the rest of the report.
pub spec data Header { old_name: List<u8>, new_name: List<u8>, body: List<u8> }

pub spec fn header(report: [u8]) -> Header? {
  if header_line(report) != "clausediff report 1".bytes { return none }
  second = later_lines(report)
  third = later_lines(second)
  Header {
    old_name: try header_line(second).strip_prefix("old: ".bytes),
    new_name: try header_line(third).strip_prefix("new: ".bytes),
    body: later_lines(third),
  }
}

// A line may end with CR LF.
pub spec fn header_line(text: [u8]) -> [u8] {
  line = first_line(text)
  if line.size < text.size and line.last() == '\r' { line[..line.size - 1] } else { line }
}

// Some text, and the offset at which it belongs.
pub spec data Splice { at: Int, text: List<u8> }

pub spec fn Splice.end(self) -> Int { @at + @text.size }

spec fn Splice.is_before(self, other: Splice) -> Bool {
  @at < other.at or (@at == other.at and @text.size < other.text.size)
}

// What a report cuts out of the old text, and what it puts into the new one.
pub spec data Changes { cuts: List<Splice> = [], puts: List<Splice> = [] }

pub spec fn Changes.before(self, later: Changes?) -> Changes? { @plus(try later) }

pub spec fn Changes.plus(self, later: Changes) -> Changes {
  Changes { cuts: @cuts + later.cuts, puts: @puts + later.puts }
}

// The cuts come out of the old text, and what's kept fills the gaps around the puts. Returns none
// if a cut isn't in the old text, or if two changes overlap or a put lies beyond the end.
pub spec fn Changes.applied_to(self, old_text: [u8]) -> List<u8>? {
  with_puts(try without_cuts(old_text, in_order(@cuts)), in_order(@puts))
}

pub spec fn without_cuts(text: [u8], cuts: [Splice]) -> List<u8>? {
  decreases cuts.size

  last = cuts.last() else return text
  if not appears_at(text, last.text, last.at) { return none }
  (try without_cuts(text[..last.at], cuts[..cuts.size - 1])) + text[last.end()..]
}

pub spec fn with_puts(kept: [u8], puts: [Splice]) -> List<u8>? {
  decreases puts.size

  last = puts.last() else return kept
  split = kept_before(puts, puts.size - 1)
  if not (0 <= split <= kept.size) { return none }
  (try with_puts(kept[..split], puts[..puts.size - 1])) + last.text + kept[split..]
}

// How many of the bytes before a splice aren't in an earlier one.
pub spec fn kept_before(splices: [Splice], index: Int) -> Int {
  require 0 <= index < splices.size

  splices[index].at - total_size(splices[..index])
}

pub spec fn total_size(splices: [Splice]) -> Int { splices.sum(splice => splice.text.size) }

// A report may list its changes in any order.
pub spec fn in_order(splices: [Splice]) -> List<Splice> {
  decreases splices.size

  last = splices.last() else return []
  inserted(in_order(splices[..splices.size - 1]), last)
}

spec fn inserted(sorted: [Splice], splice: Splice) -> List<Splice> {
  decreases sorted.size

  if sorted.last() is some(last) and splice.is_before(last) {
    return inserted(sorted[..sorted.size - 1], splice) + [last]
  }

  sorted + [splice]
}

// A heading's places, and the rows so far on each side. Before any heading, there are no places.
pub spec data Entry {
  old_at: Int? = none,
  new_at: Int? = none,
  cut: List<u8> = [],
  put: List<u8> = [],
}

pub spec fn Entry.changes(self) -> Changes {
  Changes {
    cuts: if @old_at is some(at) { [Splice { at, text: @cut }] } else { [] },
    puts: if @new_at is some(at) { [Splice { at, text: @put }] } else { [] },
  }
}

pub spec fn first_line(text: [u8]) -> [u8] { text[..text.find_or_end('\n')] }

pub spec fn later_lines(text: [u8]) -> [u8] { text[min(text.find_or_end('\n') + 1, text.size)..] }

pub spec fn ends_line(text: [u8]) -> Bool { text.size == 0 or text[text.size - 1] == '\n' }

// Returns the changes in some lines that follow an entry, or none if a line can't be read.
pub spec fn changes_in(text: [u8], entry: Entry) -> Changes? {
  decreases text.size

  if text.size == 0 { return entry.changes() }
  line = first_line(text).trim()
  if is_row(line) {
    return changes_in(later_lines(text), try with_row(entry, line))
  }

  entry.changes().before(changes_in(later_lines(text), try heading(line)))
}

// Blank lines and comments count as rows that add nothing.
pub spec fn is_row(line: [u8]) -> Bool {
  line.size == 0
    or line[0] == '#'
    or (line.size >= 2 and line[0] is '=' | '-' | '+' and line[1] == ' ')
}

pub spec fn with_row(entry: Entry, line: [u8]) -> Entry? {
  if line.size < 2 or line[0] == '#' { return entry }
  with_text(entry, line[0], try unquoted(line[2..]))
}

// A "-" row is cut, a "+" row is put, and a "=" row is both.
pub spec fn with_text(entry: Entry, mark: u8, text: [u8]) -> Entry? {
  (is_cut, is_put) = (mark != '+', mark != '-')
  if (is_cut and entry.old_at is none) or (is_put and entry.new_at is none) { return none }
  Entry {
    ..entry,
    cut: if is_cut { entry.cut + text } else { entry.cut },
    put: if is_put { entry.put + text } else { entry.put },
  }
}

pub spec fn unquoted(text: [u8]) -> List<u8>? {
  if text.size < 2 or text[0] != '"' or text[text.size - 1] != '"' { return none }
  unescaped(text[1..text.size - 1])
}

pub spec fn unescaped(text: [u8]) -> List<u8>? {
  decreases text.size

  if text.size == 0 { return [] }
  (byte, size) = if text[0] == '\\' { try escape(text) } else { (text[0], 1) }
  [byte] + try unescaped(text[size..])
}

// For a text that starts with a backslash, returns the byte that's meant and the escape's size.
pub spec fn escape(text: [u8]) -> (u8, Int)? {
  claim if result is some((_, size)) { 2 <= size <= text.size }

  match try text.get(1) {
    'n' => ('\n', 2)
    'r' => ('\r', 2)
    't' => ('\t', 2)
    '"' | '\\' => (text[1], 2)
    'x' if text.size >= 4 and text[2..4].parse_digits(16) is some(code) and 0 <= code < 256 =>
      (u8(code), 4)
    else => none
  }
}

// Reads a line such as "3. moved: old line 5 (byte 40) new line 9 (byte 200)".
pub spec fn heading(line: [u8]) -> Entry? {
  (old_at, after_old) = place(try line.cut(':').1, " old line ".bytes)
  (new_at, rest) = place(after_old, " new line ".bytes)
  if rest.size > 0 or (old_at is none and new_at is none) { return none }
  Entry { old_at, new_at }
}

// If the text starts with a place on this side, returns its offset. Also returns what's left.
pub spec fn place(text: [u8], side: [u8]) -> (Int?, List<u8>) {
  (inside, some(rest)) = text.cut(')') else return (none, text)
  start = inside.find_bytes(" (byte ".bytes) else return (none, text)
  offset = inside[start + 7..].parse_digits(10) else return (none, text)
  if inside.starts_with(side) and offset <= 1 << 56 { (offset, rest) } else { (none, text) }
}
