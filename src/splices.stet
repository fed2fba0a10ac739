// Reads the changes in a part of a report, as what each cuts out of the old text and puts into the
// new one.
must not panic

import masks
import ./buffer { Buffer }
import ./format { Changes, Entry, Splice, changes_in, first_line, later_lines }
import ./header { Fingerprint }
import ./patch { Error }
import ./unquoting

// A change's "=" and "-" rows, which belong at offset `at` of the old text. `size` is -1 if the old
// text doesn't have them there. `line` is in the report.
pub data Cut { at: Size, size: Int, line: Size, text: ProofOnly<List<u8>> }

// A change's "=" and "+" rows, which belong at offset `at` of the new text. It's the put numbered
// `place` in the part of the report that's numbered `part`.
pub data Put {
  at: Size,
  size: Size,
  line: Size,
  part: Size,
  place: Size,
  text: ProofOnly<List<u8>>,
}

pub spec fn Cut.splice(self) -> Splice { Splice { at: @at, text: @text } }
pub spec fn Put.splice(self) -> Splice { Splice { at: @at, text: @text } }

pub spec fn changes_of(cuts: [Cut], puts: [Put]) -> Changes {
  Changes { cuts: cuts.map(cut => cut.splice()), puts: puts.map(put => put.splice()) }
}

pub spec fn Cut.is_sized_for(self, old_text: [u8]) -> Bool {
  @size == -1 or (@size == @text.size and appears_at(old_text, @text, @at))
}

// What was read from `source`, for `old_text`. It has `new_name` if it starts with a header, and
// `body` is the rest. Reading stops at a line that's unreadable.
pub type Splices {
  pub readonly new_name: List<u8>? = none,
  pub readonly cuts: List<Cut> = [],
  pub readonly puts: List<Put> = [],
  lines: Size = 0,
  pub readonly is_unreadable: Bool = false,
  ending: Ending = :nothing,
  pub readonly old_text: ProofOnly<List<u8>?>,  // This is none if parts for two texts were mixed.
  pub readonly source: ProofOnly<List<u8>> = proof_only([]),
  pub readonly body: ProofOnly<List<u8>> = proof_only([]),
}
  claim if @old_text is some(text) {
    is_made_of(@source, text, @new_name, @body)
      and (@is_unreadable or changes_in(@body, Entry {}) == changes_of(@cuts, @puts))
      and every cut in @cuts { cut.is_sized_for(text) }
  }
  claim @ending != :nothing or @source.size == 0
  claim @ending != :line or format.ends_line(@source)
  claim every cut in @cuts { cut.line <= @lines }
  claim every put in @puts { put.line <= @lines and put.size == put.text.size }

// What was read last.
type Ending = nothing | line | part_of_a_line

spec fn is_made_of(source: [u8], old_text: [u8], new_name: List<u8>?, body: [u8]) -> Bool {
  name = new_name else return source == body
  format.header(source)
    == format.Header { old_name: format.name_of(old_text), new_name: name, body }
}

pub fn Splices.new(old_text: [u8]) -> Splices {
  claim result.old_text == old_text and result.source == [] and not result.is_unreadable
  claim result.puts == []

  Splices { old_text: proof_only(old_text) }
}

// Adds the next part of a report. Only the first has a header, and each has to start a line.
pub fn Splices.add(edit self, part: Splices, number: Size) {
  claim @is_unreadable == old @is_unreadable
  claim if fails { @puts == old @puts and @old_text == old @old_text }
  claim if succeeds {
    @old_text == if part.old_text == old @old_text { part.old_text } else { none }
  }

  claim if succeeds { @source == old @source + part.source }
  claim if succeeds {
    @puts.size == old @puts.size + part.puts.size
      and @puts[..old @puts.size] == old @puts
      and every i, put in part.puts {
        @puts[old @puts.size + i]
          == Put { ..put, line: @puts[old @puts.size + i].line, part: number }
      }
  }

  first = @lines
  is_next = match part.new_name {
    some(_) => @ending is :nothing and @new_name is none
    none => @ending is :line and @new_name is not none
  }

  if not is_next { fail Error.unreadable(first + 1) }
  @lines = Size.of(first + part.lines) else fail Error.unreadable(first + part.lines)
  if part.is_unreadable { fail Error.unreadable(@lines) }

  spec (cuts, puts) = (@cuts, @puts)
  for i, cut in part.cuts {
    invariant @cuts == cuts + part.cuts[..i].map(each => Cut { ..each, line: first + each.line })

    @cuts.push(Cut { ..cut, line: first + cut.line })
  }

  for i, put in part.puts {
    invariant @puts
      == puts + part.puts[..i].map(each => Put { ..each, line: first + each.line, part: number })

    @puts.push(Put { ..put, line: first + put.line, part: number })
  }

  proof format.header_stays(@source, part.source)
  proof if @old_text is not none { format.parts_join(@body, Entry {}, part.body) }
  prove changes_of(@cuts, @puts).cuts
    == changes_of(cuts, puts).cuts + changes_of(part.cuts, part.puts).cuts
  prove changes_of(@cuts, @puts).puts
    == changes_of(cuts, puts).puts + changes_of(part.cuts, part.puts).puts
  @old_text = proof_only(if part.old_text == @old_text { @old_text } else { none })
  if part.new_name is some(name) { @new_name = name }
  if part.ending is not :nothing { @ending = part.ending }
  (@source, @body) = (proof_only(@source + part.source), proof_only(@body + part.body))
}

pub fn Splices.into_lists(take self) -> (List<Cut>, List<Put>) {
  claim result == (@cuts, @puts)

  Splices { cuts, puts, .. } = take self
  (cuts, puts)
}

// The change that's being read, with its place and its rows on each side that it has.
pub data Change {
  old_at: Size? = none,
  new_at: Size? = none,
  cut: Buffer = Buffer(),
  put: Buffer = Buffer(),
}

spec fn Change.entry(self) -> Entry {
  Entry { old_at: @old_at, new_at: @new_at, cut: @cut.written(), put: @put.written() }
}

// Given the start of what's left of a report, returns the size of a part that ends before a
// heading.
pub fn part_size(text: [u8]) -> Size? {
  claim if result is some(size) { size <= text.size }

  var end = text.size
  while text[..end].find_last('\n') is some(newline) {
    if text.get(newline + 1) is some('0'..='9') { return newline + 1 }
    end = newline
  }

  none
}

// Reads a part one change at a time.
pub type Reader {
  pub readonly text: [u8],
  new_name: List<u8>?,
  body: ProofOnly<List<u8>>,
  pub readonly old_text: [u8],
  pub readonly cuts: List<Cut> = [],
  pub readonly puts: List<Put> = [],
  pub readonly change: Change = Change {},
  lines: Lines,
  next: Next = :heading(none, none),
}
  claim is_made_of(@text, @old_text, @new_name, @body)
  claim match @next {
    :heading(old_at, new_at) => changes_in(@body, Entry {})
      == changes_of(@cuts, @puts).before(changes_in(@lines.rest, Entry { old_at, new_at }))
    :end => changes_in(@body, Entry {}) == changes_of(@cuts, @puts)
    :unreadable => true
  }
  claim every cut in @cuts { cut.line <= @lines.count and cut.is_sized_for(@old_text) }
  claim every i, put in @puts {
    put.line <= @lines.count and put.size == put.text.size and put.place == i
  }

// What follows a change's rows.
type Next = heading(old_at: Size?, new_at: Size?) | end | unreadable

// The first part of a report starts with its header.
pub fn Reader.new(text: [u8], is_first: Bool, old_text: [u8], old_print: Fingerprint) -> Reader {
  proved require old_print.bytes == old_text
  claim if succeeds {
    result.text == text and result.old_text == old_text and result.puts == []
  }

  var new_name: List<u8>? = none, lines = Lines { rest: text }
  if is_first {
    (name, rest) = header.read(text, old_print)
    (new_name, lines) = (name, Lines { rest, count: header.line_count })
  }

  var reader = Reader { text, new_name, body: proof_only(lines.rest), old_text, lines }
  reader.cuts.reserve(text.size / 256)
  reader.puts.reserve(text.size / 256)
  reader
}

// Reads on until `change` is one that puts something. Returns where its cut is in the old text, and
// where its put goes. A cut that doesn't fit is left empty.
pub inline fn Reader.next_put(edit self) -> (Size, Size)? {
  claim @text == old @text and @old_text == old @old_text
  claim if result is some((old_at, new_at)) {
    appears_at(@old_text, @change.cut.written(), old_at)
      and @puts.last() is some(put)
      and @puts == old @puts + [put]
      and put.at == new_at
      and put.text == @change.put.written()
  } else {
    @puts == old @puts and @has_ended()
  }

  while @next is :heading(old_at, new_at) {
    invariant @text == old @text and @old_text == old @old_text and @puts == old @puts

    line = @lines.count
    (@change.old_at, @change.new_at) = (old_at, new_at)
    @change.cut.truncate(0)
    @change.put.truncate(0)
    if old_at is some(at) {
      for row in 0..3 { @old_text.prefetch(at + 64 * row) }
    }

    spec found = changes_of(@cuts, @puts)
    prove @change.entry() == Entry { old_at, new_at }
    @next = @change.read_to_heading(edit @lines)
    spec own = @change.entry().changes()
    var cut_at: Size? = none
    if old_at is some(at) {
      cut = @change.cut.written()
      if at <= @old_text.size and @old_text[at..].starts_with(cut) { cut_at = at }
      size = if cut_at is none { -1 } else { cut.size }
      @cuts.push(Cut { at, size, line, text: proof_only(cut) })
    }

    if new_at is some(at) {
      put = @change.put.written()
      @puts.push(Put {
        at,
        size: put.size,
        line,
        part: 0,
        place: @puts.size,
        text: proof_only(put),
      })
    }

    prove changes_of(@cuts, @puts) == found.plus(own)
    if cut_at is none { @change.cut.truncate(0) }
    if new_at is some(at) { return (cut_at else 0, at) }
  }

  none
}

pub spec fn Reader.has_ended(self) -> Bool { @next is not :heading(_, _) }

pub fn Reader.finish(take self) -> Splices {
  proved require @has_ended()
  claim result.source == @text and result.old_text == @old_text and result.puts == @puts

  Reader { text, new_name, body, old_text, cuts, puts, lines, next, .. } = take self
  Splices {
    new_name,
    cuts,
    puts,
    lines: lines.count,
    is_unreadable: next is :unreadable,
    ending: match text.last() {
      none => :nothing
      some('\n') => :line
      some(_) => :part_of_a_line
    },
    old_text: proof_only(old_text),
    source: proof_only(text),
    body,
  }
}

// What's left of a part, after `count` lines.
type Lines { rest: [u8], count: Size = 0 }
  claim @count + @rest.size <= 1 << 56  // Each line that's counted takes a byte or more.

inline fn Lines.pass(edit self, size: Size) {
  require 0 < size <= @rest.size

  @rest = @rest[size..]
  @count += 1
}

// Adds rows to the change, and returns what's after them.
inline fn Change.read_to_heading(edit self, edit lines: Lines) -> Next {
  spec all = changes_in((old lines).rest, (old self).entry())
  claim @old_at == old @old_at and @new_at == old @new_at and lines.count >= old lines.count
  claim match result {
    :heading(old_at, new_at) =>
      all == @entry().changes().before(changes_in(lines.rest, Entry { old_at, new_at }))
    :end => all == @entry().changes()
    :unreadable => true
  }

  while not lines.rest.is_empty() {
    invariant all == changes_in(lines.rest, @entry())

    if @read_usual_line(lines.rest) is some(size) {
      lines.pass(size)
      continue
    }

    if read_usual_heading(lines.rest) is some((old_at, new_at, size)) {
      lines.pass(size)
      return :heading(old_at, new_at)
    }

    end = lines.rest.find_or_end('\n')
    line = lines.rest[..end].trim()
    prove line == first_line(lines.rest).trim()
    lines.pass(min(end + 1, lines.rest.size))
    if line is [] | ['#', ..] | ['=' | '-' | '+', ' ', ..] {
      if @read_row(line) { continue }
      return :unreadable
    }

    (old_at, new_at) = read_heading(line) else return :unreadable
    return :heading(old_at, new_at)
  }

  :end
}

// Returns false unless the line is blank, a comment, or a good row of this change.
fn Change.read_row(edit self, line: [u8]) -> Bool {
  claim @old_at == old @old_at and @new_at == old @new_at
  claim if result { format.with_row((old self).entry(), line) == @entry() }

  (has_cut, has_put) = (@old_at is not none, @new_at is not none)
  match line {
    [] | ['#', ..] => true
    ['=', ' ', ..] => has_cut
      and has_put
      and unquoting.add_unquoted(edit @cut, line[2..])
      and unquoting.add_unquoted(edit @put, line[2..])
    ['-', ' ', ..] => has_cut and unquoting.add_unquoted(edit @cut, line[2..])
    ['+', ' ', ..] => has_put and unquoting.add_unquoted(edit @put, line[2..])
    else => false
  }
}

// Reads a line such as "3. moved: old line 5 (byte 40) new line 9 (byte 200)".
fn read_heading(line: [u8]) -> (Size?, Size?)? {
  claim if result is some((old_at, new_at)) { format.heading(line) == Entry { old_at, new_at } }

  (old_at, after_old) = read_place(try line.cut(':').1, " old line ")
  (new_at, rest) = read_place(after_old, " new line ")
  if rest.is_empty() and (old_at is not none or new_at is not none) {
    (old_at, new_at)
  } else {
    none
  }
}

// If the text starts with a place on this side, returns its offset. Also returns what's left.
fn read_place(text: [u8], side: Str) -> (Size?, [u8]) {
  claim result == format.place(text, side.bytes)

  (place, some(rest)) = text.cut(')') else return (none, text)
  start = place.find_bytes(" (byte ") else return (none, text)
  offset = place[start + 7..].parse_digits(10) else return (none, text)
  if place.starts_with(side) and Size.of(offset) is some(at) { (at, rest) } else { (none, text) }
}

// The rest are shortcuts for lines that are just as `compare` writes them. Each is given the text
// from the start of a line, and returns the line's size with its newline, or none to pass it up.

inline fn Change.read_usual_line(edit self, text: [u8]) -> Size? {
  claim @old_at == old @old_at and @new_at == old @new_at
  claim if result is some(size) {
    0 < size <= text.size
      and changes_in(text, (old self).entry()) == changes_in(text[size..], @entry())
  } else {
    @entry() == (old self).entry()
  }

  if text is ['\n', ..] { return 1 }
  [' ', ' ', mark, ' ', ..] = text else return none
  proof format.usual_line(text, @entry())
  if mark == '#' { return 1 + try text.find('\n') }

  (has_cut, has_put, start) = (@old_at is not none, @new_at is not none, @cut.size)
  if mark == '+' and has_put {
    return 4 + try unquoting.add_usual_line(edit @put, text[4..])
  }

  if not (has_cut and (mark == '-' or (mark == '=' and has_put))) { return none }
  size = try unquoting.add_usual_line(edit @cut, text[4..])
  if mark == '=' { @put.add(@cut.written()[start..]) }
  4 + size
}

inline fn read_usual_heading(text: [u8]) -> (Size?, Size?, Size)? {
  claim if result is some((old_at, new_at, size)) {
    0 < size <= text.size
      and later_lines(text) == text[size..]
      and not format.is_row(first_line(text).trim())
      and format.heading(first_line(text).trim()) == Entry { old_at, new_at }
  }

  if text.size < 256 or not text[0].is_digit() { return none }
  line = text[..256]
  colon = masks.first_set_bit(masks.bitmask_x64(k => (line[k] == ':') | (line[k] == '\n')))
  if line[colon] != ':' { return none }
  (old_at, after_old) = read_usual_place(line, colon + 1, " old line ")
  (new_at, end) = read_usual_place(line, after_old, " new line ")
  if end == colon + 1 or line[end] != '\n' { return none }
  proof format.usual_heading(text, colon, after_old, end, old_at, new_at)
  (old_at, new_at, end + 1)
}

// If the line has a place on this side at `start`, returns its offset. Also returns where it ends.
inline fn read_usual_place(line: [u8], start: Size, side: Str) -> (Size?, Size) {
  require line.size == 256, start <= 128, side.size == 10
  proved require side == " old line " or side == " new line "
  claim start <= result.1 <= start + 50
  claim format.is_place(line[start..result.1], side.bytes, result.0)

  if line[start..start + 10] != side.bytes { return (none, start) }
  middle = end_of_digits(line, start + 10)
  end = end_of_digits(line, middle + 7)
  if line[middle..middle + 7] != " (byte ".bytes or line[end] != ')' { return (none, start) }
  offset = line[middle + 7..end].parse_digits(10) else return (none, start)
  at = Size.of(offset) else return (none, start)
  proof format.usual_place(line[start..end + 1], side.bytes, middle - start, at)
  (at, end + 1)
}

// Passes at most 16.
inline fn end_of_digits(line: [u8], start: Size) -> Size {
  require start + 16 <= line.size
  claim start <= result <= start + 16
  claim every i in start..result { '0' <= line[i] <= '9' }

  start + (~masks.bitmask_x16(k => line[start + k] -% '0' < 10)).trailing_zeros()
}
