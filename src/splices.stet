// Reads the changes in a part of a report, as what each cuts out of the old text and puts into the
// new one.
must not panic

import masks
import ./buffer { Buffer }
import ./unquoting

// A change's "=" and "-" rows, which belong at offset `at` of the old text. `size` is -1 if the old
// text doesn't have them there. `line` is in the report.
pub data Cut { at: Size, size: Int, line: Size }

// A change's "=" and "+" rows, which belong at offset `at` of the new text. `place` says where
// they're kept.
pub data Put { at: Size, size: Size, line: Size, place: Size }

// Lines count from the start of the part. Reading stops at one that's unreadable.
pub data Splices {
  cuts: List<Cut> = [],
  puts: List<Put> = [],
  lines: Size = 0,
  is_unreadable: Bool = false,
}

// The change that's being read, with its place and its rows on each side that it has.
pub data Change {
  old_at: Size? = none,
  new_at: Size? = none,
  line: Size = 0,
  cut: Buffer = Buffer(),
  put: Buffer = Buffer(),
}

// Given the start of what's left of a report, returns the size of a part that ends before a
// heading.
pub fn part_size(text: [u8]) -> Size? {
  var end = text.size
  while text[..end].find_last('\n') is some(newline) {
    if text.get(newline + 1) is some('0'..='9') { return newline + 1 }
    end = newline
  }

  none
}

// Reads a part one change at a time. It adds the cuts by itself, and its caller adds the puts.
pub type Reader {
  found: Splices = Splices {},
  pub readonly change: Change = Change {},
  rest: [u8],
  next_heading: (Size?, Size?)? = some((none, none)),
}
  claim @found.lines + @rest.size <= 1 << 56  // Each line that's counted takes a byte or more.

pub fn Reader.new(text: [u8]) -> Reader {
  var reader = Reader { rest: text }
  reader.found.cuts.reserve(text.size / 256)
  reader.found.puts.reserve(text.size / 256)
  reader
}

// Reads on until `change` is one that puts something, and returns where.
pub inline fn Reader.next_put(edit self, old_text: [u8]) -> Size? {
  while @next_heading is some((old_at, new_at)) {
    (@change.old_at, @change.new_at, @change.line) = (old_at, new_at, @found.lines)
    @change.cut.truncate(0)
    @change.put.truncate(0)
    if old_at is some(at) {
      for line in 0..3 { old_text.prefetch(at + 64 * line) }
    }

    @next_heading = @read_to_heading()
    if old_at is some(at) {
      fits = at <= old_text.size and old_text[at..].starts_with(@change.cut.written())
      @found.cuts.push(Cut {
        at,
        size: if fits { @change.cut.size } else { -1 },
        line: @change.line,
      })
    }

    if new_at is not none { return new_at }
  }

  none
}

pub inline fn Reader.add_put(edit self, at: Size, place: Size) {
  @found.puts.push(Put { at, size: @change.put.size, line: @change.line, place })
}

pub fn Reader.finish(take self) -> Splices { take @found }

inline fn Reader.pass_line(edit self, size: Size) {
  require 0 < size <= @rest.size

  @rest = @rest[size..]
  @found.lines += 1
}

// Adds rows to the change, and returns the heading after them.
inline fn Reader.read_to_heading(edit self) -> (Size?, Size?)? {
  while not @rest.is_empty() {
    if @change.read_usual_line(@rest) is some(size) {
      @pass_line(size)
      continue
    }

    if read_usual_heading(@rest) is some((old_at, new_at, size)) {
      @pass_line(size)
      return (old_at, new_at)
    }

    end = @rest.find_or_end('\n')
    line = @rest[..end].trim()
    @pass_line(min(end + 1, @rest.size))
    if @change.read_row(line) { continue }
    heading = read_heading(line)
    @found.is_unreadable = heading is none
    return heading
  }

  none
}

// Returns false unless the line is blank, a comment, or a good row of this change.
fn Change.read_row(edit self, line: [u8]) -> Bool {
  (has_cut, has_put) = (@old_at is not none, @new_at is not none)
  match line {
    [] | ['#', ..] => true
    ['=', ' ', ..] => has_cut
      and has_put
      and unquoting.add_unquoted(edit @cut, line[2..])
      and unquoting.add_unquoted(edit @put, line[2..])
    ['-', ' ', ..] => has_cut and unquoting.add_unquoted(edit @cut, line[2..])
    ['+', ' ', ..] => has_put and unquoting.add_unquoted(edit @put, line[2..])
    else => false
  }
}

// Reads a line such as "3. moved: old line 5 (byte 40) new line 9 (byte 200)".
fn read_heading(line: [u8]) -> (Size?, Size?)? {
  if line is ['=' | '-' | '+', ' ', ..] { return none }
  (old_at, after_old) = read_place(try line.cut(':').1, " old line ")
  (new_at, rest) = read_place(after_old, " new line ")
  if rest.is_empty() and (old_at is not none or new_at is not none) {
    (old_at, new_at)
  } else {
    none
  }
}

// If the text starts with a place on this side, returns its offset. Also returns what's left.
fn read_place(text: [u8], side: Str) -> (Size?, [u8]) {
  (place, some(rest)) = text.cut(')') else return (none, text)
  (_, some(digits)) = place.cut_bytes(" (byte ") else return (none, text)
  offset = digits.parse_digits(10) else return (none, text)
  if place.starts_with(side) and Size.of(offset) is some(at) { (at, rest) } else { (none, text) }
}

// The rest are shortcuts for lines that are just as `compare` writes them. Each is given the text
// from the start of a line, and returns the line's size with its newline, or none to pass it up.

inline fn Change.read_usual_line(edit self, text: [u8]) -> Size? {
  if text is ['\n', ..] { return 1 }
  [' ', ' ', mark, ' ', ..] = text else return none
  if mark == '#' { return 1 + try text.find('\n') }

  (has_cut, has_put, start) = (@old_at is not none, @new_at is not none, @cut.size)
  if mark == '+' and has_put {
    return 4 + try unquoting.add_usual_line(edit @put, text[4..])
  }

  if not (has_cut and (mark == '-' or (mark == '=' and has_put))) { return none }
  size = try unquoting.add_usual_line(edit @cut, text[4..])
  if mark == '=' { @put.add(@cut.written()[start..]) }
  4 + size
}

inline fn read_usual_heading(text: [u8]) -> (Size?, Size?, Size)? {
  if text.size < 256 or not text[0].is_digit() { return none }
  line = text[..256]
  colon = masks.first_set_bit(masks.bitmask_x64(k => (line[k] == ':') | (line[k] == '\n')))
  if line[colon] != ':' { return none }
  (old_at, after_old) = read_usual_place(line, colon + 1, " old line ")
  (new_at, end) = read_usual_place(line, after_old, " new line ")
  if end > colon + 1 and line[end] == '\n' { (old_at, new_at, end + 1) } else { none }
}

// If the line has a place on this side at `start`, returns its offset. Also returns where it ends.
inline fn read_usual_place(line: [u8], start: Size, side: Str) -> (Size?, Size) {
  require line.size == 256, start <= 128, side.size == 10
  claim start <= result.1 <= start + 50

  if line[start..start + 10] != side.bytes { return (none, start) }
  middle = end_of_digits(line, start + 10)
  end = end_of_digits(line, middle + 7)
  if line[middle..middle + 7] != " (byte ".bytes or line[end] != ')' { return (none, start) }
  offset = line[middle + 7..end].parse_digits(10) else return (none, start)
  (Size.of(offset) else return (none, start), end + 1)
}

// Passes at most 16.
inline fn end_of_digits(line: [u8], start: Size) -> Size {
  require start + 16 <= line.size
  claim start <= result <= start + 16

  start + (~masks.bitmask_x16(k => line[start + k] -% '0' < 10)).trailing_zeros()
}
