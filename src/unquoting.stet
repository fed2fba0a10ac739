// Reads back what `quoting` writes.
part proofs/unquoting

import masks
import ./buffer { Buffer, copy_row, low_bits, row_size }
import ./format { escape, unescaped, unquoted }

// Adds the bytes that a quoted text stands for. Returns false if it's malformed.
pub fn add_unquoted(edit out: Buffer, quoted: [u8]) -> Bool {
  claim if result {
    unquoted(quoted) is some(text) and out.written() == old out.written() + text
  }

  ['"', .., '"'] = quoted else return false
  inside = quoted[1..quoted.size - 1]
  var at: Size = 0
  loop {
    slash = at + inside[at..].find_or_end('\\')
    proof ordinary(inside[at..slash])
    proof adding(old out.written(), out.written(), inside, 0, at, slash)
    out.add(inside[at..slash])
    if slash == inside.size { return true }
    (byte, size) = read_escape(inside[slash..]) else return false
    proof adding(old out.written(), out.written(), inside, 0, slash, slash + size)
    out.add([byte])
    at = slash + size
  }
}

// A shortcut for a text that starts with a quotation and a newline, and goes on for two rows after
// them. Adds what that stands for and returns its size, or else adds nothing.
pub inline fn add_usual_line(edit out: Buffer, text: [u8]) -> Size? {
  claim if result is some(size) {
    3 <= size <= text.size
      and text.find_or_end('\n') == size - 1
      and unquoted(text[..size - 1]) is some(added)
      and out.written() == old out.written() + added
  } else {
    out.written() == old out.written()
  }

  if text is not ['"', ..] { return none }
  start = out.size
  var at: Size = 1
  while at + 2 * row_size + 2 <= text.size {
    spec (before, from) = (out.written(), at)
    (size, is_whole) = add_run(edit out, text[at..at + 2 * row_size + 2])
    at += size
    proof adding(old out.written(), before, text, 1, from, at)
    if is_whole { continue }

    if text[at..] is ['"', '\n', ..] { return at + 2 }
    if text[at] != '\\' { break }
    (byte, escape_size) = read_escape(text[at..]) else break
    proof adding(old out.written(), out.written(), text, 1, at, at + escape_size)
    out.add([byte])
    at += escape_size
  }

  out.truncate(start)
  none
}

// Adds a row, up to any quote, newline, or escape that isn't a newline's. Returns how much of it
// that took, and whether it was all.
inline fn add_run(edit out: Buffer, rows: [u8]) -> (Size, Bool) {
  require rows.size == 2 * row_size + 2
  claim result.0 <= row_size + 1
  claim every i in 0..result.0 { rows[i] != '\n' }
  claim unescaped(rows[..result.0]) is some(added) and out.written() == old out.written() + added

  slashes = masks.bitmask_x64(k => rows[k] == '\\')
  newlines = slashes & masks.bitmask_x64(k => rows[k + 1] == 'n')
  others = masks.bitmask_x64(k => (rows[k] == '"') | (rows[k] == '\n')) | (slashes ^ newlines)
  run = masks.first_set_bit(others)
  escapes = newlines & low_bits(run)
  prove every k in 0..64 {
    has_bit(newlines, k) == (rows[k] == '\\' and rows[k + 1] == 'n')
  }

  prove every k in 0..64 {
    has_bit(others, k)
      == (rows[k] == '"' or rows[k] == '\n' or (rows[k] == '\\' and rows[k + 1] != 'n'))
  }

  prove every k in 0..64 { has_bit(escapes, k) == (k < run and rows[k] == '\\') }
  size = run + Int(escapes >> 63)
  prove size == run + Int(has_bit(escapes, 63))
  out.make_room(3 * row_size)
  out.keep(store_unescaped(edit out.room(), rows, size, escapes))
  (size, others == 0)
}

// This undoes quoting's `store_lines`. `newlines` has the backslash of each. Most rows have one or
// none, so one is done without asking.
inline fn store_unescaped(edit room: [u8], rows: [u8], size: Size, newlines: u64) -> Size {
  require room.size >= 3 * row_size, rows.size >= 2 * row_size + 2
  proved require size <= row_size + Int(has_bit(newlines, 63))
  proved require every k in 0..size { has_bit(newlines, k) == (rows[k] == '\\') }
  proved require every k in 0..64 {
    if has_bit(newlines, k) { k + 2 <= size and rows[k + 1] == 'n' }
  }

  claim result <= size and unescaped(rows[..size]) == room[..result]

  var left = newlines, dropped = 0
  copy_row(edit room, 0, rows, 0)
  spec var from = 0
  loop {
    invariant every k in 0..64 { has_bit(left, k) == (k >= from and has_bit(newlines, k)) }
    invariant unescaped(rows[..from]) == room[..from - dropped]
    invariant room[from - dropped..from - dropped + row_size] == rows[from..from + row_size]
    invariant left != 0 or from == 0

    at = masks.first_set_bit(left)
    prove left == 0 or (has_bit(newlines, at) and at >= from)
    spec before = room
    room[at - dropped] = '\n'
    copy_row(edit room, at - dropped + 1, rows, at + 2)
    proof if left != 0 {
      line_added(rows, from, at)
      prove room[..at - dropped + 1] == before[..from - dropped] + rows[from..at] + ['\n']
    }

    spec from = if left == 0 { 0 } else { at + 2 }
    dropped += Int(left != 0)
    left = masks.clear_first_set_bit(left)
    if left == 0 { break }
  }

  prove every k in from..size { not has_bit(left, k) and rows[k] != '\\' }
  proof ordinary(rows[from..size])
  proof joining(rows[..from], rows[from..size])
  size - dropped
}

// For a text that starts with a backslash, returns the byte that's meant and the escape's size.
fn read_escape(text: [u8]) -> (u8, Size)? {
  proved require text.size > 0 and text[0] == '\\'
  claim if result is some((byte, size)) {
    size <= text.size
      and unescaped(text[..size]) == [byte]
      and every i in 0..size { text[i] != '\n' }
  }

  match try text.get(1) {
    'n' => ('\n', 2)
    'r' => ('\r', 2)
    't' => ('\t', 2)
    '"' | '\\' => (text[1], 2)
    'x' if text.size >= 4 => (try u8.of(try text[2..4].parse_digits(16)), 4)
    else => none
  }
}
