// Writes any bytes as one line of UTF-8 in quotes, which is safe to show and hides nothing.
import masks
import unicode
import ./buffer { Buffer, store }

const row_size = 64
const escaped_newline = `\n`.bytes.load_le16(0)
const quote_and_newline = "\"\n".bytes.load_le16(0)

inline fn is_plain(byte: u8) -> Bool { (byte -% ' ' < 95) & (byte != '"') & (byte != '\\') }

// Quotes the first `size` bytes of `source`. It copies whole rows where it can, even past those.
pub inline fn add_quoted(edit out: Buffer, source: [u8], size: Size) {
  out.add(`"`)
  var at = 0
  while at < size {
    // A byte takes at most four to write, and a few rows may be written after the last.
    end = min(size, at + 1024)
    out.add_with(4 * (end - at) + 4 * row_size, (edit room) => {
      var written = 0
      while at < end {
        if at + 2 * row_size < source.size {
          rows = source[at..at + 2 * row_size + 1]
          newlines = masks.bitmask_x64(k => rows[k] == '\n')
          others = ~(masks.bitmask_x64(k => is_plain(rows[k])) | newlines)
          run = min(end - at, row_size)
          if others & low_bits(run) == 0 {
            (at, written) =
              (at + run, written + store_lines(edit room[written..], rows, run, newlines))
            continue
          }

          plain_run = masks.first_set_bit(others)
          (at, written) =
            (at + plain_run, written + store_lines(edit room[written..], rows, plain_run, newlines))
        }

        (at, written) = store_char(edit room, written, source[..size], at)
      }

      written
    })
  }

  out.add(`"`)
}

inline fn low_bits(count: Int) -> u64 {
  if count >= 64 { u64.max_value() } else { (u64(1) << count) - 1 }
}

inline fn copy_row(edit out: [u8], to: Size, source: [u8], from: Size) {
  edit target = out[to..to + row_size]
  row = source[from..from + row_size]
  for k in 0..row_size { target[k] = row[k] }
}

// Writes the first `size` bytes, which are plain but for newlines, and returns how many that took.
// The row is copied again from each newline on. Most have one or none, so one is done without
// asking.
inline fn store_lines(edit room: [u8], rows: [u8], size: Size, newlines: u64) -> Size {
  require rows.size > 2 * row_size, size <= row_size

  edit out = room[..4 * row_size]
  var left = newlines & low_bits(size)
  count = left.count_ones()
  copy_row(edit out, 0, rows, 0)
  for added in 0..max(count, 1) {
    at = masks.first_set_bit(left)
    out.store_le16(at + added, escaped_newline)
    copy_row(edit out, at + added + 2, rows, at + 1)
    left = masks.clear_first_set_bit(left)
  }

  size + count
}

// Writes one character or byte. Returns where it ended in the text, and then in `out`.
fn store_char(edit out: [u8], to: Size, text: [u8], at: Size) -> (Size, Size) {
  byte = text[at]
  if is_plain(byte) { return (at + 1, store(edit out, to, [byte])) }
  if text.decode_char(at) is some((char, size)) and size > 1 and is_visible(char) {
    return (at + size, store(edit out, to, text[at..at + size]))
  }

  (at + 1, store_escaped(edit out, to, byte))
}

// If a no-break or zero-width space were shown as it is, two different sentences would look alike.
fn is_visible(char: Char) -> Bool {
  not (char.is_unsafe_to_print() or char.is_space() or unicode.is_default_ignorable(char))
}

fn store_escaped(edit out: [u8], to: Size, byte: u8) -> Size {
  digits = "0123456789abcdef"
  match byte {
    '\n' => store(edit out, to, `\n`)
    '\r' => store(edit out, to, `\r`)
    '\t' => store(edit out, to, `\t`)
    '"' | '\\' => store(edit out, to, ['\\', byte])
    else => store(edit out, to, ['\\', 'x', digits[byte >> 4], digits[byte & 15]])
  }
}

// Adds the bytes that a quoted text stands for. Returns false if it's malformed.
pub fn add_unquoted(edit out: Buffer, quoted: [u8]) -> Bool {
  var rest = quoted.strip_prefix(`"`)?.strip_suffix(`"`) else return false
  loop {
    (ordinary, escaped) = rest.cut('\\')
    out.add(ordinary)
    (byte, unread) = read_escape(escaped else return true) else return false
    out.add([byte])
    rest = unread
  }
}

// A shortcut for a text that starts with a quotation and a newline, and goes on for two rows after
// them. Adds what that stands for and returns its size, or else adds nothing.
pub inline fn add_usual_line(edit out: Buffer, text: [u8]) -> Size? {
  if text is not ['"', ..] { return none }
  start = out.size
  var at: Size = 1
  while at + 2 * row_size + 2 <= text.size {
    rows = text[at..at + 2 * row_size + 2]
    slashes = masks.bitmask_x64(k => rows[k] == '\\')
    newlines = slashes & masks.bitmask_x64(k => rows[k + 1] == 'n')
    others = masks.bitmask_x64(k => (rows[k] == '"') | (rows[k] == '\n')) | (slashes ^ newlines)
    run = masks.first_set_bit(others)
    out.add_with(3 * row_size, (edit room) => store_unescaped(edit room, rows, run, newlines))
    if others == 0 {
      at += row_size + Int(newlines >> 63)
      continue
    }

    at += run
    if rows.load_le16(run) == quote_and_newline { return at + 2 }
    if rows[run] != '\\' { break }
    (byte, unread) = read_escape(text[at + 1..]) else break
    out.add([byte])
    at = text.size - unread.size
  }

  out.truncate(start)
  none
}

// This undoes `store_lines`. `newlines` has the backslash of each.
inline fn store_unescaped(edit room: [u8], rows: [u8], size: Size, newlines: u64) -> Size {
  require room.size >= 3 * row_size, rows.size >= 2 * row_size + 2, size <= row_size
  claim result <= row_size + 1

  var left = newlines & low_bits(size)
  (count, overhang) = (left.count_ones(), Int(left >> 63))
  copy_row(edit room, 0, rows, 0)
  for dropped in 0..max(count, 1) {
    at = masks.first_set_bit(left)
    room[at - dropped] = '\n'
    copy_row(edit room, at - dropped + 1, rows, at + 2)
    left = masks.clear_first_set_bit(left)
  }

  size + overhang - count
}

// Reads what follows a backslash, and returns its byte and the rest.
fn read_escape(text: [u8]) -> (u8, [u8])? {
  match try text.first() {
    'n' => ('\n', text[1..])
    'r' => ('\r', text[1..])
    't' => ('\t', text[1..])
    '"' | '\\' => (text[0], text[1..])
    'x' if text.size >= 3 => (try u8.of(try text[1..3].parse_digits(16)), text[3..])
    else => none
  }
}
