// Reads back what `quoting` writes.
import masks
import ./buffer { Buffer, copy_row, low_bits, row_size }

const quote_and_newline = "\"\n".bytes.load_le16(0)

// Adds the bytes that a quoted text stands for. Returns false if it's malformed.
pub fn add_unquoted(edit out: Buffer, quoted: [u8]) -> Bool {
  var rest = quoted.strip_prefix(`"`)?.strip_suffix(`"`) else return false
  loop {
    (ordinary, escaped) = rest.cut('\\')
    out.add(ordinary)
    (byte, unread) = read_escape(escaped else return true) else return false
    out.add([byte])
    rest = unread
  }
}

// A shortcut for a text that starts with a quotation and a newline, and goes on for two rows after
// them. Adds what that stands for and returns its size, or else adds nothing.
pub inline fn add_usual_line(edit out: Buffer, text: [u8]) -> Size? {
  if text is not ['"', ..] { return none }
  start = out.size
  var at: Size = 1
  while at + 2 * row_size + 2 <= text.size {
    rows = text[at..at + 2 * row_size + 2]
    slashes = masks.bitmask_x64(k => rows[k] == '\\')
    newlines = slashes & masks.bitmask_x64(k => rows[k + 1] == 'n')
    others = masks.bitmask_x64(k => (rows[k] == '"') | (rows[k] == '\n')) | (slashes ^ newlines)
    run = masks.first_set_bit(others)
    out.make_room(3 * row_size)
    out.keep(store_unescaped(edit out.room(), rows, run, newlines))
    if others == 0 {
      at += row_size + Int(newlines >> 63)
      continue
    }

    at += run
    if rows.load_le16(run) == quote_and_newline { return at + 2 }
    if rows[run] != '\\' { break }
    (byte, unread) = read_escape(text[at + 1..]) else break
    out.add([byte])
    at = text.size - unread.size
  }

  out.truncate(start)
  none
}

// This undoes quoting's `store_lines`. `newlines` has the backslash of each.
inline fn store_unescaped(edit room: [u8], rows: [u8], size: Size, newlines: u64) -> Size {
  require room.size >= 3 * row_size, rows.size >= 2 * row_size + 2, size <= row_size
  claim result <= row_size + 1

  var left = newlines & low_bits(size)
  (count, overhang) = (left.count_ones(), Int(left >> 63))
  copy_row(edit room, 0, rows, 0)
  for dropped in 0..max(count, 1) {
    at = masks.first_set_bit(left)
    room[at - dropped] = '\n'
    copy_row(edit room, at - dropped + 1, rows, at + 2)
    left = masks.clear_first_set_bit(left)
  }

  size + overhang - count
}

// Reads what follows a backslash, and returns its byte and the rest.
fn read_escape(text: [u8]) -> (u8, [u8])? {
  match try text.first() {
    'n' => ('\n', text[1..])
    'r' => ('\r', text[1..])
    't' => ('\t', text[1..])
    '"' | '\\' => (text[0], text[1..])
    'x' if text.size >= 3 => (try u8.of(try text[1..3].parse_digits(16)), text[3..])
    else => none
  }
}
