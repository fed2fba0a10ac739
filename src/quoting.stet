// Writes any bytes as one line of UTF-8 in quotes, which is safe to show and hides nothing.
import masks
import unicode
import ./buffer { Buffer, store }

const row_size = 64
const escaped_newline = `\n`.bytes.load_le16(0)
const quote_and_newline = "\"\n".bytes.load_le16(0)

inline fn is_plain(byte: u8) -> Bool { (byte -% ' ' < 95) & (byte != '"') & (byte != '\\') }

// Quotes the first `size` bytes of `source`. It copies whole rows where it can, even past those.
pub inline fn add_quoted(edit out: Buffer, source: [u8], size: Size) {
  out.add(`"`)
  var at = 0
  while at < size {
    // A byte takes at most four to write, and a row's worth may be written after the last.
    end = min(size, at + 1024)
    out.add_with(4 * (end - at) + 2 * row_size, (edit room) => {
      var written = 0
      while at < end {
        if at + row_size < source.size {
          (row, to) = (source[at..at + row_size + 1], written)
          edit target = room[to..to + row_size + 2]
          for k in 0..row_size { target[k] = row[k] }
          special = masks.first_set_bit(~masks.bitmask_x64(k => is_plain(row[k])))
          run = min(special, end - at)

          // Most runs end with a line, so that's written without asking.
          target.store_le16(run, escaped_newline)
          is_newline = (row[run] == '\n') & (run < end - at)
          (at, written) = (at + run + Int(is_newline), to + run + 2 * Int(is_newline))
          if is_newline | (special == row_size) | (at == end) { continue }
        }

        (at, written) = store_char(edit room, written, source[..size], at)
      }

      written
    })
  }

  out.add(`"`)
}

// Writes one character or byte. Returns where it ended in the text, and then in `out`.
fn store_char(edit out: [u8], to: Size, text: [u8], at: Size) -> (Size, Size) {
  byte = text[at]
  if is_plain(byte) { return (at + 1, store(edit out, to, [byte])) }
  if text.decode_char(at) is some((char, size)) and size > 1 and is_visible(char) {
    return (at + size, store(edit out, to, text[at..at + size]))
  }

  (at + 1, store_escaped(edit out, to, byte))
}

// If a no-break or zero-width space were shown as it is, two different sentences would look alike.
fn is_visible(char: Char) -> Bool {
  not (char.is_unsafe_to_print() or char.is_space() or unicode.is_default_ignorable(char))
}

fn store_escaped(edit out: [u8], to: Size, byte: u8) -> Size {
  digits = "0123456789abcdef"
  match byte {
    '\n' => store(edit out, to, `\n`)
    '\r' => store(edit out, to, `\r`)
    '\t' => store(edit out, to, `\t`)
    '"' | '\\' => store(edit out, to, ['\\', byte])
    else => store(edit out, to, ['\\', 'x', digits[byte >> 4], digits[byte & 15]])
  }
}

// Adds the bytes that a quoted text stands for. Returns false if it's malformed.
pub fn add_unquoted(edit out: Buffer, quoted: [u8]) -> Bool {
  var rest = quoted.strip_prefix(`"`)?.strip_suffix(`"`) else return false
  loop {
    (ordinary, escaped) = rest.cut('\\')
    out.add(ordinary)
    (byte, unread) = read_escape(escaped else return true) else return false
    out.add([byte])
    rest = unread
  }
}

// A shortcut for a text that starts with a quotation and a newline, and goes on for a row after
// them. Adds what that stands for and returns its size, or else adds nothing.
pub inline fn add_usual_line(edit out: Buffer, text: [u8]) -> Size? {
  if text is not ['"', ..] { return none }
  start = out.size
  var at: Size = 1
  while at + row_size + 4 <= text.size {
    row = text[at..at + row_size + 4]
    run = masks.first_set_bit(
      masks.bitmask_x64(k => (row[k] == '\\') | (row[k] == '"') | (row[k] == '\n'))
    )

    // Most runs end with an escaped newline, so that's written without asking.
    pair = row.load_le16(run)
    is_newline = pair == escaped_newline
    out.add_with(row_size + 1, (edit room) => {
      edit target = room[..row_size + 1]
      for k in 0..row_size { target[k] = row[k] }
      target[run] = '\n'
      run + Int(is_newline)
    })

    at += run + 2 * Int(is_newline)
    if is_newline | (run == row_size) { continue }
    if pair == quote_and_newline { return at + 2 }
    if row[run] != '\\' { break }
    (byte, unread) = read_escape(text[at + 1..]) else break
    out.add([byte])
    at = text.size - unread.size
  }

  out.truncate(start)
  none
}

// Reads what follows a backslash, and returns its byte and the rest.
fn read_escape(text: [u8]) -> (u8, [u8])? {
  match try text.first() {
    'n' => ('\n', text[1..])
    'r' => ('\r', text[1..])
    't' => ('\t', text[1..])
    '"' | '\\' => (text[0], text[1..])
    'x' if text.size >= 3 => (try u8.of(try text[1..3].parse_digits(16)), text[3..])
    else => none
  }
}
