// Writes any bytes as one line of UTF-8 in quotes, which is safe to show and hides nothing.
import masks
import unicode
import ./buffer { Buffer, store }

const row_size = 64

inline fn is_plain(byte: u8) -> Bool { (byte -% ' ' < 95) & (byte != '"') & (byte != '\\') }

// Quotes the first `size` bytes of `source`. It copies whole rows where it can, even past those.
pub inline fn add_quoted(edit out: Buffer, source: [u8], size: Size) {
  out.add(`"`)
  var at = 0
  while at < size {
    // A byte takes at most four to write, and a row's worth may be written after the last.
    end = min(size, at + 1024)
    out.add_with(4 * (end - at) + 2 * row_size, (edit room) => {
      var written = 0
      while at < end {
        if at + row_size < source.size {
          (row, to) = (source[at..at + row_size + 1], written)
          edit target = room[to..to + row_size + 2]
          for k in 0..row_size { target[k] = row[k] }
          special = masks.first_set_bit(~masks.bitmask_x64(k => is_plain(row[k])))
          run = min(special, end - at)

          // Most runs end with a line, so that's written without asking.
          target.store_le16(run, 0x6e5c)
          is_newline = (row[run] == '\n') & (run < end - at)
          (at, written) = (at + run + Int(is_newline), to + run + 2 * Int(is_newline))
          if is_newline | (special == row_size) | (at == end) { continue }
        }

        (at, written) = store_char(edit room, written, source[..size], at)
      }

      written
    })
  }

  out.add(`"`)
}

// Writes one character or byte. Returns where it ended in the text, and then in `out`.
fn store_char(edit out: [u8], to: Size, text: [u8], at: Size) -> (Size, Size) {
  byte = text[at]
  if is_plain(byte) { return (at + 1, store(edit out, to, [byte])) }
  if text.decode_char(at) is some((char, size)) and size > 1 and is_visible(char) {
    return (at + size, store(edit out, to, text[at..at + size]))
  }

  (at + 1, store_escaped(edit out, to, byte))
}

// If a no-break or zero-width space were shown as it is, two different sentences would look alike.
fn is_visible(char: Char) -> Bool {
  not (char.is_unsafe_to_print() or char.is_space() or unicode.is_default_ignorable(char))
}

fn store_escaped(edit out: [u8], to: Size, byte: u8) -> Size {
  digits = "0123456789abcdef"
  match byte {
    '\n' => store(edit out, to, `\n`)
    '\r' => store(edit out, to, `\r`)
    '\t' => store(edit out, to, `\t`)
    '"' | '\\' => store(edit out, to, ['\\', byte])
    else => store(edit out, to, ['\\', 'x', digits[byte >> 4], digits[byte & 15]])
  }
}

// Adds the bytes that a quoted text stands for. Returns false if it's malformed.
pub fn add_unquoted(edit out: List<u8>, quoted: [u8]) -> Bool {
  var rest = quoted.strip_prefix(`"`)?.strip_suffix(`"`) else return false
  loop {
    (ordinary, escaped) = rest.cut('\\')
    out.extend(ordinary)
    (byte, unread) = read_escape(escaped else return true) else return false
    out.push(byte)
    rest = unread
  }
}

// Reads what follows a backslash, and returns its byte and the rest.
fn read_escape(text: [u8]) -> (u8, [u8])? {
  match try text.first() {
    'n' => ('\n', text[1..])
    'r' => ('\r', text[1..])
    't' => ('\t', text[1..])
    '"' | '\\' => (text[0], text[1..])
    'x' if text.size >= 3 => (try u8.of(try text[1..3].parse_digits(16)), text[3..])
    else => none
  }
}
