// Writes any bytes as one line of UTF-8 in quotes, which is safe to show and hides nothing.
import unicode

const plain = ascii_set_where(byte => byte is ' '..='~' and byte != '"' and byte != '\\')

pub fn add_quoted(edit out: List<u8>, text: [u8]) {
  out.push('"')
  var at = 0
  loop {
    end = text.skip(at, plain)
    out.extend(text[at..end])
    if end == text.size { break }

    if text.decode_char(end) is some((char, size)) and size > 1 and is_visible(char) {
      out.extend(text[end..end + size])
      at = end + size
    } else {
      add_escaped(edit out, text[end])
      at = end + 1
    }
  }

  out.push('"')
}

// If a no-break or zero-width space were shown as it is, two different sentences would look alike.
fn is_visible(char: Char) -> Bool {
  not (char.is_unsafe_to_print() or char.is_space() or unicode.is_default_ignorable(char))
}

fn add_escaped(edit out: List<u8>, byte: u8) {
  match byte {
    '\n' => out.extend(`\n`)
    '\r' => out.extend(`\r`)
    '\t' => out.extend(`\t`)
    '"' => out.extend(`\"`)
    '\\' => out.extend(`\\`)
    else => out.extend("\\x{Int(byte).hex(2)}")
  }
}

// Adds the bytes that a quoted text stands for. Returns false if it's malformed.
pub fn add_unquoted(edit out: List<u8>, quoted: [u8]) -> Bool {
  var rest = quoted.strip_prefix(`"`)?.strip_suffix(`"`) else return false
  loop {
    (ordinary, escaped) = rest.cut('\\')
    out.extend(ordinary)
    (byte, unread) = read_escape(escaped else return true) else return false
    out.push(byte)
    rest = unread
  }
}

// Reads what follows a backslash, and returns its byte and the rest.
fn read_escape(text: [u8]) -> (u8, [u8])? {
  match try text.first() {
    'n' => ('\n', text[1..])
    'r' => ('\r', text[1..])
    't' => ('\t', text[1..])
    '"' | '\\' => (text[0], text[1..])
    'x' if text.size >= 3 => (try u8.of(try text[1..3].parse_digits(16)), text[3..])
    else => none
  }
}
