// Writes any bytes as one line of UTF-8 in quotes, which is safe to show and hides nothing.
import unicode

const plain = ascii_set_where(byte => byte is ' '..='~' and byte != '"' and byte != '\\')

pub fn add_quoted(edit out: List<u8>, text: [u8]) {
  out.push('"')
  var at = 0
  loop {
    end = text.skip(at, plain)
    out.extend(text[at..end])
    if end == text.size { break }

    if text.decode_char(end) is some((char, size)) and size > 1 and is_visible(char) {
      out.extend(text[end..end + size])
      at = end + size
    } else {
      add_escaped(edit out, text[end])
      at = end + 1
    }
  }

  out.push('"')
}

// If a no-break or zero-width space were shown as it is, two different sentences would look alike.
fn is_visible(char: Char) -> Bool {
  not (char.is_unsafe_to_print() or char.is_space() or unicode.is_default_ignorable(char))
}

fn add_escaped(edit out: List<u8>, byte: u8) {
  match byte {
    '\n' => out.extend(`\n`)
    '\r' => out.extend(`\r`)
    '\t' => out.extend(`\t`)
    '"' => out.extend(`\"`)
    '\\' => out.extend(`\\`)
    else => out.extend("\\x{Int(byte).hex(2)}")
  }
}
