// Writes any bytes as one line of UTF-8 in quotes, which is safe to show and hides nothing.
import masks
import unicode
import ./buffer { Buffer, copy_row, low_bits, row_size, store }

const escaped_newline = `\n`.bytes.load_le16(0)

inline fn is_plain(byte: u8) -> Bool { (byte -% ' ' < 95) & (byte != '"') & (byte != '\\') }

// Quotes the first `size` bytes of `source`. It copies whole rows where it can, even past those.
pub inline fn add_quoted(edit out: Buffer, source: [u8], size: Size) {
  out.add(`"`)
  var at = 0
  while at < size {
    // A byte takes at most four to write, and a few rows may be written after the last.
    end = min(size, at + 1024)
    out.make_room(4 * (end - at) + 4 * row_size)
    edit room = out.room()
    var written = 0
    while at < end {
      if at + 2 * row_size < source.size {
        rows = source[at..at + 2 * row_size + 1]
        newlines = masks.bitmask_x64(k => rows[k] == '\n')
        others = ~(masks.bitmask_x64(k => is_plain(rows[k])) | newlines)
        run = min(end - at, row_size)
        if others & low_bits(run) == 0 {
          (at, written) =
            (at + run, written + store_lines(edit room[written..], rows, run, newlines))
          continue
        }

        plain_run = masks.first_set_bit(others)
        (at, written) =
          (at + plain_run, written + store_lines(edit room[written..], rows, plain_run, newlines))
      }

      (at, written) = store_char(edit room, written, source[..size], at)
    }

    out.keep(written)
  }

  out.add(`"`)
}

// Writes the first `size` bytes, which are plain but for newlines, and returns how many that took.
// The row is copied again from each newline on. Most have one or none, so one is done without
// asking.
inline fn store_lines(edit room: [u8], rows: [u8], size: Size, newlines: u64) -> Size {
  require rows.size > 2 * row_size, size <= row_size

  edit out = room[..4 * row_size]
  var left = newlines & low_bits(size)
  count = left.count_ones()
  copy_row(edit out, 0, rows, 0)
  for added in 0..max(count, 1) {
    at = masks.first_set_bit(left)
    out.store_le16(at + added, escaped_newline)
    copy_row(edit out, at + added + 2, rows, at + 1)
    left = masks.clear_first_set_bit(left)
  }

  size + count
}

// Writes one character or byte. Returns where it ended in the text, and then in `out`.
fn store_char(edit out: [u8], to: Size, text: [u8], at: Size) -> (Size, Size) {
  byte = text[at]
  if is_plain(byte) { return (at + 1, store(edit out, to, [byte])) }
  if text.decode_char(at) is some((char, size)) and size > 1 and is_visible(char) {
    return (at + size, store(edit out, to, text[at..at + size]))
  }

  (at + 1, store_escaped(edit out, to, byte))
}

// If a no-break or zero-width space were shown as it is, two different sentences would look alike.
fn is_visible(char: Char) -> Bool {
  not (char.is_unsafe_to_print() or char.is_space() or unicode.is_default_ignorable(char))
}

fn store_escaped(edit out: [u8], to: Size, byte: u8) -> Size {
  digits = "0123456789abcdef"
  match byte {
    '\n' => store(edit out, to, `\n`)
    '\r' => store(edit out, to, `\r`)
    '\t' => store(edit out, to, `\t`)
    '"' | '\\' => store(edit out, to, ['\\', byte])
    else => store(edit out, to, ['\\', 'x', digits[byte >> 4], digits[byte & 15]])
  }
}
