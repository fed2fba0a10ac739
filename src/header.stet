// The first lines of a report, which say what it is and which two texts it's about.
must not panic

import xxh
import ./format { Header, later_lines, name_of }
import ./patch { Error }

pub const title = "clausediff report 1"
pub const line_count = 3

// Identifies a text, to catch a report that's used with the wrong one.
pub type Fingerprint {
  size: Size = 0,
  hash: xxh.Xxh64,
  start: ProofOnly<xxh.Xxh64>,
  pub readonly bytes: ProofOnly<List<u8>> = proof_only([]),
}
  claim @size == min(@bytes.size, 1 << 56)
  claim @start.is_new(0) and @hash.is_after_add(@start, @bytes)

pub fn Fingerprint.new() -> Fingerprint {
  claim result.bytes == []

  hash = xxh.Xxh64.new()
  Fingerprint { hash, start: proof_only(hash) }
}

pub fn Fingerprint.add(edit self, piece: [u8]) {
  claim @bytes == old @bytes + piece

  @size = min(@size + piece.size, 1 << 56)  // No file or layout is longer.
  @hash.add(piece)
  proof xxh.adds_join64(@start, old @hash, @hash, @bytes, piece)
  @bytes = proof_only(@bytes + piece)
}

// What a report calls the text.
pub fn Fingerprint.name(self) -> Text {
  claim @bytes.size > 1 << 56 or result.bytes == name_of(@bytes)

  "{@size} bytes, xxh64 {@hash.digest().hex(16)}"
}

// Returns what a report calls its new text, and the lines after its header.
pub fn read(text: [u8], old_print: Fingerprint) -> (List<u8>, [u8]) {
  proved require old_print.bytes.size <= 1 << 56
  claim if succeeds {
    format.header(text)
      == Header { old_name: name_of(old_print.bytes), new_name: result.0, body: result.1 }
  }

  (first, after_first) = cut_line(text)
  (second, after_second) = cut_line(after_first)
  (third, body) = cut_line(after_second)
  if first != title.bytes { fail Error.unreadable(1) }
  old_name = second.strip_prefix("old: ") else fail Error.unreadable(2)
  new_name = third.strip_prefix("new: ") else fail Error.unreadable(3)
  if old_print.name().bytes != old_name { fail Error.wrong_old_text }
  (copy new_name, body)
}

fn cut_line(text: [u8]) -> ([u8], [u8]) {
  claim result == (format.header_line(text), later_lines(text))

  (line, some(rest)) = text.cut('\n') else return (text, [])
  (line.strip_suffix("\r") else line, rest)
}
