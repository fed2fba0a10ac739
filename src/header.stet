// The first lines of a report, which say what it is and which two texts it's about.
import xxh

pub const title = "clausediff report 1"

// Identifies a text, to catch a report that's used with the wrong one.
pub type Fingerprint { pub readonly size: Size = 0, hash: xxh.Xxh64 = xxh.Xxh64.new() }

pub fn Fingerprint.new() -> Fingerprint { Fingerprint {} }

pub fn Fingerprint.add(edit self, piece: [u8]) {
  @size += piece.size
  @hash.add(piece)
}

pub Fingerprint is Shown {
  fn text(self) -> Text { "{@size} bytes, xxh64 {@hash.digest().hex(16)}" }
}
