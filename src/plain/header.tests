// The first lines of a report, which say what it is and which two texts it's about.
import xxh

pub const title = "clausediff report 1"

// Identifies a text, to catch a report that's used with the wrong one.
pub fn fingerprint(text: [u8]) -> Text { "{text.size} bytes, xxh64 {xxh.xxh64(text).hex(16)}" }
