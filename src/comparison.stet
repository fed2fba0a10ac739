// The whole comparison, from two texts to their report.
import ./changes
import ./report
import ./revision { Revision }

// The tables keep a sentence's position in 32 bits.
pub data TooManySentences {}

pub fn compare(old_text: [u8], new_text: [u8]) -> List<u8> {
  (before, after) = (Revision(old_text), Revision(new_text))
  if max(before.count(), after.count()) > u32.max_value() { fail TooManySentences {} }

  report.write(before, after, changes.list(before, after))
}
