// The whole comparison, from two texts to their report.
import ./changes
import ./patch
import ./report
import ./revision { Revision }

// The tables keep a sentence's position in 32 bits.
pub data TooManySentences {}

pub fn compare(old_text: [u8], new_text: [u8]) -> List<u8> {
  claim if succeeds { rebuilds(old_text, result, new_text) }

  var before = Revision(old_text), after = Revision(new_text)
  if max(before.count(), after.count()) > u32.max_value() { fail TooManySentences {} }

  found = changes.list(edit before, edit after)
  written = report.write(before, after, found)
  if not rebuilds(old_text, written, new_text) { panic("the report doesn't give the new text") }
  written
}

pub fn rebuilds(old_text: [u8], written: [u8], new_text: [u8]) -> Bool {
  (patch.apply(old_text, written) == new_text) catch _ { false }
}
