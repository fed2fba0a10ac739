// The whole comparison, from two texts to their report.
import parallel
import ./application
import ./changes
import ./header { fingerprint }
import ./intake { Pair }
import ./report { Report }

pub fn compare(old_text: [u8], new_text: [u8]) -> List<u8> {
  var Pair { before, after, census } = Pair(old_text, new_text)
  found = changes.list(edit before, edit after, census)
  report = Report(fingerprint(old_text), fingerprint(new_text), before, after, found)
  written = parallel.filled_by(report.part_count(), index => report.part(index)).flatten()
  if not rebuilds(old_text, written, new_text) { panic("the report doesn't give the new text") }
  written
}

pub fn rebuilds(old_text: [u8], written: [u8], new_text: [u8]) -> Bool {
  (application.in_memory(old_text, written) == new_text) catch _ { false }
}
