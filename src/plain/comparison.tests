// This folder is the program as it was before it was tuned. The tests hold the fast one to its
// answers, so it shares no code with it. To change a rule, change it here first.
import ./changes
import ./report
import ./revision { Revision }

pub fn compare(old_text: [u8], new_text: [u8]) -> List<u8> {
  var before = Revision(old_text), after = Revision(new_text)
  found = changes.list(edit before, edit after)
  report.write(before, after, found)
}
