import ./drafts { any_revisions }
import ./plain/comparison as plain

test "the report is the plain program's" (size: u8) {
  (old_text, new_text) = any_revisions(size % 100)
  expect compare(old_text, new_text).utf8_lossy() == plain.compare(old_text, new_text).utf8_lossy()
}
