import ./drafts { any_revisions }
import ./plain/comparison as plain
import ./runs

test "the report is the plain program's" (size: u8, block_size: u16) {
  (old_text, new_text) = any_revisions(size % 100)
  expect runs.compare(old_text, new_text, block_size % 2000 + 1).utf8_lossy()
    == plain.compare(old_text, new_text).utf8_lossy()
}
