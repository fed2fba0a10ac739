// Finds the line of any offset in a text, by counting from the start of its block.

const block_size = 512

pub type LineIndex { text: [u8], newlines_before: List<Int> }

pub fn LineIndex.new(text: [u8]) -> LineIndex {
  var newlines_before: List<Int> = [0], total = 0
  for block in text.chunks(block_size) {
    total += count_newlines(block)
    newlines_before.push(total)
  }

  LineIndex { text, newlines_before }
}

// The first line is 1.
pub fn LineIndex.line_at(self, offset: Size) -> Int {
  block = offset / block_size
  1 + @newlines_before[block] + count_newlines(@text[block * block_size..offset])
}

simd fn count_newlines(text: [u8]) -> Int { text.count(byte => byte == '\n') }

test "agrees with counting from the start" {
  text = "ab\n\nc".repeat(300).into_bytes()[..each(0, 511, 512, 1024, 1500)]
  index = LineIndex(text)
  for at in 0..=text.size { expect index.line_at(at) == text[..at].split('\n').count() }
}
