// Divides a long text into blocks that can each be cut into sentences by themselves, on any core.
import ./input { BlockSize }
import ./sentences { Block, cut, last_word }
import ./wording { spaces }

// Given the start of what's left of a text, returns the size of a block that it has all of. Returns
// none if there's no sentence that's sure to have ended.
pub fn block_size(text: [u8], is_first: Bool) -> Size? {
  claim if result is some(size) { size <= text.size }

  // The last word may be unfinished.
  var settled = text
  for _ in 0..3 {
    settled = settled[..settled.trim_end().size - last_word(settled).size]
  }

  // A blank line ends a sentence, whatever came before it.
  tail = settled.last_items(16 * 1024)
  if (tail.find_last_bytes("\n\n") else tail.find_last_bytes("\n\r\n")) is some(blank) {
    return text.skip(settled.size - tail.size + blank, spaces)
  }

  ends = cut(Block { text, size: text.size, is_first }).ends
  ends.last_where(end => end <= settled.size)
}

// Divides a text into blocks of about `usual_size` bytes, as more of it is read. It has got as far
// as `at`, and needs `wanted` bytes from there before it tries again.
pub type Divider { usual_size: BlockSize, pub readonly at: Size = 0, wanted: Size }

pub fn Divider.new(usual_size: BlockSize) -> Divider { Divider { usual_size, wanted: usual_size } }

pub fn Divider.next_blocks(edit self, text: [u8], is_whole: Bool) -> List<Block> {
  require @at <= text.size
  claim old @at <= @at <= text.size
    and text[..@at] == text[..old @at] + result.flat_map(block => block.bytes())
  claim if is_whole { @at == text.size }

  var found = List<Block>()
  while @at < text.size {
    (rest, is_first) = (text[@at..], @at == 0)
    if rest.size <= @wanted and not is_whole { break }
    size = if rest.size <= @wanted {
      rest.size
    } else {
      block_size(rest[..@wanted], is_first) else 0
    }

    if size > 0 { found.push(Block { text: rest, size, is_first }) }
    (@at, @wanted) = (@at + size, if size > 0 { @usual_size } else { 16 * @wanted })
  }

  found
}
