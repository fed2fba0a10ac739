// One revision of the submission, cut into sentences.
import parallel
import ./rising { Rising }
import ./sentences
import ./stretch { Stretch, keep_firsts }
import ./wording

// Sentence i is the text from bounds[i] to bounds[i + 1], and starts on lines[i]. hashes[i] is the
// hash of its wording.
pub data Revision { text: [u8], bounds: Rising, lines: Rising, hashes: List<u64> }

// A block of this size stays in a core's cache while it's worked on.
const usual_block_size = 512 * 1024

pub fn Revision.new(text: [u8], block_size: sentences.BlockSize = usual_block_size) -> Revision {
  parts = parallel.map(sentences.blocks(text, block_size), block => {
    cut = sentences.cut(block)
    hashes = hash_each(block.text, cut.ends)
    (cut, hashes)
  })

  var revision = Revision { text, bounds: Rising.from(0), lines: Rising.from(1), hashes: [] }
  for (cut, hashes) in parts {
    revision.bounds.extend(revision.bounds.last(), cut.ends)
    revision.lines.extend(revision.lines.last(), cut.lines)
    revision.hashes.extend(hashes)
  }

  revision
}

simd fn hash_each(text: [u8], ends: [Size]) -> List<u64> {
  var start = 0
  ends.map(end => spread(wording.hash(text[replace(edit start, end)..end])))
}

fn spread(hash: u32) -> u64 { (u64(hash) << 32) | u64(hash) }

pub fn Revision.count(self) -> Size { @hashes.size }
pub fn Revision.sentence(self, at: Int) -> [u8] { @text[@bounds.at(at)..@bounds.at(at + 1)] }

pub fn Revision.text_of(self, stretch: Stretch) -> [u8] {
  @text[@bounds.at(stretch.start)..@bounds.at(stretch.end)]
}

// Makes each stretch one sentence.
pub fn Revision.join(edit self, stretches: [Stretch]) {
  keep_firsts(edit @hashes, stretches)
  @bounds.keep_firsts(stretches)
  @lines.keep_firsts(stretches)
}
