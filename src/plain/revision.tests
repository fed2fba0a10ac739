// One revision of the submission, cut into sentences.
import ./sentences
import ./stretch { Stretch, keep_firsts }
import ./wording

// Sentence i is text[bounds[i]..bounds[i + 1]], and hashes[i] is the hash of its wording.
pub data Revision { text: [u8], bounds: List<Size>, hashes: List<u64> }

pub fn Revision.new(text: [u8]) -> Revision { Revision.cut_at(text, sentences.bounds(text)) }

pub fn Revision.cut_at(text: [u8], take bounds: List<Size>) -> Revision {
  hashes = List.filled_by(bounds.size - 1, i => wording.hash(text[bounds[i]..bounds[i + 1]]))
  Revision { text, bounds, hashes }
}

pub fn Revision.count(self) -> Size { @hashes.size }
pub fn Revision.sentence(self, at: Int) -> [u8] { @text[@bounds[at]..@bounds[at + 1]] }

pub fn Revision.text_of(self, stretch: Stretch) -> [u8] {
  @text[@bounds[stretch.start]..@bounds[stretch.end]]
}

// Makes each stretch one sentence.
pub fn Revision.join(edit self, stretches: [Stretch]) {
  for stretch in stretches { @hashes[stretch.start] = wording.hash(@text_of(stretch)) }

  keep_firsts(edit @hashes, stretches)
  keep_firsts(edit @bounds, stretches)
}
