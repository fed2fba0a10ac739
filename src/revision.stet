// One revision of the submission, cut into sentences.
import ./sentences
import ./wording

// Sentence i is text[bounds[i]..bounds[i + 1]], and hashes[i] is the hash of its wording.
pub data Revision { text: [u8], bounds: List<Size>, hashes: List<u64> }

const sentences_per_job = 4096

pub fn Revision.new(text: [u8]) -> Revision {
  bounds = sentences.bounds(text)
  var hashes = List.filled(bounds.size - 1, u64(0))
  hashes.parallel_chunks(sentences_per_job, (first, edit chunk) => {
    var scratch = List<u8>()
    for i, edit hash in chunk {
      hash = wording.hash(text[bounds[first + i]..bounds[first + i + 1]], edit scratch)
    }
  })

  Revision { text, bounds, hashes }
}

pub fn Revision.count(self) -> Size { @hashes.size }
pub fn Revision.sentence(self, at: Int) -> [u8] { @text[@bounds[at]..@bounds[at + 1]] }
