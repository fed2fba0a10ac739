// One revision of the submission, cut into sentences.
import parallel
import ./sentences
import ./stretch { Stretch, keep_firsts }
import ./wording

// Sentence i is text[bounds[i]..bounds[i + 1]], and hashes[i] is the hash of its wording.
pub data Revision { text: [u8], bounds: List<Size>, hashes: List<u64> }

const sentences_per_job = 4096

pub fn Revision.new(text: [u8]) -> Revision { with_hashes(text, sentences.bounds(text)) }

// Cuts two texts at the same time.
pub fn both(old_text: [u8], new_text: [u8]) -> (Revision, Revision) {
  (old_bounds, new_bounds) =
    parallel.both_complete(() => sentences.bounds(old_text), () => sentences.bounds(new_text))
  (with_hashes(old_text, old_bounds), with_hashes(new_text, new_bounds))
}

fn with_hashes(text: [u8], take bounds: List<Size>) -> Revision {
  var hashes = List.filled(bounds.size - 1, u64(0))
  hashes.parallel_chunks(sentences_per_job, (first, edit chunk) => {
    var scratch = List<u8>()
    for i, edit hash in chunk {
      hash = wording.hash(text[bounds[first + i]..bounds[first + i + 1]], edit scratch)
    }
  })

  Revision { text, bounds, hashes }
}

pub fn Revision.count(self) -> Size { @hashes.size }
pub fn Revision.sentence(self, at: Int) -> [u8] { @text[@bounds[at]..@bounds[at + 1]] }

pub fn Revision.text_of(self, stretch: Stretch) -> [u8] {
  @text[@bounds[stretch.start]..@bounds[stretch.end]]
}

// Makes each stretch one sentence.
pub fn Revision.join(edit self, stretches: [Stretch]) {
  var scratch = List<u8>()
  for stretch in stretches {
    @hashes[stretch.start] = wording.hash(@text_of(stretch), edit scratch)
  }

  keep_firsts(edit @hashes, stretches)
  keep_firsts(edit @bounds, stretches)
}
