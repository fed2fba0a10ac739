// Makes a mended copy of each revision, in which sentences that differ only in breaks have the same
// wording. The copies are what's counted, matched and paired if there are any breaks.
import parallel
import ./breaks
import ./intake { Precut }
import ./jobs { sentences_per_job }
import ./revision { Revision }
import ./spellings { Skeleton, Spellings, for_each_word }
import ./wording

// The old revision's sentences, and then the new one's.
data Both { before: read Revision, after: read Revision }

fn Both.count(self) -> Size { @before.count() + @after.count() }

inline fn Both.sentence(self, at: Int) -> [u8] {
  if at < @before.count() { @before.sentence(at) } else { @after.sentence(at - @before.count()) }
}

// What the sentence at a position of `Both` is in its copy.
data Mended { at: Size, text: List<u8> }

pub fn copies(before: Revision, after: Revision) -> (Precut, Precut) {
  both = Both { before, after }
  var mended = unified(both)

  // A break that no copy of its sentence spells would hide a likeness to other sentences.
  words = spellings_of_words(both, mended)
  mended.parallel_each((_, edit each) => {
    if each.text.has('\n') { each.text = words.without_breaks(each.text) }
  })

  first_new = mended.partition_point(each => each.at < before.count())
  parallel.both_complete(
    () => mended_copy(before, 0, mended[..first_new]),
    () => mended_copy(after, before.count(), mended[first_new..]),
  )
}

// Returns in order the sentences that have a break, and those that may have the skeleton of one.
fn unified(both: Both) -> List<Mended> {
  var keys = parallel.filled_by(both.count(), at => Key(both.sentence(at), at))
  parallel.sort_by_int(edit keys, key => key.hash)
  families = keys.chunks_by(key => key.hash).filter(family => family.any(key => key.has_break))
  var found = parallel
    .map(families, family => {
      skeletons = family.map(key => Skeleton(both.sentence(key.at)))
      spellings = Spellings(skeletons)
      List.filled_by(family.size, i => Mended {
        at: family[i].at,
        text: spellings.unified(skeletons[i]) + [' '],
      })
    })
    .flatten()

  found.sort_by_int(each => each.at)
  found
}

// `hash` is that of the sentence's skeleton.
data Key { at: Size, hash: u32, has_break: Bool }

fn Key.new(sentence: [u8], at: Size) -> Key {
  if not sentence.has('-') {
    return Key { at, hash: wording.hash(sentence), has_break: false }
  }

  Key { at, hash: wording.hash(Skeleton(sentence).text), has_break: breaks.is_in(sentence) }
}

// Returns how the revisions spell the words that are still broken.
fn spellings_of_words(both: Both, mended: [Mended]) -> Spellings {
  var broken = Set<[u8]>()
  for each in mended {
    if not each.text.has('\n') { continue }
    for_each_word(each.text, (start, end) => {
      if each.text[start..end].has('\n') { broken.add(each.text[start..end]) }
    })
  }

  if broken.is_empty() { return Spellings([]) }
  wanted = Set.of(broken.map(word => Skeleton(word).text))

  // Each job finds most of the words again, and one core merges them, so the jobs are long ones.
  sets = jobs.map(both.count(), (first, limit) => {
    var found = Set<[u8]>()
    for at in first..limit {
      sentence = both.sentence(at)
      for_each_word(sentence, (start, end) => {
        word = sentence[start..end]
        is_wanted = if word.has('-') { wanted.has(Skeleton(word).text) } else { wanted.has(word) }
        if is_wanted { found.add(word) }
      })
    }

    found
  }, per_job: 4 * sentences_per_job)

  for found in sets { broken.add_all(found) }
  Spellings(broken.map(word => Skeleton(word)))
}

// The revision's sentences start at position `first`.
fn mended_copy(revision: Revision, first: Size, mended: [Mended]) -> Precut {
  var whole = Precut(revision.offset(revision.count())), done = 0
  for at in 0..revision.count() {
    if mended.get(done) is some(next) and next.at == first + at {
      whole.add(next.text)
      done += 1
    } else {
      whole.add(revision.sentence(at))
    }
  }

  whole
}
