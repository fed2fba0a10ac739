// Finds text that rewrapping has cut into other sentences.
//
// A page break, or a line break before "4.2.", can move a sentence's end though no word changed.
// The pieces then match nothing, but the stretch that they make up still has the same words.
import parallel
import ./breaks
import ./census { Census }
import ./matching { Matching }
import ./overlap
import ./revision { Revision }
import ./stretch { Stretch }
import ./wording { body_of, without_gap }

// An old stretch, and the new one between the same neighbors.
pub type Gap = (Stretch, Stretch)

// Returns each gap whose free sentences pass a test of having the same words in both revisions.
pub inline fn find(matching: Matching, are_same: pure fn(Stretch, Stretch) -> Bool) -> List<Gap> {
  // If one sentence had the same words as another, they would have been matched.
  matching.gaps_where((was, now) => was.count() + now.count() > 2 and are_same(was, now))
}

// Makes each gap one matched sentence. That renumbers the sentences after them.
pub fn join(
  gaps: [Gap],
  edit matching: Matching,
  edit census: Census,
  edit before: Revision,
  edit after: Revision,
) {
  claim before.text == old before.text and after.text == old after.text
  claim after.old_text == old after.old_text

  if gaps.is_empty() { return }
  (olds, news) = (gaps.map(gap => gap.0), gaps.map(gap => gap.1))
  matching.join(olds, news)
  _ = parallel.both_complete(
    () => census.join(olds, news),
    () => join_sentences(gaps, edit before, edit after),
  )
}

pub fn join_sentences(gaps: [Gap], edit before: Revision, edit after: Revision) {
  claim before.text == old before.text and after.text == old after.text
  claim after.old_text == old after.old_text

  _ = parallel.both_complete(
    () => after.join(gaps.map(gap => gap.1)),
    () => before.join(gaps.map(gap => gap.0).sorted_by(stretch => stretch.start)),
  )
}

pub fn have_same_words(before: Revision, was: Stretch, after: Revision, now: Stretch) -> Bool {
  // Most gaps are edits, and differ before either of their first sentences ends.
  (first, other) = (body_of(before.sentence(was.start)), body_of(after.sentence(now.start)))
  shared = overlap.head_but_for_spaces(first, other)
  if shared < min(first.size, other.size)
      and not first[shared].is_space()
      and not other[shared].is_space() {
    return false
  }

  wording.is_same(before.text_of(was), after.text_of(now))
}

// This is `have_same_words` for revisions that have breaks.
pub fn are_same_but_for_breaks(
  before: Revision,
  was: Stretch,
  after: Revision,
  now: Stretch,
) -> Bool {
  breaks.are_same(as_one_sentence(before, was), as_one_sentence(after, now))
}

// Returns a stretch's text with plain spaces after each sentence, since a hyphen that ends one
// isn't a break.
pub fn as_one_sentence(revision: Revision, stretch: Stretch) -> List<u8> {
  var text = List<u8>()
  for at in stretch.start..stretch.end {
    sentence = revision.sentence(at)
    body = without_gap(sentence)
    text.extend(body)
    text.grow_by(sentence.size - body.size, ' ')
  }

  text
}
