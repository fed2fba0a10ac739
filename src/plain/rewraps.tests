// Finds text that rewrapping has cut into other sentences.
//
// A page break, or a line break before "4.2.", can move a sentence's end though no word changed.
// The pieces then match nothing, but the stretch that they make up still has the same words.
import ./breaks
import ./census { Census }
import ./matching { Matching }
import ./revision { Revision }
import ./stretch { Stretch }

// Where all the free sentences between two neighbors have the same words in both revisions, makes
// them one matched sentence. That renumbers the sentences after them. Returns the stretches.
pub fn join(
  edit matching: Matching,
  edit census: Census,
  edit before: Revision,
  edit after: Revision,
  are_same: fn(Stretch, Stretch) -> Bool,
) -> (List<Stretch>, List<Stretch>) {
  var olds = List<Stretch>(), news = List<Stretch>()
  matching.for_each_gap((was, now) => {
    if not are_same(was, now) { return }
    olds.push(was)
    news.push(now)
  })

  if olds.is_empty() { return (olds, news) }
  matching.join(olds, news)
  census.join(olds, news)
  before.join(olds)
  after.join(news)
  (olds, news)
}

// A hyphen that ends a sentence isn't a break.
pub fn have_same_words(before: Revision, was: Stretch, after: Revision, now: Stretch) -> Bool {
  breaks.are_same(marked_text(before, was), marked_text(after, now))
}

fn marked_text(revision: Revision, stretch: Stretch) -> List<u8> {
  List
    .filled_by(stretch.count(), i => breaks.marked(revision.sentence(stretch.start + i)))
    .join(" ")
}
