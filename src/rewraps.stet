// Finds text that rewrapping has cut into other sentences.
//
// A page break, or a line break before "4.2.", can move a sentence's end though no word changed.
// The pieces then match nothing, but the stretch that they make up still has the same words.
import ./census { Census }
import ./matching { Matching }
import ./revision { Revision }
import ./stretch { Stretch }
import ./wording

// Where all the free sentences between two neighbors have the same words in both revisions, makes
// them one matched sentence. That renumbers the sentences after them.
pub fn join(
  edit matching: Matching,
  edit census: Census,
  edit before: Revision,
  edit after: Revision,
) {
  var olds = List<Stretch>(), news = List<Stretch>()
  matching.for_each_gap((was, now) => {
    if not wording.is_same(before.text_of(was), after.text_of(now)) { return }
    olds.push(was)
    news.push(now)
  })

  if olds.is_empty() { return }
  matching.join(olds, news)
  census.join(olds, news)
  before.join(olds)
  after.join(news)
}
