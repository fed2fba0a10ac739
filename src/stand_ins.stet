// Chooses what stands in for each revision while its sentences are counted, matched and paired.
//
// A revision usually stands in for itself. But clause numbers, references and breaks would keep a
// sentence from matching, so then a copy stands in that has the same sentences without those.
import ./bare
import ./breaks
import ./census { Census }
import ./intake { Pair, Precut }
import ./mending
import ./renumbering { Renumbering }
import ./revision { Revision }

// Returns the copies' texts, if any are needed. They're bare with `--clauses`, and mended if either
// revision has a break.
pub fn texts(
  census: Census,
  before: Revision,
  after: Revision,
  renumbering: Renumbering?,
) -> (Precut, Precut)? {
  match (renumbering, breaks.are_in(before, after)) {
    (none, false) => none
    (none, true) => mending.copies(before, after)
    (some(known), false) => bare.copies(census, before, known.olds, after, known.news)
    (some(known), true) => bare.mended_copies(before, known.olds, after, known.news)
  }
}

pub data Copies { before: Revision, after: Revision }

// Takes in the copies, if there are any. Returns them, and the census of whatever stands in.
pub fn count(texts: (Precut, Precut)?, take of_revisions: Census) -> (Copies?, Census) {
  proved require of_revisions.is_complete()
  claim if succeeds { result.1.is_complete() }

  (olds, news) = texts else return (none, of_revisions)
  Pair { before, after, census, .. } = intake.pair_precut(olds, news)
  (Copies { before, after }, census)
}

pub data StandIns { before: read Revision, after: read Revision }

pub fn StandIns.new(copies: Copies?, before: Revision, after: Revision) -> StandIns {
  made = copies else return StandIns { before, after }
  StandIns { before: made.before, after: made.after }
}
