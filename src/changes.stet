// Finds the changes between two revisions.
import parallel
import ./bare
import ./boilerplate
import ./breaks
import ./census { Census, nowhere }
import ./clauses
import ./edits
import ./intake { Pair, Precut }
import ./lister { Lister }
import ./look_alikes { LookAlike }
import ./matching { Matching }
import ./mending
import ./passages { Passage }
import ./renumbering { Renumbering }
import ./revision { Revision }
import ./rewraps
import ./roles { sentence_of }
import ./shifts { Side }
import ./trades { Trade }

pub table Kind           | label: Str {
  moved_with_new_number  | "moved and edited, number changed"
  new_number             | "edited, number changed"
  moved_onto_number      | "moved, in place of another number"
  renumbered_onto_number | "moved and renumbered, in place of another number"
  moved_and_edited       | "moved and edited"
  edited                 | "edited"
  moved                  | "moved"
  moved_and_renumbered   | "moved and renumbered"
  inserted               | "inserted"
  removed                | "removed"
  renumbered             | "renumbered"
  respaced               | "respaced"
}

// `count` sentences, and where they start in each revision, which is `nowhere` if it lacks them.
// A respacing only lacks one side if it's the space before the first word.
pub data Change { kind: Kind, old_at: u32, new_at: u32, count: u32, differences: u32 = 0 }

// Changes that follow one another. `numbers` has two lines for each of their differences, which
// `numbers.add_difference` describes.
pub data Batch { changes: List<Change> = [], numbers: List<u8> = [] }

// Returns the changes in reading order, except that mere changes of spacing come last. Each
// rewrapped stretch becomes one sentence of its revision, and the changes count it as one.
pub fn list(edit before: Revision, edit after: Revision, take census: Census) -> List<Batch> {
  proved require census.is_for(before, after)
  claim before.text == old before.text and after.text == old after.text
  claim after.old_text == old after.old_text

  if breaks.are_in(before, after) {
    return list_by_copies(edit before, edit after, mending.copies(before, after), none).0
  }

  var matching = Matching(edit census)
  boilerplate.settle_strays(edit matching, census, before, after)
  gaps = rewraps.find(matching, (was, now) => rewraps.have_same_words(before, was, after, now))
  rewraps.join(gaps, edit matching, edit census, edit before, edit after)
  aside = pair_the_rest(edit matching, census, before, after)
  (found, displaced) = arrange(matching, census, aside, before, after)
  Lister {
    before,
    after,
    bare_before: before,
    bare_after: after,
    matching,
    found,
    displaced,
  }.batches()
}

// This is `list` for `--clauses`, which goes by bare copies.
pub fn list_by_clause(
  edit before: Revision,
  edit after: Revision,
  census: Census,
) -> (List<Batch>, Renumbering) {
  claim before.text == old before.text and after.text == old after.text
  claim after.old_text == old after.old_text

  (olds, news) = (clauses.Outline(before), clauses.Outline(after))
  copies = if breaks.are_in(before, after) {
    bare.mended_copies(before, olds, after, news)
  } else {
    bare.copies(census, before, olds, after, news)
  }

  (batches, renumbering) =
    list_by_copies(edit before, edit after, copies, Renumbering { olds, news })
  (batches, renumbering else panic("it's given back"))
}

// Takes the same steps as `list` with copies of the revisions, which are bare or mended or both,
// and then judges each pair by what the revisions really have. Any renumbering is given back filled
// in.
fn list_by_copies(
  edit before: Revision,
  edit after: Revision,
  copies: (Precut, Precut),
  take renumbering: Renumbering?,
) -> (List<Batch>, Renumbering?) {
  claim before.text == old before.text and after.text == old after.text
  claim after.old_text == old after.old_text

  var Pair { before: bare_before, after: bare_after, census, .. } =
    intake.pair_precut(copies.0, copies.1)

  var matching = Matching(edit census)
  boilerplate.settle_strays(edit matching, census, bare_before, bare_after)
  gaps = rewraps.find(matching, (was, now) => {
    known = renumbering else return rewraps.are_same_but_for_breaks(before, was, after, now)
    known.is_rewrap(before, was, after, now)
  })

  rewraps.join(gaps, edit matching, edit census, edit bare_before, edit bare_after)
  rewraps.join_sentences(gaps, edit before, edit after)
  aside = pair_the_rest(edit matching, census, bare_before, bare_after)

  if edit renumbering is some(known) {
    shifts.cover_clauses(
      edit matching,
      Side { revision: before, outline: known.olds, bare: bare_before, ids: census.old_ids },
      Side { revision: after, outline: known.news, bare: bare_after, ids: census.new_ids },
      so_far => arrange(so_far, census, aside, bare_before, bare_after),
    )
    known.follow(matching, census, before, after)
  }

  judge_pairs(edit census, matching, (was, now) => {
    known = renumbering else return breaks.are_same(before.sentence(was), after.sentence(now))
    known.explains(sentence_of(before, was), sentence_of(after, now))
  })

  (found, displaced) = arrange(matching, census, aside, bare_before, bare_after)
  batches = Lister {
    before,
    after,
    bare_before,
    bare_after,
    matching,
    found,
    displaced,
    renumbering,
  }.batches()

  (batches, renumbering)
}

// Pairs the edits and the last of the boilerplate. Returns the sentences that have traded.
fn pair_the_rest(
  edit matching: Matching,
  census: Census,
  before: Revision,
  after: Revision,
) -> List<Trade> {
  var aside = trades.set_aside(edit matching, census, after)
  edits.pair_up(edit matching, census, before, after)
  trades.put_back(edit matching, edit aside)
  boilerplate.settle_rest(edit matching, census, before, after)
  aside
}

// Makes each pair count as the same if it passes the test, and otherwise as an edit.
inline fn judge_pairs(edit census: Census, matching: Matching, is_same: pure fn(Int, Int) -> Bool) {
  are_same = parallel.filled_by(
    matching.old_of.size,
    new_at => not matching.is_new_free(new_at) and is_same(matching.old_of[new_at], new_at),
  )

  for new_at, old_at in matching.old_of {
    if old_at != nowhere { census.overrule(old_at, new_at, are_same[new_at]) }
  }
}

// Returns the passages, and the look-alike that each has displaced.
fn arrange(
  matching: Matching,
  census: Census,
  aside: [Trade],
  before: Revision,
  after: Revision,
) -> (List<Passage>, Map<Int, LookAlike>) {
  var found = passages.find(matching, census)
  traded = trades.set_apart(edit found, aside)
  displaced = look_alikes.mark(edit found, traded, before, after)
  passages.decide_moves(edit found)
  (found, displaced)
}
