// Finds the changes between two revisions.
import parallel
import ./boilerplate
import ./breaks
import ./census { Census, nowhere }
import ./edits
import ./lister { Lister }
import ./look_alikes { LookAlike }
import ./matching { Matching }
import ./passages { Passage }
import ./renumbering { Renumbering }
import ./revision { Revision }
import ./rewraps
import ./roles { sentence_of }
import ./shifts { Shifter }
import ./side { Side }
import ./stand_ins { StandIns }
import ./trades { Trade }

pub table Kind           | label: Str {
  moved_with_new_number  | "moved and edited, number changed"
  new_number             | "edited, number changed"
  moved_onto_number      | "moved, in place of another number"
  renumbered_onto_number | "moved and renumbered, in place of another number"
  moved_and_edited       | "moved and edited"
  edited                 | "edited"
  moved                  | "moved"
  moved_and_renumbered   | "moved and renumbered"
  inserted               | "inserted"
  removed                | "removed"
  renumbered             | "renumbered"
  respaced               | "respaced"
}

// `count` sentences, and where they start in each revision, which is `nowhere` if it lacks them.
// A respacing only lacks one side if it's the space before the first word.
pub data Change { kind: Kind, old_at: u32, new_at: u32, count: u32, differences: u32 = 0 }

// Changes that follow one another. `numbers` has two lines for each of their differences, which
// `numbers.add_difference` describes.
pub data Batch { changes: List<Change> = [], numbers: List<u8> = [] }

// Returns the changes in reading order, except that mere changes of spacing come last, and with
// `--clauses` what each clause became. Each rewrapped stretch becomes one sentence of its revision,
// and the changes count it as one.
pub fn list(
  edit before: Revision,
  edit after: Revision,
  take counted: Census,
  by_clause: Bool = false,
) -> (List<Batch>, Renumbering?) {
  proved require counted.is_for(before, after)
  claim before.text == old before.text and after.text == old after.text
  claim after.old_text == old after.old_text

  var renumbering: Renumbering? = if by_clause { Renumbering(before, after) } else { none }
  texts = stand_ins.texts(counted, before, after, renumbering)
  var (copies, census) = stand_ins.count(texts, counted)

  var matching = Matching(edit census)
  unjoined = StandIns(copies, before, after)
  boilerplate.settle_strays(edit matching, census, unjoined.before, unjoined.after)

  gaps = rewraps.find(matching, (was, now) => {
    if renumbering is some(known) { return known.is_rewrap(before, was, after, now) }
    if copies is none { return rewraps.have_same_words(before, was, after, now) }
    rewraps.are_same_but_for_breaks(before, was, after, now)
  })

  rewraps.join(gaps, edit matching, edit census, edit before, edit after)
  if edit copies is some(made) {
    rewraps.join_sentences(gaps, edit made.before, edit made.after)
  }

  joined = StandIns(copies, before, after)
  aside = pair_the_rest(edit matching, census, joined)
  if edit renumbering is some(known) {
    shifts.cover_clauses(
      edit matching,
      Shifter { revision: before, outline: known.olds, bare: Side.old(census, joined.before) },
      Shifter { revision: after, outline: known.news, bare: Side.new(census, joined.after) },
      so_far => arrange(so_far, census, aside, joined),
    )
    known.follow(matching, census, before, after)
  }

  if copies is not none {
    judge_pairs(edit census, matching, before, after, renumbering)
  }

  (found, displaced) = arrange(matching, census, aside, joined)
  batches =
    Lister { before, after, stand_ins: joined, matching, found, displaced, renumbering }.batches()
  (batches, renumbering)
}

// Pairs the edits and the last of the boilerplate. Returns the sentences that have traded.
fn pair_the_rest(edit matching: Matching, census: Census, joined: StandIns) -> List<Trade> {
  StandIns { before, after } = joined
  var aside = trades.set_aside(edit matching, census, after)
  edits.pair_up(edit matching, census, before, after)
  trades.put_back(edit matching, edit aside)
  boilerplate.settle_rest(edit matching, census, before, after)
  aside
}

// Copies can hide a difference, or make one. So this makes each pair count as the same or as an
// edit by what the revisions really have.
fn judge_pairs(
  edit census: Census,
  matching: Matching,
  before: Revision,
  after: Revision,
  renumbering: Renumbering?,
) {
  are_same = parallel.filled_by(matching.old_of.size, new_at => {
    if matching.is_new_free(new_at) { return false }
    old_at = matching.old_of[new_at]
    known = renumbering else return breaks.are_same(before.sentence(old_at), after.sentence(new_at))
    known.explains(sentence_of(before, old_at), sentence_of(after, new_at))
  })

  for new_at, old_at in matching.old_of {
    if old_at != nowhere { census.overrule(old_at, new_at, are_same[new_at]) }
  }
}

// Returns the passages, and the look-alike that each has displaced.
fn arrange(
  matching: Matching,
  census: Census,
  aside: [Trade],
  joined: StandIns,
) -> (List<Passage>, Map<Int, LookAlike>) {
  var found = passages.find(matching, census)
  traded = trades.set_apart(edit found, aside)
  displaced = look_alikes.mark(edit found, traded, joined.before, joined.after)
  passages.decide_moves(edit found)
  (found, displaced)
}
