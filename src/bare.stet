// Makes a bare copy of each revision, which has the same sentences without their clause numbers
// and references. The copies are what `--clauses` counts, matches and pairs.
import parallel
import ./census { Census }
import ./clauses { Outline, opening_of }
import ./intake { Precut }
import ./mending
import ./revision { Revision }
import ./roles { Sentence, bare_text, may_have_reference, words_of }
import ./side { Side }

pub fn copies(
  census: Census,
  before: Revision,
  olds: Outline,
  after: Revision,
  news: Outline,
) -> (Precut, Precut) {
  (old_side, new_side) = (Side.old(census, before), Side.new(census, after))
  (old_readings, new_readings) =
    parallel.both_complete(() => readings_of(old_side, olds), () => readings_of(new_side, news))

  // If only one revision took a sentence's numbering out, it would no longer match itself.
  var disputed = Set<u32>()
  for id, was in old_readings {
    now = new_readings.get(id) else continue  // A break may have spoiled the numbering.
    if not (is_among(was, now) or is_among(now, was)) { disputed.add(id) }
  }

  parallel.both_complete(
    () => bare_copy(old_side, olds, disputed),
    () => bare_copy(new_side, news, disputed),
  )
}

// This is `copies` for revisions that have breaks. They're mended last, since a sentence that was
// renumbered only meets its other copies once it's bare.
pub fn mended_copies(
  before: Revision,
  olds: Outline,
  after: Revision,
  news: Outline,
) -> (Precut, Precut) {
  (old_copy, new_copy) = copies(mended_census(before, after), before, olds, after, news)
  pair = intake.pair_precut(old_copy, new_copy)
  mending.copies(pair.before, pair.after)
}

fn mended_census(before: Revision, after: Revision) -> Census {
  (old_copy, new_copy) = mending.copies(before, after)
  intake.pair_precut(old_copy, new_copy).census
}

// For each sentence that both revisions have and that opens with a numbering, returns whether each
// of its occurrences starts a clause.
fn readings_of(side: Side, outline: Outline) -> Map<u32, List<Bool>> {
  Side { census, revision, ids } = side
  var readings = Map<u32, List<Bool>>()
  for at, id in ids {
    if census.is_in_both(id) and opening_of(revision.sentence(at)) is not none {
      readings.get_or_insert(id, []).push(outline.has_start(revision.offset(at)))
    }
  }

  readings
}

// Returns whether `all` has each of `some_of` in the same order. A title that's also in a list of
// contents is then in no dispute just because one revision lacks that list.
fn is_among(some_of: [Bool], all: [Bool]) -> Bool {
  var found = 0
  for reading in all { found += Int(some_of.get(found) == reading) }
  found == some_of.size
}

fn bare_copy(side: Side, outline: Outline, disputed: Set<u32>) -> Precut {
  Side { revision, ids, .. } = side
  var bare = Precut(revision.offset(revision.count()))
  for at, id in ids {
    (sentence, start) = (revision.sentence(at), revision.offset(at))
    whole = Sentence { text: sentence, start }
    if opening_of(sentence) is not none and outline.has_start(start) and not disputed.has(id) {
      bare.add(bare_text(words_of(whole, outline)))
    } else if may_have_reference(sentence) {
      bare.add(bare_text(words_of(whole, Outline {})))
    } else {
      bare.add(sentence)
    }
  }

  bare
}
