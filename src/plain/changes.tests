// Lists the changes between two revisions.
import ./boilerplate
import ./breaks
import ./census { Census }
import ./edits
import ./look_alikes
import ./matching { Matching }
import ./mending
import ./numbers
import ./passages { Passage }
import ./renumbering { Renumbering }
import ./revision { Revision }
import ./rewraps
import ./shifts { Side }
import ./stretch { Stretch }
import ./trades

pub table Kind           | label: Str {
  moved_with_new_number  | "moved and edited, number changed"
  new_number             | "edited, number changed"
  moved_onto_number      | "moved, in place of another number"
  renumbered_onto_number | "moved and renumbered, in place of another number"
  moved_and_edited       | "moved and edited"
  edited                 | "edited"
  moved                  | "moved"
  moved_and_renumbered   | "moved and renumbered"
  inserted               | "inserted"
  removed                | "removed"
  renumbered             | "renumbered"
  respaced               | "respaced"
}

// `count` sentences, and where they start in each revision that has them.
pub data Change {
  kind: Kind,
  old_at: Size?,
  new_at: Size?,
  count: Size,
  new_numbers: List<numbers.Difference> = [],
}

// Returns the changes in reading order, except that mere changes of spacing come last. Each
// rewrapped stretch becomes one sentence of its revision, and the changes count it as one.
// Sentences are matched as `bare_before` and `bare_after` have them. Also returns the stale
// references, each with its new sentence.
pub fn list(
  edit before: Revision,
  edit after: Revision,
  take bare_before: Revision,
  take bare_after: Revision,
  edit renumbering: Renumbering?,
) -> (List<Change>, List<(Size, numbers.Difference)>) {
  var census = Census(bare_before, bare_after)
  var matching = Matching(census)
  boilerplate.settle_strays(edit matching, census, bare_before, bare_after)
  (olds, news) = rewraps.join(
    edit matching,
    edit census,
    edit bare_before,
    edit bare_after,
    (was, now) => {
      if was.count() + now.count() == 2 { return false }
      known = renumbering else return rewraps.have_same_words(before, was, after, now)
      known.is_rewrap(before, was, after, now)
    },
  )

  before.join(olds)
  after.join(news)
  aside = trades.set_aside(edit matching, census, bare_after)
  edits.pair_up(edit matching, census, bare_before, bare_after)
  restored = trades.put_back(edit matching, aside)
  boilerplate.settle_rest(edit matching, census, bare_before, bare_after)

  var stale = List<(Size, numbers.Difference)>()
  if edit renumbering is some(known) {
    var so_far = trades.set_apart(
      passages.find(matching, census, (old_at, new_at) => census.is_same(old_at, new_at)),
      aside,
      restored,
    )

    look_alikes.mark(edit so_far, bare_before, bare_after)
    passages.decide_moves(edit so_far)
    kept = staying(so_far)
    shifts.cover_clauses(edit matching, Side {
      revision: before,
      bare: bare_before,
      all: known.olds,
      is_joined: census.old_ids.map(id => census.is_joined(id)),
      stays: List.filled_by(
        before.count(),
        at => kept.any(each => each.old_at <= at < each.old_end()),
      ),
    })

    matching.swap_sides()
    shifts.cover_clauses(edit matching, Side {
      revision: after,
      bare: bare_after,
      all: known.news,
      is_joined: census.new_ids.map(id => census.is_joined(id)),
      stays: List.filled_by(
        after.count(),
        at => kept.any(each => each.new_at <= at < each.new_end()),
      ),
    })

    matching.swap_sides()
    known.follow(matching, census, before, after)
    for new_at, old_at in matching.old_of {
      for each in known.stale(before, old_at else continue, after, new_at) {
        stale.push((new_at, each))
      }
    }
  }

  whole = passages.find(matching, census, (old_at, new_at) => {
    breaks.are_same(before.sentence(old_at), after.sentence(new_at))
      or (renumbering is some(known) and known.explains(before, old_at, after, new_at))
  })

  var found = trades.set_apart(whole, aside, restored)
  look_alikes.mark(edit found, bare_before, bare_after)
  passages.decide_moves(edit found)

  var renumberings = List<Change>()
  var changes = List<Change>(), respacings = List<Change>(), new_done = 0, old_done = 0
  if matching.is_old_free(0) and has_extra_margin(before.text, after.text) {
    respacings.push(Change { kind: :respaced, old_at: 0, new_at: none, count: 1 })
    old_done = 1
  }

  if matching.is_new_free(0) and has_extra_margin(after.text, before.text) {
    respacings.push(Change { kind: :respaced, old_at: none, new_at: 0, count: 1 })
    new_done = 1
  }

  add_removals(edit changes, matching, old_done, found)
  for index, passage in found {
    add_insertion(edit changes, new_done, passage.new_at)
    new_done = passage.new_end()
    displaced = displaced_numbers(passage, bare_before, bare_after)
    if describe(passage, before, after, renumbering, displaced) is some(change) {
      changes.push(change)
    } else {
      add_respacings(edit respacings, before, after, passage)
      for i in 0..passage.count {
        if not differ_in_words(passage, i, before, after) { continue }
        (old_at, new_at) = (passage.old_at + i, passage.new_at + i)
        renumberings.push(Change { kind: :renumbered, old_at, new_at, count: 1 })
      }
    }

    if not passage.is_moved {
      add_removals(edit changes, matching, passage.old_end(), found[index + 1..])
    }
  }

  add_insertion(edit changes, new_done, after.count())
  (changes + renumberings + respacings, stale)
}

// Returns the passages that stayed, but for those beside one that took a look-alike's place.
fn staying(found: [Passage]) -> List<Passage> {
  List.filled_by(found.size, i => i).filter_map(i => {
    is_beside = [i - 1, i + 1].any(
      at => found.get(at) is some(other)
        and (other.displaced is not none or other.trade is not none)
    )
    if found[i].is_moved or is_beside { none } else { copy found[i] }
  })
}

// Returns whether a text starts with space, and the other has none before its first word.
fn has_extra_margin(text: [u8], other: [u8]) -> Bool {
  first = (other.strip_prefix("\u{feff}") else other).first()
  text[0].is_space() and not (first is some(byte) and byte.is_space())
}

// Returns none for a passage that kept its place and its wording.
fn describe(
  passage: Passage,
  before: Revision,
  after: Revision,
  renumbering: Renumbering?,
  displaced: [numbers.Difference],
) -> Change? {
  Passage { old_at, new_at, count, is_moved, is_edited, .. } = passage
  if not is_moved and not is_edited { return none }

  own = if not is_edited {
    none
  } else if renumbering is some(known) {
    known.difference(before, old_at, after, new_at)
  } else {
    mending.difference(before.sentence(old_at), after.sentence(new_at))
  }

  var new_numbers = copy displaced
  if own is some(difference) { new_numbers.insert(0, difference) }
  is_renumbered = any i in 0..count { differ_in_words(passage, i, before, after) }
  kind = kind_of(is_edited, is_renumbered, is_moved, not new_numbers.is_empty())
  Change { kind, old_at, new_at, count, new_numbers }
}

fn differ_in_words(passage: Passage, index: Int, before: Revision, after: Revision) -> Bool {
  not breaks.are_same(
    before.sentence(passage.old_at + index),
    after.sentence(passage.new_at + index),
  )
}

fn displaced_numbers(
  passage: Passage,
  before: Revision,
  after: Revision,
) -> List<numbers.Difference> {
  if passage.trade is some((other, own)) and not is_covered(passage, other, own) {
    changed_numbers([copy before.sentence(other)], Stretch { start: own, end: own + 1 }, after)
  } else if passage.displaced is some(other) {
    changed_numbers(other.pieces, Stretch { start: passage.new_at, end: passage.new_end() }, after)
  } else {
    []
  }
}

// Returns whether the passage's look-alike has the old sentence of a trade across from the new one.
fn is_covered(passage: Passage, old_at: Int, new_at: Int) -> Bool {
  start = old_at - (new_at - passage.new_at)
  passage.displaced is some(other)
    and (other.sentences.start, other.sentences.count()) == (start, passage.count)
}

// Compares the numbers sentence by sentence, or all at once if the two were cut differently.
fn changed_numbers(was: [List<u8>], now: Stretch, after: Revision) -> List<numbers.Difference> {
  var found = List<numbers.Difference>()
  if was.size != now.count() {
    if numbers.difference(was.join(" "), after.text_of(now)) is some(all) { found.push(all) }
    return found
  }

  for i in 0..now.count() {
    found.push(numbers.difference(was[i], after.sentence(now.start + i)) else continue)
  }

  found
}

table kind_of(is_edited: Bool, is_renumbered: Bool, is_moved: Bool, has_new_number: Bool) -> Kind {
  false | false | _     | false => :moved
  false | false | _     | true  => :moved_onto_number
  false | true  | _     | false => :moved_and_renumbered
  false | true  | _     | true  => :renumbered_onto_number
  true  | _     | false | false => :edited
  true  | _     | false | true  => :new_number
  true  | _     | true  | false => :moved_and_edited
  true  | _     | true  | true  => :moved_with_new_number
}

fn add_insertion(edit changes: List<Change>, start: Int, end: Int) {
  if start == end { return }
  changes.push(Change { kind: :inserted, old_at: none, new_at: start, count: end - start })
}

// Adds what was removed from `start` up to the first of the later passages that stayed in place.
fn add_removals(edit changes: List<Change>, matching: Matching, start: Int, later: [Passage]) {
  end = later.first_where(passage => not passage.is_moved)?.old_at else matching.new_of.size
  for_each_run(
    end - start,
    i => matching.is_old_free(start + i),
    (first, count) => {
      changes.push(Change { kind: :removed, old_at: start + first, new_at: none, count })
    },
  )
}

fn add_respacings(edit changes: List<Change>, before: Revision, after: Revision, passage: Passage) {
  Passage { old_at, new_at, .. } = passage
  for_each_run(
    passage.count,
    i => before.sentence(old_at + i) != after.sentence(new_at + i)
      and not differ_in_words(passage, i, before, after),
    (first, count) => {
      changes.push(Change {
        kind: :respaced,
        old_at: old_at + first,
        new_at: new_at + first,
        count,
      })
    },
  )
}

// Passes on the start and the length of each run of numbers below `size` that pass the test.
fn for_each_run(size: Int, test: fn(Int) -> Bool, handle: fn(Int, Int)) {
  var start = 0
  for at in 0..=size {
    if at < size and test(at) { continue }
    if at > start { handle(start, at - start) }
    start = at + 1
  }
}
