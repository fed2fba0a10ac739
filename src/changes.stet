// Lists the changes between two revisions.
import ./census { Census }
import ./edits
import ./matching { Matching }
import ./passages { Passage }
import ./revision { Revision }

pub table Kind     | label: Str {
  moved            | "moved"
  moved_and_edited | "moved and edited"
  edited           | "edited"
  inserted         | "inserted"
  removed          | "removed"
  respaced         | "respaced"
}

// `count` sentences, and where they start in each revision that has them.
pub data Change { kind: Kind, old_at: Size?, new_at: Size?, count: Size }

// Returns the changes in reading order, except that mere changes of spacing come last.
pub fn list(before: Revision, after: Revision) -> List<Change> {
  census = Census(before, after)
  var matching = Matching(census)
  edits.pair_up(edit matching, census, before, after)
  found = passages.find(matching, census)

  var changes = List<Change>(), respacings = List<Change>(), new_done = 0
  add_removals(edit changes, matching, 0, found)
  for index, passage in found {
    add_insertion(edit changes, new_done, passage.new_at)
    new_done = passage.new_end()
    if kind_of(passage.is_moved, passage.is_edited) is some(kind) {
      changes.push(whole(passage, kind))
    } else {
      add_respacings(edit respacings, before, after, passage)
    }

    if not passage.is_moved {
      add_removals(edit changes, matching, passage.old_end(), found[index + 1..])
    }
  }

  add_insertion(edit changes, new_done, after.count())
  changes.append(respacings)
  changes
}

table kind_of(is_moved: Bool, is_edited: Bool) -> Kind? {
  false | false => none
  true  | false => :moved
  false | true  => :edited
  true  | true  => :moved_and_edited
}

fn whole(passage: Passage, kind: Kind) -> Change {
  Change { kind, old_at: passage.old_at, new_at: passage.new_at, count: passage.count }
}

fn add_insertion(edit changes: List<Change>, start: Int, end: Int) {
  if start == end { return }
  changes.push(Change { kind: :inserted, old_at: none, new_at: start, count: end - start })
}

// Adds what was removed from `start` up to the first of the later passages that stayed in place.
fn add_removals(edit changes: List<Change>, matching: Matching, start: Int, later: [Passage]) {
  end = later.first_where(passage => not passage.is_moved)?.old_at else matching.new_of.size
  for_each_run(
    end - start,
    i => matching.is_old_free(start + i),
    (first, count) => {
      changes.push(Change { kind: :removed, old_at: start + first, new_at: none, count })
    },
  )
}

fn add_respacings(edit changes: List<Change>, before: Revision, after: Revision, passage: Passage) {
  Passage { old_at, new_at, .. } = passage
  for_each_run(
    passage.count,
    i => before.sentence(old_at + i) != after.sentence(new_at + i),
    (first, count) => {
      changes.push(Change {
        kind: :respaced,
        old_at: old_at + first,
        new_at: new_at + first,
        count,
      })
    },
  )
}

// Passes on the start and the length of each run of numbers below `size` that pass the test.
fn for_each_run(size: Int, test: fn(Int) -> Bool, handle: fn(Int, Int)) {
  var start = 0
  for at in 0..=size {
    if at < size and test(at) { continue }
    if at > start { handle(start, at - start) }
    start = at + 1
  }
}
