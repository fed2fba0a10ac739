// Lists the changes, once the sentences are matched and the moves are decided.
import parallel
import ./breaks
import ./census { nowhere }
import ./changes { Batch, Change, Kind }
import ./look_alikes { LookAlike }
import ./matching { Matching }
import ./numbers { add_difference }
import ./passages { Passage }
import ./renumbering { Renumbering }
import ./revision { Revision, has_same_bytes }
import ./roles { sentence_of }
import ./sentences { starts_with_space }
import ./spellings
import ./stand_ins { StandIns }
import ./stretch { Stretch }

// Without `--clauses` there's no renumbering.
pub data Lister {
  before: read Revision,
  after: read Revision,
  stand_ins: StandIns,
  matching: read Matching,
  found: [Passage],
  displaced: read Map<Int, LookAlike>,
  renumbering: read Renumbering?,
}

const passages_per_job = 1024

// What one job finds for each of the report's three lists.
data Share { batch: Batch, renumberings: List<Change>, respacings: List<Change> }

pub fn Lister.batches(self) -> List<Batch> {
  shares = parallel.filled_by(@found.size / passages_per_job + 1, job => @list(job))
  var batches = List<Batch>(), renumbered = List<Batch>(), respaced = List<Batch>()
  for Share { batch, renumberings, respacings } in take shares {
    batches.push(batch)
    renumbered.push(Batch { changes: renumberings })
    respaced.push(Batch { changes: respacings })
  }

  batches.append(renumbered)
  batches.append(respaced)
  batches.into_filtered(batch => not batch.changes.is_empty())
}

// Returns the changes in and around one job's passages.
fn Lister.list(self, job: Int) -> Share {
  (first, end) = (job * passages_per_job, (job + 1) * passages_per_job)
  var batch = Batch {}, renumberings = List<Change>(), respacings = List<Change>()
  var new_done = if first == 0 { 0 } else { @found[first - 1].new_end() }
  if job == 0 {
    var old_done = 0
    if @matching.is_old_free(0) and has_extra_margin(@before, @after) {
      respacings.push(Change { kind: :respaced, old_at: 0, new_at: nowhere, count: 1 })
      old_done = 1
    } else if @matching.is_new_free(0) and has_extra_margin(@after, @before) {
      respacings.push(Change { kind: :respaced, old_at: nowhere, new_at: 0, count: 1 })
      new_done = 1
    }

    @add_removals(edit batch.changes, old_done, @found)
  }

  for index in first..min(end, @found.size) {
    if @found.get(index + 8) is some(later) and later.is_edited {
      @before.prefetch(later.old_at)
      @after.prefetch(later.new_at)
    }

    passage = @found[index]
    add_insertion(edit batch.changes, new_done, passage.new_at)
    new_done = passage.new_end()
    if passage.stays and not passage.is_edited {
      @add_renumberings(edit renumberings, passage)
      @add_respacings(edit respacings, passage)
    } else {
      @describe(edit batch, index)
    }

    if passage.stays {
      @add_removals(edit batch.changes, passage.old_end(), @found[index + 1..])
    }
  }

  if end > @found.size { add_insertion(edit batch.changes, new_done, @after.count()) }
  batch.changes.shrink_to_fit()
  Share { batch, renumberings, respacings }
}

// Returns whether a revision starts with space, and the other has none before its first word.
fn has_extra_margin(revision: Revision, other: Revision) -> Bool {
  revision.sentence(0)[0].is_space()
    and not (other.count() > 0 and starts_with_space(other.sentence(0)))
}

inline fn Lister.describe(self, edit batch: Batch, index: Int) {
  Passage { old_at, new_at, count, stays, is_edited, .. } = @found[index]
  var differences = u32(is_edited and @add_own_difference(edit batch.numbers, old_at, new_at))
  if @displaced.get(index) is some(other) {
    differences += @add_differences(
      edit batch.numbers,
      other.pieces(@stand_ins.before),
      other.successors,
    )
  }

  is_renumbered = not is_edited
    and @renumbering is not none
    and any i in 0..count { @is_renumbered(old_at + i, new_at + i) }
  kind = kind_of(is_edited, is_renumbered, not stays, differences > 0)
  batch.changes.push(Change { kind, old_at, new_at, count, differences })
}

// This is for a pair that isn't an edit.
inline fn Lister.is_renumbered(self, old_at: Int, new_at: Int) -> Bool {
  @renumbering is not none
    and not has_same_bytes(@before, old_at, @after, new_at)
    and not breaks.are_same(@before.sentence(old_at), @after.sentence(new_at))
}

inline fn Lister.add_own_difference(self, edit out: List<u8>, old_at: Int, new_at: Int) -> Bool {
  renumbering = @renumbering else return spellings.add_difference(
    edit out,
    @before.sentence(old_at),
    @after.sentence(new_at),
  )
  renumbering.add_difference(edit out, sentence_of(@before, old_at), sentence_of(@after, new_at))
}

// Compares the numbers sentence by sentence, or all at once if the two were cut differently.
fn Lister.add_differences(self, edit out: List<u8>, was: [[u8]], now: Stretch) -> u32 {
  if was.size != now.count() {
    return u32(add_difference(edit out, was.join(" "), @stand_ins.after.text_of(now)))
  }

  var count: u32 = 0
  for i in 0..now.count() {
    count += u32(add_difference(edit out, was[i], @stand_ins.after.sentence(now.start + i)))
  }

  count
}

table kind_of(is_edited: Bool, is_renumbered: Bool, is_moved: Bool, has_new_number: Bool) -> Kind {
  false | false | _     | false => :moved
  false | false | _     | true  => :moved_onto_number
  false | true  | _     | false => :moved_and_renumbered
  false | true  | _     | true  => :renumbered_onto_number
  true  | _     | false | false => :edited
  true  | _     | false | true  => :new_number
  true  | _     | true  | false => :moved_and_edited
  true  | _     | true  | true  => :moved_with_new_number
}

inline fn add_insertion(edit changes: List<Change>, start: Int, end: Int) {
  if start == end { return }
  changes.push(Change {
    kind: :inserted,
    old_at: nowhere,
    new_at: u32(start),
    count: u32(end - start),
  })
}

// Adds what was removed from `start` up to the first of the later passages that stayed in place.
inline fn Lister.add_removals(self, edit changes: List<Change>, start: Int, later: [Passage]) {
  end = later.first_where(passage => passage.stays).map(next => Int(next.old_at))
    else @before.count()
  for_each_run(
    u32(end - start),
    i => @matching.is_old_free(start + i),
    (first, count) => {
      changes.push(Change { kind: :removed, old_at: u32(start) + first, new_at: nowhere, count })
    },
  )
}

inline fn Lister.add_renumberings(self, edit changes: List<Change>, passage: Passage) {
  if @renumbering is none { return }
  for i in 0..passage.count {
    (old_at, new_at) = (passage.old_at + i, passage.new_at + i)
    if @is_renumbered(old_at, new_at) {
      changes.push(Change { kind: :renumbered, old_at, new_at, count: 1 })
    }
  }
}

inline fn Lister.add_respacings(self, edit changes: List<Change>, passage: Passage) {
  Passage { old_at, new_at, .. } = passage
  for_each_run(
    passage.count,
    i => not has_same_bytes(@before, old_at + i, @after, new_at + i)
      and not @is_renumbered(old_at + i, new_at + i),
    (first, count) => {
      changes.push(Change {
        kind: :respaced,
        old_at: old_at + first,
        new_at: new_at + first,
        count,
      })
    },
  )
}

// Passes on the start and the length of each run of numbers below `size` that pass the test.
inline fn for_each_run(size: u32, test: fn(u32) -> Bool, handle: fn(u32, u32)) {
  var start: u32 = 0
  for at in 0..size {
    if test(at) { continue }
    if at > start { handle(start, at - start) }
    start = at + 1
  }

  if size > start { handle(start, size - start) }
}
