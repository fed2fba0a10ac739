// What's true of the census at each stage, and why that decides the anchors.
part of census

// Whether the old ids and counts are right.
spec fn Census.has_olds(self) -> Bool {
  @old_ids.size == @olds.size <= nowhere
    and @counts.size == @olds.size + 1
    and (every at, id in @old_ids { @old_ids.get(id) == id and @olds[id] == @olds[at] })
    and (every a, first in @olds {
      every b, second in @olds { first != second or @old_ids[a] == @old_ids[b] }
    })
    and every at, id in @old_ids {
      id != at or (@counts[at].in_old == 1) == is_unique(@olds, at)
    }
}

// Whether the old revision has been counted, and new sentences can be looked up.
pub spec fn Census.is_of(self, before: Revision) -> Bool {
  @olds == before.wordings()
    and @has_olds()
    and (every counts in @counts { counts.in_new == 0 })
    and @old_hashes == @olds.map(words => @hashing.of_wording(words))
    and @symbols.is_table_of(@old_hashes)
    and every at, id in @old_ids { @symbols.has(@old_hashes, at) == (id == at) }
}

pub spec fn Census.id_of(self, words: [u8]) -> u32 {
  opaque

  @old_ids.get(@olds.find(words) else -1) else nowhere
}

// Whether both revisions have been counted.
pub spec fn Census.is_complete(self) -> Bool {
  @has_olds()
    and @new_ids.size == @news.size <= nowhere
    and (every at, id in @new_ids {
      if id == nowhere {
        not @olds.has(@news[at])
      } else {
        @old_ids.get(id) == id and @olds[id] == @news[at]
      }
    })
    and @new_positions.size == @counts.size
    and every id in 0..@olds.size {
      is_tally(@counts[id].in_new, @new_positions[id], @new_ids, id)
    }
}

pub spec fn Census.is_for(self, before: Revision, after: Revision) -> Bool {
  @is_complete() and @olds == before.wordings() and @news == after.wordings()
}

// Whether `count` says how often an id occurs, and `position` where.
spec fn is_tally(count: Int, position: Int, ids: [u32], id: Int) -> Bool {
  if count == 0 {
    return every other in ids { other != id }
  }

  ids.get(position) == id
    and (count == 1) == every at, other in ids { at == position or other != id }
}
