// Lets the same code work on either revision.
import ./census { Census, nowhere }
import ./revision { Revision }
import ./stretch { Stretch }
import ./wording

// A revision, and the census's id for each of its sentences.
pub data Side { census: read Census, revision: read Revision, ids: [u32] }

pub fn Side.old(census: Census, before: Revision) -> Side {
  Side { census, revision: before, ids: census.old_ids }
}

pub fn Side.new(census: Census, after: Revision) -> Side {
  Side { census, revision: after, ids: census.new_ids }
}

// Returns whether both revisions have each sentence of a free run, apart from space at the start.
pub fn Side.is_stray(self, run: Stretch) -> Bool {
  start = run.start + Int(run.start == 0 and @revision.has_wording(0, []))
  @ids[start..run.end].all(id => @census.is_in_both(id))
}

// All strangers have one id, so their words are compared.
pub fn Side.is_repeat(self, at: Int, other: Int) -> Bool {
  @ids[at] == @ids[other]
    and (@ids[at] != nowhere or wording.is_same(@revision.sentence(at), @revision.sentence(other)))
}
