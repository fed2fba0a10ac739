// This folder is a slow, plain version of the program, with all of its rules. The tests hold the
// fast one to its answers, so the two share no code. To change a rule, change it here first.
import ./changes
import ./clauses
import ./mending { mended }
import ./renumbering { Renumbering, bare }
import ./report
import ./revision { Revision }

pub fn compare(old_text: [u8], new_text: [u8]) -> List<u8> {
  var before = Revision(old_text), after = Revision(new_text)
  (old_copy, old_bounds) = mended(before, after)
  (new_copy, new_bounds) = mended(after, before)
  var no_renumbering: Renumbering? = none
  (found, stale) = changes.list(
    edit before,
    edit after,
    Revision.cut_at(old_copy, old_bounds),
    Revision.cut_at(new_copy, new_bounds),
    edit no_renumbering,
  )
  report.write(before, after, found, [], [], stale)
}

pub fn compare_clauses(old_text: [u8], new_text: [u8]) -> List<u8> {
  var before = Revision(old_text), after = Revision(new_text)
  (olds, news) = (clauses.find(before), clauses.find(after))
  (old_bare, old_bounds) = bare(before, olds, after, news)
  (new_bare, new_bounds) = bare(after, news, before, olds)
  (bare_before, bare_after) =
    (Revision.cut_at(old_bare, old_bounds), Revision.cut_at(new_bare, new_bounds))
  (old_copy, old_ends) = mended(bare_before, bare_after)
  (new_copy, new_ends) = mended(bare_after, bare_before)
  var known: Renumbering? = Renumbering { olds, news, strays: clauses.strays(after) }
  (found, stale) = changes.list(
    edit before,
    edit after,
    Revision.cut_at(old_copy, old_ends),
    Revision.cut_at(new_copy, new_ends),
    edit known,
  )
  report.write(before, after, found, olds, news, stale)
}
