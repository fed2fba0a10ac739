// Makes a bare copy of a revision, which has the same sentences without their clause numbers. The
// copies are what `--clauses` counts, matches and pairs.
import ./clauses { Outline }
import ./intake { Precut }
import ./revision { Revision }
import ./roles

pub fn copy_of(revision: Revision, outline: Outline) -> Precut {
  var bare = Precut(revision.offset(revision.count())), later = outline.clauses[..]
  for at in 0..revision.count() {
    (sentence, start) = (revision.sentence(at), revision.offset(at))
    if later.first()?.start == start {
      bare.add(roles.bare_text(roles.words_of(sentence, start, outline)))
      later = later[1..]
    } else {
      bare.add(sentence)
    }
  }

  bare
}
