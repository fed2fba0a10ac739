// What `--clauses` adds: the revisions as they're matched, what each clause became, and how that
// bears on a pair.
import ./breaks
import ./census { Census }
import ./clauses { Clause, Word, is_clause_number, number_at, words_between }
import ./matching { Matching }
import ./mending
import ./numbers { Difference }
import ./revision { Revision }
import ./stretch { Stretch }
import ./wording

// Returns the text of a revision without its clause numbers and references, and its sentences'
// bounds.
pub fn bare(
  revision: Revision,
  own: [Clause],
  other: Revision,
  others: [Clause],
) -> (List<u8>, List<Size>) {
  (mine, theirs) = (wordings(revision, other), wordings(other, revision))
  var text = List<u8>(), bounds: List<Size> = [0]
  for at, sentence in mine {
    is_disputed = clauses.opening(revision, at) is not none
      and are_at_odds(
        readings(revision, mine, own, sentence),
        readings(other, theirs, others, sentence),
      )
    for word in words_of(revision, Stretch { start: at, end: at + 1 }, own, false) {
      if is_clause_number(word, own) and not is_disputed { continue }
      text.extend(if word.number is none { word.text } else { word.frame.replace("N", "") })
      text.push(if word.is_broken { '\n' } else { ' ' })
    }

    text.push(' ')
    bounds.push(text.size)
  }

  (text, bounds)
}

fn wordings(revision: Revision, other: Revision) -> List<List<u8>> {
  (text, bounds) = mending.mended(revision, other)
  List.filled_by(revision.count(), at => copy text[bounds[at]..bounds[at + 1]])
}

// Returns whether each occurrence of a sentence starts a clause.
fn readings(revision: Revision, mended: [List<u8>], all: [Clause], sentence: [u8]) -> List<Bool> {
  List
    .filled_by(revision.count(), at => at)
    .filter(
      at => wording.is_same(mended[at], sentence) and clauses.opening(revision, at) is not none
    )
    .map(at => all.any(clause => clause.start == revision.bounds[at]))
}

// Whether neither list can be made by leaving items out of the other.
fn are_at_odds(a: [Bool], b: [Bool]) -> Bool {
  if a.is_empty() or b.is_empty() { return false }
  if a[0] == b[0] { return are_at_odds(a[1..], b[1..]) }
  a.size == b.size or if a.size > b.size { are_at_odds(a[1..], b) } else { are_at_odds(a, b[1..]) }
}

fn words_of(revision: Revision, stretch: Stretch, all: [Clause], looks_on: Bool) -> List<Word> {
  var words = List<Word>()
  for at in stretch.start..stretch.end {
    gaps = breaks.marked(revision.sentence(at)).filter(byte => byte.is_space())
    for i, word in words_between(revision.text, revision.bounds[at], revision.bounds[at + 1]) {
      words.push(Word { ..word, is_broken: gaps.get(i) == '\n' })
    }
  }

  next = if looks_on and stretch.end < revision.count() {
    breaks.marked(revision.sentence(stretch.end))
  } else {
    []
  }

  sequel = if next.starts_with("of-\n") { [] } else { next.words().first() else [] }
  clauses.with_references(words, all, sequel)
}

fn text_of(words: [Word]) -> List<u8> {
  words.flat_map(word => concat([word.text, if word.is_broken { "\n" } else { " " }]))
}

pub data Renumbering {
  olds: List<Clause> = [],
  news: List<Clause> = [],
  strays: List<Clause> = [],  // In the new revision.
  became: List<List<u8>?> = [],
}

fn Renumbering.pair(
  self,
  before: Revision,
  old_at: Size,
  after: Revision,
  new_at: Size,
) -> (List<Word>, List<Word>) {
  (
    words_of(before, Stretch { start: old_at, end: old_at + 1 }, @olds, true),
    words_of(after, Stretch { start: new_at, end: new_at + 1 }, @news, true),
  )
}

// Whether leaving out some clause numbers makes the words agree. With `are_any`, any references do.
fn Renumbering.agree(self, was: [Word], now: [Word], are_any: Bool) -> Bool {
  if was.first() is some(a) and now.first() is some(b) {
    are_references = a.number is not none and b.number is not none and a.frame == b.frame
    if (a.text == b.text or (are_references and (are_any or @fate(a) == b.number)))
        and @agree(was[1..], now[1..], are_any) {
      return true
    }

    (m, n) = (compound_size(was), compound_size(now))
    if a.text != b.text
        and breaks.are_same(text_of(was[..m]), text_of(now[..n]))
        and @agree(was[m..], now[n..], are_any) {
      return true
    }
  }

  (was.is_empty() and now.is_empty())
    or (was.first() is some(a) and is_clause_number(a, @olds) and @agree(was[1..], now, are_any))
    or (now.first() is some(b) and is_clause_number(b, @news) and @agree(was, now[1..], are_any))
}

fn compound_size(words: [Word]) -> Size {
  if words.size > 1 and words[0].text.ends_with("-") { 1 + compound_size(words[1..]) } else { 1 }
}

pub fn Renumbering.is_rewrap(
  self,
  before: Revision,
  was: Stretch,
  after: Revision,
  now: Stretch,
) -> Bool {
  @agree(words_of(before, was, @olds, false), words_of(after, now, @news, false), true)
}

pub fn Renumbering.explains(
  self,
  before: Revision,
  old_at: Size,
  after: Revision,
  new_at: Size,
) -> Bool {
  (was, now) = @pair(before, old_at, after, new_at)
  @agree(was, now, false)
}

pub fn Renumbering.follow(
  edit self,
  matching: Matching,
  census: Census,
  before: Revision,
  after: Revision,
) {
  // The offset of each old letter that has a counterpart, and where that is.
  var moves = List<(Size, Size)>()
  for old_at, partner in matching.new_of {
    new_at = partner else continue
    moves.push((before.bounds[old_at], after.bounds[new_at]))
    if not @olds.any(clause => before.bounds[old_at] < clause.start < before.bounds[old_at + 1]) {
      continue
    }

    others = letters_of(after, new_at)
    for i, offset in letters_of(before, old_at) { moves.push((offset, others[i])) }
  }

  @became = List.filled_by(@olds.size, i => {
    end = @olds.get(i + 1)?.start else before.text.size
    own = List.filled_by(before.count(), at => at).filter(at => {
      before.bounds[at] < end
        and @olds[i].start < before.bounds[at + 1]
        and not census.is_boilerplate(census.old_ids[at])
    })

    first = moves.first_where(move => {
      @olds[i].start <= move.0 < end
        and (own.is_empty() or own.any(at => before.bounds[at] <= move.0 < before.bounds[at + 1]))
    }) else return some([])

    nearest = (@news + @strays).filter(each => each.start <= first.1).max_by(each => each.start)
    if nearest is some(each) and @strays.has(each) { none } else { number_at(@news, first.1) }
  })
}

// Returns the offset of each byte of a sentence that can't be in a numbering, a break or a gap.
fn letters_of(revision: Revision, at: Size) -> List<Size> {
  List
    .filled_by(revision.sentence(at).size, i => Size(revision.bounds[at] + i))
    .filter(offset => not "0123456789.- \t\r\n\u{c}".bytes.has(revision.text[offset]))
}

// Returns what the clause that a reference named became, unless that's in doubt.
fn Renumbering.fate(self, reference: Word) -> List<u8>? {
  index = try @olds.find_where(clause => reference.number == clause.number)
  became = try @became[index]
  for number in [@olds[index].number, became] {
    for side in [@olds, @news] {
      if side.count(clause => clause.number == number) > 1 { return none }
    }
  }

  became
}

fn in_order(was: [Word], now: [Word]) -> List<(Word, Word)> {
  (olds, news) =
    (was.filter(word => word.number is not none), now.filter(word => word.number is not none))
  List.filled_by(min(olds.size, news.size), i => (olds[i], news[i]))
}

// Returns each stale reference of a pair, and what its clause became.
pub fn Renumbering.stale(
  self,
  before: Revision,
  old_at: Size,
  after: Revision,
  new_at: Size,
) -> List<Difference> {
  (was, now) = @pair(before, old_at, after, new_at)
  in_order(was, now).filter_map(((a, b)) => {
    (number, became) = (try a.number, try @fate(a))
    if b.number == number and became != number {
      Difference { before: number, after: became }
    } else {
      none
    }
  })
}

pub fn Renumbering.difference(
  self,
  before: Revision,
  old_at: Size,
  after: Revision,
  new_at: Size,
) -> Difference? {
  var (was, now) = @pair(before, old_at, after, new_at)
  pairs = in_order(was, now)
  was.retain(word => not is_clause_number(word, @olds))
  now.retain(word => not is_clause_number(word, @news))
  var left_out = pairs.filter(((a, b)) => @fate(a) == b.number)
  if clauses.opening(before, old_at) is some(a)
      and clauses.opening(after, new_at) is some(b)
      and a.number == b.number {
    left_out.push((a.word, b.word))
  }

  was.retain(word => not left_out.any(pair => pair.0.offset == word.offset))
  now.retain(word => not left_out.any(pair => pair.1.offset == word.offset))
  others = pairs.filter(pair => not left_out.has(pair))
  mending.difference(text_of(was), text_of(now)) else numbers.difference(
    others.filter_map(pair => pair.0.number).join(" "),
    others.filter_map(pair => pair.1.number).join(" "),
  )
}
