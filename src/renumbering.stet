// Says what each clause became, and tells a sentence that was only renumbered from one that was
// edited.
import ./breaks { differ_only_in_breaks }
import ./census { Census }
import ./clauses { Outline, opening_of }
import ./jobs
import ./landings
import ./matching { Matching }
import ./numbers
import ./revision { Revision }
import ./rewraps { as_one_sentence }
import ./roles {
  Parts, Sentence, Word, bare_text, may_have_reference, parts_of, sentence_of, words_of,
}
import ./spellings
import ./stretch { Stretch }

// `became` leads from an old clause's number to its new one, or to "". It leaves out the numbers
// that are in doubt.
pub data Renumbering {
  olds: Outline,
  news: Outline,
  became: Map<List<u8>, List<u8>> = Map(),
  stale: List<Stale> = [],
}

// A reference that's unchanged though its clause became another, and its sentence's first line.
pub data Stale { line: Size, number: Text, became: Text }

// Finds the clauses of both revisions. `follow` fills in the rest.
pub fn Renumbering.new(before: Revision, after: Revision) -> Renumbering {
  Renumbering { olds: Outline(before), news: Outline(after) }
}

// Fills in what each clause became, and the references that are stale.
pub fn Renumbering.follow(
  edit self,
  matching: Matching,
  census: Census,
  before: Revision,
  after: Revision,
) {
  shared = @olds.shared_numbers().union(@news.shared_numbers())
  for i, landing in landings.find(@olds, matching, census, before, after) {
    if landing is some(offset) and @news.is_in_doubt(offset) { continue }
    was = @olds.clauses[i].number[..]
    now = if landing is some(offset) { @news.number_at(offset) } else { [] }
    if not (shared.has(was) or shared.has(now)) { @became[was] = now }
  }

  @stale = @find_stale(matching, before, after)
}

// Returns them in the new revision's order.
fn Renumbering.find_stale(
  self,
  matching: Matching,
  before: Revision,
  after: Revision,
) -> List<Stale> {
  jobs.gather<Stale>(after.count(), (edit found, at) => {
    if matching.is_new_free(at) or not may_have_reference(after.sentence(at)) { return }
    (olds, news) = @words(sentence_of(before, matching.old_of[at]), sentence_of(after, at))
    for (i, j) in references_in_order(olds, news) {
      number = olds[i].core()
      if number == news[j].core() and @became.get(number) is some(became) and became != number {
        found.push(Stale {
          line: after.line(at),
          number: number.utf8_lossy(),
          became: became.utf8_lossy(),
        })
      }
    }
  })
}

fn Renumbering.words(self, was: Sentence, now: Sentence) -> (List<Word>, List<Word>) {
  (words_of(was, @olds), words_of(now, @news))
}

// Returns whether a reference now names what its clause became.
fn Renumbering.kept_up(self, was: Word, now: Word) -> Bool {
  @became.get(was.core()) is some(number) and number == now.core()
}

// Whether a pair differs at most in breaks, spacing, clause numbers and references that kept up.
pub spec fn Renumbering.is_all_that_differs(self, was: Sentence, now: Sentence) -> Bool {
  differ_only_in_breaks(was.text, now.text)
    or @are_renumbered(words_of(was, @olds), words_of(now, @news))
}

// Whether some clause numbers can be left out so that each other word is the same, or kept up, or
// differs only in breaks.
spec fn Renumbering.are_renumbered(self, olds: [Word], news: [Word]) -> Bool {
  decreases olds.size + news.size

  (olds.size == 0 and news.size == 0)
    or (olds.size > 0 and olds[0].role is :clause_number and @are_renumbered(olds[1..], news))
    or (news.size > 0 and news[0].role is :clause_number and @are_renumbered(olds, news[1..]))
    or (olds.size > 0
      and news.size > 0
      and (olds[0].text == news[0].text or @is_updated(olds[0], news[0]))
      and @are_renumbered(olds[1..], news[1..]))
    or (olds.size + news.size > 0
      and differ_only_in_breaks(written(olds[..joined(olds)]), written(news[..joined(news)]))
      and @are_renumbered(olds[joined(olds)..], news[joined(news)..]))
}

// How many words hyphens join to the first, which counts too.
spec fn joined(words: [Word]) -> Int {
  claim min(words.size, 1) <= result <= words.size

  (words.find_where(word => word.text.last() != '-') else words.size - 1) + 1
}

spec fn written(words: [Word]) -> List<u8> {
  words.flat_map(word => word.text + [if word.is_broken { '\n' } else { ' ' }])
}

spec fn Renumbering.is_updated(self, was: Word, now: Word) -> Bool {
  Parts { head, core, tail } = parts_of(was.text)
  was.role is :reference
    and now.role is :reference
    and @became.get(core) is some(number)
    and now.text == head + number + tail
}

pub fn Renumbering.explains(self, was: Sentence, now: Sentence) -> Bool {
  claim if result { @is_all_that_differs(was, now) }

  if breaks.are_same(was.text, now.text) { return true }
  (olds, news) = @words(was, now)
  @line_up(olds, news, :if_kept_up)
}

// Returns whether two stretches differ at most in breaks, spacing, clause numbers and references.
// They're read whole, since a page break may have come between "Section" and its numbering.
pub fn Renumbering.is_rewrap(
  self,
  before: Revision,
  was: Stretch,
  after: Revision,
  now: Stretch,
) -> Bool {
  (old_text, new_text) = (as_one_sentence(before, was), as_one_sentence(after, now))
  if old_text.filter(byte => byte.is_letter()) != new_text.filter(byte => byte.is_letter()) {
    return false
  }

  (olds, news) = @words(
    Sentence { text: old_text, start: before.offset(was.start) },
    Sentence { text: new_text, start: after.offset(now.start) },
  )
  @line_up(olds, news, :whatever_they_name)
}

// When two references with different numberings agree.
type References = if_kept_up | whatever_they_name

fn Renumbering.agree(self, was: Word, now: Word, references: References) -> Bool {
  claim if result and references is :if_kept_up { was.text == now.text or @is_updated(was, now) }

  was.text == now.text
    or (are_like_references(was, now) and (references is :whatever_they_name or @kept_up(was, now)))
}

// Returns whether both words are references, with the same punctuation.
fn are_like_references(was: Word, now: Word) -> Bool {
  if (was.role, now.role) is not (:reference, :reference) { return false }
  (first, second) = (parts_of(was.text), parts_of(now.text))
  first.head == second.head and first.tail == second.tail
}

// Returns whether the words agree one for one, but for breaks, and for clause numbers that the
// other side lacks.
fn Renumbering.line_up(self, olds: [Word], news: [Word], references: References) -> Bool {
  claim if result and references is :if_kept_up { @are_renumbered(olds, news) }

  var i = 0, j = 0
  while i < olds.size or j < news.size {
    invariant if references is :if_kept_up and @are_renumbered(olds[i..], news[j..]) {
      @are_renumbered(olds, news)
    }

    if i < olds.size and j < news.size and @agree(olds[i], news[j], references) {
      (i, j) = (i + 1, j + 1)
      continue
    }

    (was, now) = (hyphenated(olds[i..]), hyphenated(news[j..]))
    if was.size + now.size > 2 and breaks.are_same(text_of(was), text_of(now)) {
      (i, j) = (i + was.size, j + now.size)
    } else if i < olds.size and olds[i].role is :clause_number {
      i += 1
    } else if j < news.size and news[j].role is :clause_number {
      j += 1
    } else {
      return false
    }
  }

  true
}

// Returns the first word, and those that hyphens join to it.
fn hyphenated(words: [Word]) -> [Word] {
  claim result == words[..joined(words)]

  last = words.find_where(word => word.text.last() != '-') else return words
  words[..last + 1]
}

fn text_of(words: [Word]) -> List<u8> {
  claim result == written(words)

  words.flat_map(word => word.text + [word.gap()])
}

// Returns the indexes of a pair's first references, then of its second ones, and so on.
fn references_in_order(olds: [Word], news: [Word]) -> List<(Size, Size)> {
  (was, now) = (references_among(olds), references_among(news))
  List.filled_by(min(was.size, now.size), i => (was[i], now[i]))
}

fn references_among(words: [Word]) -> List<Size> {
  var indexes = List<Size>()
  for i, word in words {
    if word.role is :reference { indexes.push(i) }
  }

  indexes
}

// This is `numbers.add_difference`, for an edited pair without its clause numbers and the
// references that kept up.
pub fn Renumbering.add_difference(self, edit out: List<u8>, was: Sentence, now: Sentence) -> Bool {
  var (olds, news) = @words(was, now)

  // If both open with one numbering, it didn't change, though only one may be a clause number.
  if (opening_of(was.text), opening_of(now.text)) is (some(first), some(second))
      and first.numbering == second.numbering {
    olds[Int(first.is_heading)].role = :clause_number
    news[Int(second.is_heading)].role = :clause_number
  }

  pairs = references_in_order(olds, news)
  kept = pairs.filter(((i, j)) => @kept_up(olds[i], news[j]))
  old_text = bare_text(with_references_at(olds, Set.of(kept.map(pair => pair.0))))
  new_text = bare_text(with_references_at(news, Set.of(kept.map(pair => pair.1))))
  if spellings.add_difference(edit out, old_text, new_text) { return true }

  // A reference can change though the numbers don't, as from "Section 1 has 2" to "1 is in Section
  // 2".
  others = pairs.filter(((i, j)) => not @kept_up(olds[i], news[j]))
  numbers.add_difference(
    edit out,
    others.map(((i, _)) => olds[i].core()).join(" "),
    others.map(((_, j)) => news[j].core()).join(" "),
  )
}

// Makes each reference a plain word, but for those at these indexes.
fn with_references_at(take words: List<Word>, indexes: Set<Size>) -> List<Word> {
  for i, edit word in words {
    if word.role is :reference and not indexes.has(i) { word.role = :plain }
  }

  words
}
