// Finds the numbered clauses of a revision.
//
// A quantity can open a sentence too, as in "3.6 V is the limit". So a numbering only counts if it
// fits the sequence.
import parallel
import ./jobs
import ./line_starts
import ./numberings
import ./revision { Revision }
import ./sentences { starts_with_capital }

// A numbering that opens a sentence, `at` this many bytes into it.
pub data Opening { numbering: [u8], at: Size, is_heading: Bool, has_capital: Bool }

// Returns the numbering that opens a sentence, if a capital comes next.
pub fn opening_of(sentence: [u8]) -> Opening? {
  opening = try any_opening_of(sentence)
  if opening.has_capital { opening } else { none }
}

// Returns the numbering that opens a sentence, after any heading's #s.
fn any_opening_of(sentence: [u8]) -> Opening? {
  is_heading = sentence.starts_with("#") and line_starts.read(sentence).kind is :heading
  rest = if is_heading { sentence.trim_start_chars("#").trim_start() } else { sentence }
  if rest.first() is not some('0'..='9') { return none }

  word = try rest.words().first()
  Opening {
    numbering: try numberings.of(word),
    at: sentence.size - rest.size,
    is_heading,
    has_capital: starts_with_capital(rest[word.size..].trim_start()),
  }
}

// A clause starts at offset `start` of its revision, and its number at `number_start`. Offsets
// still hold once rewrapped sentences have been joined.
pub data Clause { start: Size, number_start: Size, number: List<u8> }

// A revision's clauses, in order. Each runs to the next. `numbered` has the offset of each sentence
// that opens with a numbering, whether or not that's a clause number, but for list items.
pub data Outline { clauses: List<Clause> = [], numbered: List<Size> = [] }

data Candidate { start: Size, opening: Opening }

pub fn Outline.new(revision: Revision) -> Outline {
  positions = jobs.gather<Size>(revision.count(), (edit found, at) => {
    if any_opening_of(revision.sentence(at)) is not none { found.push(at) }
  })

  all = positions.filter_map(at => Candidate {
    start: revision.offset(at),
    opening: try any_opening_of(revision.sentence(at)),
  })

  rest = without_list_items(all.filter(candidate => candidate.opening.has_capital))
  follows = parallel.filled_by(
    rest.size + 1,
    i => 0 < i < rest.size
      and numberings.follows(rest[i].opening.numbering, rest[i - 1].opening.numbering),
  )

  var clauses = List<Clause>()
  for i, Candidate { start, opening } in rest {
    if follows[i] or follows[i + 1] {
      clauses.push(Clause { start, number_start: start + opening.at, number: opening.numbering })
    }
  }

  Outline { clauses, numbered: without_list_items(all).map(candidate => candidate.start) }
}

fn without_list_items(all: [Candidate]) -> List<Candidate> {
  var rest = List<Candidate>()
  for i, candidate in all {
    if not is_list_item(candidate.opening, all.get(i + 1)?.opening) { rest.push(candidate) }
  }

  rest
}

fn is_list_item(opening: Opening, next: Opening?) -> Bool {
  not opening.is_heading
    and not opening.numbering.has('.')
    and not (next is some(other) and numberings.opens(other.numbering, opening.numbering))
}

// Returns how many clauses start at or above a byte.
pub fn Outline.count_started(self, offset: Int) -> Size {
  @clauses.partition_point(clause => clause.start <= offset)
}

// Returns the clause that holds a byte, or none before the first.
fn Outline.holder(self, offset: Int) -> read Clause? { @clauses.get(@count_started(offset) - 1) }

// Returns whether a clause starts at a byte.
pub fn Outline.has_start(self, offset: Int) -> Bool { @holder(offset)?.start == offset }

// Returns the number of the clause that holds a byte, or "" before the first.
pub fn Outline.number_at(self, offset: Int) -> [u8] {
  if @holder(offset) is some(clause) { clause.number } else { [] }
}

// Returns whether the nearest numbering at or above a byte isn't taken for a clause number. The
// byte may then be in a clause that was missed.
pub fn Outline.is_in_doubt(self, offset: Int) -> Bool {
  nearest = @numbered.get(@numbered.partition_point(start => start <= offset) - 1) else return false
  nearest > (@holder(offset)?.start else -1)
}

// Returns the numbers that several clauses have.
pub fn Outline.shared_numbers(self) -> Set<List<u8>> {
  var seen = Set<[u8]>(), shared = Set<List<u8>>()
  for clause in @clauses {
    if not seen.add(clause.number) { shared.add(clause.number) }
  }

  shared
}
