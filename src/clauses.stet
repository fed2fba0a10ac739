// Finds the numbered clauses of a revision.
//
// A quantity can open a sentence too, as in "3.6 V is the limit". So a numbering only counts if it
// fits the sequence.
import parallel
import ./markers
import ./numberings
import ./revision { Revision }
import ./sentences { starts_with_capital }

// A numbering that opens a sentence, `at` this many bytes into it.
pub data Opening { numbering: [u8], at: Size, is_heading: Bool }

// Returns the numbering that opens a sentence, after any heading's #s, if a capital comes next.
pub fn opening_of(sentence: [u8]) -> Opening? {
  is_heading = sentence.starts_with("#") and markers.read(sentence) is some(:row)
  rest = if is_heading { sentence.trim_start_chars("#").trim_start() } else { sentence }
  if rest.first() is not some('0'..='9') { return none }

  word = try rest.words().first()
  if not starts_with_capital(rest[word.size..].trim_start()) { return none }
  Opening { numbering: try numberings.of(word), at: sentence.size - rest.size, is_heading }
}

// A clause starts at offset `start` of its revision, and its number at `number_at`. Offsets still
// hold once rewrapped sentences have been joined.
pub data Clause { start: Size, number_at: Size, number: List<u8> }

// A revision's clauses, in order. Each runs to the next.
pub data Outline { clauses: List<Clause> = [] }

data Candidate { start: Size, opening: Opening }

const sentences_per_job = 16 * 1024

pub fn Outline.new(revision: Revision) -> Outline {
  all = parallel
    .filled_by(revision.count().ceil_div(sentences_per_job), job => {
      var found = List<Size>()
      for at in job * sentences_per_job..min((job + 1) * sentences_per_job, revision.count()) {
        if opening_of(revision.sentence(at)) is not none { found.push(at) }
      }

      found
    })
    .flatten()
    .filter_map(at => Candidate {
      start: revision.offset(at),
      opening: try opening_of(revision.sentence(at)),
    })

  var rest = List<Candidate>()
  for i, candidate in all {
    if not is_list_item(candidate.opening, all.get(i + 1)?.opening) { rest.push(candidate) }
  }

  follows = parallel.filled_by(
    rest.size + 1,
    i => 0 < i < rest.size
      and numberings.follows(rest[i].opening.numbering, rest[i - 1].opening.numbering),
  )

  var clauses = List<Clause>()
  for i, Candidate { start, opening } in rest {
    if follows[i] or follows[i + 1] {
      clauses.push(Clause { start, number_at: start + opening.at, number: opening.numbering })
    }
  }

  Outline { clauses }
}

fn is_list_item(opening: Opening, next: Opening?) -> Bool {
  not opening.is_heading
    and not opening.numbering.has('.')
    and not (next is some(other) and numberings.opens(other.numbering, opening.numbering))
}

// Returns the index of the clause that holds a byte, or -1 before the first.
pub fn Outline.holder(self, offset: Int) -> Int {
  @clauses.partition_point(clause => clause.start <= offset) - 1
}

// Returns the number of the clause that holds a byte, or "" before the first.
pub fn Outline.number_at(self, offset: Int) -> [u8] {
  if @clauses.get(@holder(offset)) is some(clause) { clause.number } else { [] }
}

// Returns the numbers that several clauses have.
pub fn Outline.shared_numbers(self) -> Set<List<u8>> {
  var seen = Set<[u8]>(), shared = Set<List<u8>>()
  for clause in @clauses {
    if not seen.add(clause.number) { shared.add(clause.number) }
  }

  shared
}
