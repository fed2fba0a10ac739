// Finds clause numbers and references.
import unicode
import ./revision { Revision }
import ./sentences { starts_with_capital }

fn parts(numbering: [u8]) -> List<Int> {
  numbering.split('.').map(part => part.parse_digits(10) else panic("these tests use short parts"))
}

pub fn as_numbering(word: [u8]) -> List<u8>? {
  rest = word.strip_suffix(".") else word
  is_numbering =
    rest.split('.').all(part => not part.is_empty() and part.all(byte => byte.is_digit()))
  if is_numbering { copy rest } else { none }
}

pub fn follows(next: [u8], previous: [u8]) -> Bool {
  was = parts(previous)
  raised = List.filled_by(was.size, i => (copy was[..i]) + [was[i] + 1])
  (raised + raised.map(each => each + [1]) + [was + [1]]).has(parts(next))
}

// `offset` is in the revision. `number` is the word's numbering if it's a reference, and `frame` is
// then the rest of the word.
pub data Word {
  text: List<u8>,
  offset: Size,
  number: List<u8>? = none,
  frame: List<u8> = [],
  is_broken: Bool = false,
}

// Returns the words between two offsets of a text.
pub fn words_between(text: [u8], start: Size, end: Size) -> List<Word> {
  var words = List<Word>()
  for at in start..end {
    if text[at].is_space() { continue }
    if at == start or text[at - 1].is_space() { words.push(Word { text: [], offset: at }) }
    words[words.size - 1].text.push(text[at])
  }

  words
}

// The word that numbers a clause, or might, and the offset of its sentence.
pub data Clause { start: Size, word: Word, number: List<u8>, is_heading: Bool }

pub fn opening(revision: Revision, at: Int) -> Clause? {
  found = try any_opening(revision, at)
  words = words_between(revision.text, found.word.offset, revision.bounds[at + 1])
  if starts_with_capital((try words.get(1)).text) { found } else { none }
}

fn any_opening(revision: Revision, at: Int) -> Clause? {
  start = revision.bounds[at]
  words = words_between(revision.text, start, revision.bounds[at + 1])
  first = (try words.first()).text
  is_heading = first.size <= 16 and first.all(byte => byte == '#')
  word = try words.get(Int(is_heading))
  Clause { start, word, number: try as_numbering(word.text), is_heading }
}

fn without_list_items(all: [Clause]) -> List<Clause> {
  var rest = List<Clause>()
  for i, each in all {
    is_opened = all.get(i + 1) is some(next) and parts(next.number) == parts(each.number) + [1]
    if each.is_heading or parts(each.number).size > 1 or is_opened { rest.push(each) }
  }

  rest
}

// Returns the numberings that open a sentence, and are neither list items nor clause numbers.
pub fn strays(revision: Revision) -> List<Clause> {
  all = List.filled_by(revision.count(), at => at).filter_map(at => any_opening(revision, at))
  found = find(revision)
  without_list_items(all).filter(each => not found.has(each))
}

pub fn find(revision: Revision) -> List<Clause> {
  all = List.filled_by(revision.count(), at => at).filter_map(at => opening(revision, at))
  rest = without_list_items(all)
  var found = List<Clause>()
  for i, each in rest {
    if (rest.get(i - 1) is some(previous) and follows(each.number, previous.number))
        or (rest.get(i + 1) is some(next) and follows(next.number, each.number)) {
      found.push(each)
    }
  }

  found
}

pub fn number_at(clauses: [Clause], offset: Size) -> List<u8> {
  clauses.last_where(clause => clause.start <= offset).map(clause => copy clause.number) else []
}

pub fn is_clause_number(word: Word, clauses: [Clause]) -> Bool {
  clauses.any(clause => clause.word.offset == word.offset)
}

pub fn unpunctuated(word: [u8]) -> List<u8> {
  var chars = word.utf8_lossy().char_list()
  for _ in 0..2 {
    while chars.last() is some(char)
        and (char is '`' | '|' or unicode.category(char).label[0] == 'P') {
      _ = chars.pop()
    }

    chars.reverse()
  }

  chars.map(char => "{char}").join("").into_bytes()
}

// Returns each word as a whole, with its breaks closed up.
fn wholes(words: [Word]) -> List<List<u8>> {
  var all = List<List<u8>>(), whole = List<u8>()
  for i, word in words {
    whole.extend(if word.is_broken { word.text[..word.text.size - 1] } else { word.text })
    if not word.is_broken { all.grow_to(i + 1, whole.take()) }
  }

  all
}

// Fills in each reference. `sequel` is the first word of the next sentence.
pub fn with_references(take words: List<Word>, clauses: [Clause], sequel: [u8]) -> List<Word> {
  whole = wholes(words)
  for i in 1..words.size {
    if words[i - 1].is_broken or words[i].is_broken { continue }
    number = as_numbering(unpunctuated(words[i].text)) else continue
    is_before_of = if whole.get(i + 1) is some(next) {
      unpunctuated(next).lower_ascii() == "of".bytes
    } else {
      sequel.starts_with("of") and unpunctuated(sequel) == "of".bytes
    }

    name = unpunctuated(whole[i - 1]).lower_ascii().utf8_lossy()
    closers = whole[i - 1].lower_ascii().cut_bytes(name).1 else []
    if name is "section" | "clause"
        and not closers.any(byte => byte is '.' | '!' | '?')
        and not is_before_of
        and not is_clause_number(words[i], clauses) {
      words[i].frame = words[i].text.replace(number, "N")
      words[i].number = number
    }
  }

  words
}
