// Says which words of a sentence are clause numbers, and which are references.
import unicode
import ./breaks
import ./clauses { Outline }
import ./numberings
import ./revision { Revision }
import ./wording { spaces }

const stops = ascii_set(".!?")
const digits = ascii_set("0123456789")

// A sentence, its offset in its revision, and the one after it.
pub data Sentence { text: [u8], start: Size, next: [u8] = [] }

pub inline fn sentence_of(revision: Revision, at: Int) -> Sentence {
  claim result.text == revision.bytes_of(at)

  next = if at + 1 < revision.count() { revision.sentence(at + 1) } else { [] }
  Sentence { text: revision.sentence(at), start: revision.offset(at), next }
}

pub type Role = plain | clause_number | reference

// A word that's broken ends with a break's hyphen.
pub data Word { text: [u8], role: Role, is_broken: Bool }

// Returns the word without the punctuation around it, which for a reference is its numbering.
pub fn Word.core(self) -> [u8] { parts_of(@text).core }

// Returns a gap to write after the word that keeps any break.
pub fn Word.gap(self) -> u8 {
  if @is_broken { '\n' } else { ' ' }
}

// Returns the words of a sentence whose revision has this outline.
pub fn words_of(sentence: Sentence, outline: Outline) -> List<Word> {
  claim result.map(word => word.text) == sentence.text.words().list()

  Sentence { text, start, next } = sentence
  var words = List<Word>(), at = 0
  var clauses =
    outline.clauses[outline.clauses.partition_point(each => each.number_start < start)..]
  for word in text.words() {
    at = text.skip(at, spaces)
    is_clause_number = clauses.first()?.number_start == start + at
    if is_clause_number { clauses = clauses[1..] }
    role: Role = if is_clause_number { :clause_number } else { :plain }
    is_broken = word.ends_with("-") and breaks.end_of(text, at + word.size - 1) is not none
    words.push(Word { text: word, role, is_broken })
    at += word.size
  }

  if not may_have_reference(text) { return words }

  // A page break may have cut the sentence just before its "of".
  sequel = if next.starts_with("of") and breaks.end_of(next, 2) is none {
    next.words().first() else []
  } else {
    []
  }

  for i in 1..words.size {
    if words[i].role is :plain and is_reference(words, i, sequel) { words[i].role = :reference }
  }

  words
}

fn is_reference(words: [Word], index: Size, sequel: [u8]) -> Bool {
  if numberings.of(words[index].core()) is none { return false }
  if words[index - 1].is_broken or words[index].is_broken { return false }
  previous = closed_up(words, index - 1)
  is_section_or_clause(previous)
    and parts_of(previous).tail.find_in(stops) is none
    and not is_word(if index + 1 < words.size { closed_up(words, index + 1) } else { sequel }, "of")
}

fn is_section_or_clause(word: [u8]) -> Bool { is_word(word, "section") or is_word(word, "clause") }

// A bare one has no punctuation after it.
pub fn is_bare_section_or_clause(word: [u8]) -> Bool {
  is_section_or_clause(word) and parts_of(word).tail.is_empty()
}

// Returns the whole of a word that may be broken, given any part of it.
fn closed_up(words: [Word], index: Size) -> List<u8> {
  start = (words[..index].find_last_where(word => not word.is_broken) else -1) + 1
  var text = List<u8>()
  for word in words[start..] {
    text.extend(word.text[..word.text.size - Int(word.is_broken)])
    if not word.is_broken { break }
  }

  text
}

fn is_word(word: [u8], wanted: Str) -> Bool { parts_of(word).core.equals_no_case_ascii(wanted) }

// Rules out most sentences at a glance.
pub fn may_have_reference(text: [u8]) -> Bool {
  if text.find_in(digits) is none { return false }
  var found = false
  for at in 3..text.size {
    four = text.load_le32(at - 3) | 0x2020_2020
    found |= (four == "sect".bytes.load_le32(0)) | (four == "clau".bytes.load_le32(0))
  }

  found or breaks.is_in(text)
}

// A word, as the punctuation at either end of it and what's between.
pub data Parts { head: [u8], core: [u8], tail: [u8] }

pub fn parts_of(word: [u8]) -> Parts {
  claim result.head + result.core + result.tail == word

  var start = word.size, end = word.size, at = 0
  while at < word.size {
    (char, size) = word.decode_char(at) else ('\u{fffd}', 1)
    if not is_punctuation(char) { (start, end) = (min(start, at), at + size) }
    at += size
  }

  Parts { head: word[..start], core: word[start..end], tail: word[end..] }
}

// Markdown's marks count. Signs such as "<" and "°" don't, since they make a quantity.
fn is_punctuation(char: Char) -> Bool {
  char is '`' | '|' or unicode.category(char).label.starts_with("P")
}

// Returns a text of the words without their clause numbers and references. The punctuation around a
// reference is kept, and so is each break.
pub fn bare_text(words: [Word]) -> List<u8> {
  var text = List<u8>()
  for word in words {
    match word.role {
      :plain => text.extend(word.text)
      :clause_number => continue
      :reference => {
        parts = parts_of(word.text)
        text.extend(parts.head)
        text.extend(parts.tail)
      }
    }

    text.push(word.gap())
  }

  text
}

fn references_in(text: Str, next: Str = "") -> List<Text> {
  words_of(Sentence { text, start: 0, next }, Outline {})
    .filter(word => word.role is :reference)
    .map(word => word.core().utf8_lossy())
}

test "a reference is a numbering after Section or Clause, whatever their case and punctuation" {
  name = each("Section", "clause", "SECTION", "cLaUsE", "(Section", "**Clause**", "“Section:")
  word = each("4.1", "4.1.", "4.1).", "(4.1)", "§4.1", "4.1”,", "`4.1`")
  expect references_in("See {name}{each(" ", "\n  ")}{word} often") == ["4.1"]
}

test "what's only like a reference" {
  expect references_in(each("Sections 4.1 and 4.2", "Subsection 4", "Table 4", "4 Section")) == []
  expect references_in("Section {each("4a", "4.1(a)", "4-1", "4..1", "A.1", "<4", "4°", ".")}")
    == []
  expect references_in("Clause 4.1{each(" of", ", of", " (of", " OF")} it") == []
  expect references_in("By Clause 4.1\n\n", "of the standard.") == []
  expect references_in("By Clause 4.1.\n\n", each("Of course.", "often")) == ["4.1"]
}

test "no reference follows a Section or Clause that's closed by a stop" {
  closer = each(".", "!", "?", ".)", ").", ".”", "...")
  expect references_in("Read this {each("section", "Clause")}{closer} 2 tablets help") == []
  expect references_in("...Section, 2 helps") == ["2"]
}

test "a broken word is read closed up" {
  expect references_in(each("Sec-\ntion 4", "C-\nlau-\nse 4", "Section 4 of-\nten")) == ["4"]
  expect references_in("Section 4\n\n", "of-\nten") == ["4"]
  expect references_in(each("Sub-\nsection 4", "Section-\n4", "Section 4-\n1", "Clause 4 o-\nf it"))
    == []
}

test "a bare text keeps the punctuation around a reference" {
  words = words_of(Sentence { text: "Use 5 mg (see\nSection 4.1).", start: 0 }, Outline {})
  expect bare_text(words) == "Use 5 mg (see Section ). ".bytes
}
