// Says which words of a sentence are clause numbers.
import ./clauses { Outline }

const spaces = ascii_set_where(byte => byte.is_space())

pub type Role = plain | clause_number

// `offset` is in the word's revision.
pub data Word { text: [u8], offset: Size, role: Role }

// Returns the words of a text that's at offset `start` of a revision with this outline.
pub fn words_of(text: [u8], start: Size, outline: Outline) -> List<Word> {
  var words = List<Word>(), at = 0
  var clauses = outline.clauses[outline.clauses.partition_point(each => each.number_at < start)..]
  for word in text.words() {
    at = text.skip(at, spaces)
    is_clause_number = clauses.first()?.number_at == start + at
    if is_clause_number { clauses = clauses[1..] }
    role: Role = if is_clause_number { :clause_number } else { :plain }
    words.push(Word { text: word, offset: start + at, role })
    at += word.size
  }

  words
}

// Returns a text of the words that have no role.
pub fn bare_text(words: [Word]) -> List<u8> {
  var text = List<u8>()
  for word in words {
    if word.role is :clause_number { continue }
    text.extend(word.text)
    text.push(' ')
  }

  text
}
