// Reads a revision term by term, forward or backward, from one sentence into the next.
//
// A term is a word, or all the words of one number, such as "5 000".
import ./numbers { as_number, is_like_unit }
import ./revision { Revision }

// `number` is what `as_number` gives for the text.
pub data Term { text: [u8], number: [u8]? }

// Returns whether it's a number that a unit may follow, since no stop, comma or bracket closes it.
pub inline fn Term.is_amount(self) -> Bool { @number is some(number) and @text.ends_with(number) }

// If the term has several words, they're all in `joined`, and it ran on across `cuts` ends of
// sentences. Otherwise it's the cursor's word, and `number` is that word's.
pub type Reader {
  pub readonly cursor: Cursor,
  pub readonly cuts: Int = 0,
  number: [u8]? = none,
  joined: List<u8> = [],
}

// Reads the sentences between two edges, which is backward if `to` comes first.
pub inline fn Reader.new(revision: Revision, from: Int, to: Int) -> Reader {
  Reader {
    cursor: Cursor { revision, step: if to < from { -1 } else { 1 }, limit: to, reached: from },
  }
}

pub inline fn Reader.of_sentence(revision: Revision, at: Int) -> Reader {
  Reader(revision, at, at + 1)
}

// Returns the term that was just read.
pub inline fn Reader.term(self) -> Term {
  if @joined.is_empty() { return Term { text: @cursor.word, number: @number } }
  Term { text: @joined, number: as_number(@joined) }
}

pub inline fn Reader.is_done(self) -> Bool { @cursor.upcoming().is_empty() }

// Reads the next term, and returns whether there was one. A number may run on across at most
// `most_cuts` ends of sentences.
pub inline fn Reader.advance(edit self, most_cuts: Int = Int.max_value()) -> Bool {
  if not @cursor.advance() { return false }
  @joined.clear()
  (@number, @cuts) = (as_number(@cursor.word), 0)
  if @number is not none and @cursor.is_inside_number() { @join_number(most_cuts) }
  true
}

// Reads the next term if it's this word, which is known to be no number. That's quicker than
// `advance`.
pub inline fn Reader.pass(edit self, word: [u8]) -> Bool {
  var ahead = @cursor
  if not ahead.advance() or ahead.word != word { return false }
  @joined.clear()
  (@cursor, @number, @cuts) = (ahead, none, 0)
  true
}

inline fn Reader.join_number(edit self, most_cuts: Int) {
  var words: List<[u8]> = [@cursor.word]
  while @cuts < most_cuts or not @cursor.rest.is_empty() {
    @cuts += Int(@cursor.rest.is_empty())
    _ = @cursor.advance()
    words.push(@cursor.word)
    if not @cursor.is_inside_number() { break }
  }

  if @cursor.step < 0 { words.reverse() }
  @joined = words.join(" ")
}

// Goes word by word. `reached` is the far edge of the sentence that `word` is in, and `rest` is
// what's left of that. `previous` is the word that was read before, if it's in the same sentence.
pub type Cursor {
  revision: read Revision,
  pub readonly step: Int,
  limit: Int,
  pub readonly reached: Int,
  pub readonly rest: [u8] = [],
  word: [u8] = [],
  previous: [u8] = [],
}

// Returns whether the next word makes one number with this one.
inline fn Cursor.is_inside_number(self) -> Bool {
  (next, beyond) = split_word(@upcoming(), @step)
  if @step > 0 {
    are_one(@previous, @word, next)
  } else {
    are_one(split_word(beyond, @step).0, next, @word)
  }
}

// Returns whether two words are numbers with only spacing between them. A unit is no such number,
// and `earlier`, the word before both, shows whether the first is one.
fn are_one(earlier: [u8], first: [u8], second: [u8]) -> Bool {
  as_number(second) is some(tail)
    and as_number(first) is some(head)
    and first.ends_with(head)
    and second.starts_with(tail)
    and not is_like_unit(second)
    and not (is_like_unit(first) and as_number(earlier) is not none)
}

inline fn Cursor.advance(edit self) -> Bool {
  text = @upcoming()
  if text.is_empty() { return false }
  if @rest.is_empty() { (@reached, @word) = (@reached + @step, []) }
  @previous = @word
  (@word, @rest) = split_word(text, @step)
  true
}

// Returns the rest of this sentence, or else all of the next.
inline fn Cursor.upcoming(self) -> [u8] {
  if not @rest.is_empty() or @reached == @limit { return @rest }
  @revision.sentence(min(@reached, @reached + @step)).trim()
}

// Returns the first word of a trimmed text, or the last if `step` is -1, and then the other words.
inline fn split_word(text: [u8], step: Int) -> ([u8], [u8]) {
  if step > 0 {
    end = text.find_where(byte => byte.is_space()) else text.size
    return (text[..end], text[end..].trim_start())
  }

  start = (text.find_last_where(byte => byte.is_space()) else -1) + 1
  (text[start..], text[..start].trim_end())
}
