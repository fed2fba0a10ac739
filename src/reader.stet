// Reads a revision word by word, forward or backward, from one sentence into the next.
import ./numbers { are_one, as_number }
import ./revision { Revision }

// `reached` is the far edge of the sentence that `word` is in, and `rest` is what's left of that.
// `previous` is the word that was read before, if it's in the same sentence.
pub type Reader {
  revision: read Revision,
  step: Int,
  limit: Int,
  pub readonly reached: Int,
  pub readonly rest: [u8] = [],
  pub readonly word: [u8] = [],
  previous: [u8] = [],
}

// Reads the sentences between two edges, which is backward if `to` comes first.
pub fn Reader.new(revision: Revision, from: Int, to: Int) -> Reader {
  Reader { revision, step: if to < from { -1 } else { 1 }, limit: to, reached: from }
}

// Returns the rest of this sentence, or else all of the next.
fn Reader.upcoming(self) -> [u8] {
  if not @rest.is_empty() or @reached == @limit { return @rest }
  @revision.sentence(min(@reached, @reached + @step)).trim()
}

pub fn Reader.is_done(self) -> Bool { @upcoming().is_empty() }

// Reads the next word, and returns whether there was one.
pub fn Reader.advance(edit self) -> Bool {
  text = @upcoming()
  if text.is_empty() { return false }
  if @rest.is_empty() { (@reached, @word) = (@reached + @step, []) }
  @previous = @word
  (@word, @rest) = split_word(text, @step)
  true
}

// Returns whether the next word makes one number with this one.
pub fn Reader.is_inside_number(self) -> Bool {
  if as_number(@word) is none { return false }
  (next, beyond) = split_word(@upcoming(), @step)
  if @step > 0 {
    are_one(@previous, @word, next)
  } else {
    are_one(split_word(beyond, @step).0, next, @word)
  }
}

// Reads on to the end of a number, across at most `cuts` ends of sentences, and returns its words.
pub fn Reader.whole_number(edit self, cuts: Int) -> List<u8> {
  var words: List<[u8]> = [@word], crossed = 0
  while @is_inside_number() and (crossed < cuts or not @rest.is_empty()) {
    crossed += Int(@rest.is_empty())
    _ = @advance()
    words.push(@word)
  }

  if @step < 0 { words.reverse() }
  words.join(" ")
}

// Returns the first word of a trimmed text, or the last if `step` is -1, and then the other words.
fn split_word(text: [u8], step: Int) -> ([u8], [u8]) {
  if step > 0 {
    end = text.find_where(byte => byte.is_space()) else text.size
    return (text[..end], text[end..].trim_start())
  }

  start = (text.find_last_where(byte => byte.is_space()) else -1) + 1
  (text[start..], text[..start].trim_end())
}
