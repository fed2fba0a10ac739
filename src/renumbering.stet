// Tells a sentence that was only renumbered from one that was edited.
import ./clauses { Outline, opening_of }
import ./numbers
import ./roles { Sentence, Word, bare_text, words_of }
import ./wording

// Without `--clauses`, neither revision has any.
pub data Renumbering { olds: Outline = Outline {}, news: Outline = Outline {} }

fn Renumbering.words(self, was: Sentence, now: Sentence) -> (List<Word>, List<Word>) {
  (words_of(was, @olds), words_of(now, @news))
}

// Returns whether a pair differs at most in its spacing and its clause numbers.
pub fn Renumbering.explains(self, was: Sentence, now: Sentence) -> Bool {
  if wording.is_same(was.text, now.text) { return true }
  (olds, news) = @words(was, now)
  line_up(olds, news, (old_word, new_word) => old_word.text == new_word.text)
}

// Returns whether the words agree one for one, but for clause numbers that the other side lacks.
inline fn line_up(olds: [Word], news: [Word], agree: fn(Word, Word) -> Bool) -> Bool {
  var i = 0, j = 0
  while i < olds.size or j < news.size {
    if i < olds.size and j < news.size and agree(olds[i], news[j]) {
      (i, j) = (i + 1, j + 1)
    } else if i < olds.size and olds[i].role is :clause_number {
      i += 1
    } else if j < news.size and news[j].role is :clause_number {
      j += 1
    } else {
      return false
    }
  }

  true
}

// This is `numbers.add_difference`, for an edited pair without its clause numbers.
pub fn Renumbering.add_difference(self, edit out: List<u8>, was: Sentence, now: Sentence) -> Bool {
  var (olds, news) = @words(was, now)

  // If both open with one numbering, it didn't change, though only one may be a clause number.
  if (opening_of(was.text), opening_of(now.text)) is (some(first), some(second))
      and first.numbering == second.numbering {
    olds[Int(first.is_heading)].role = :clause_number
    news[Int(second.is_heading)].role = :clause_number
  }

  for edit word in olds {
    if word.role is :reference { word.role = :plain }
  }

  for edit word in news {
    if word.role is :reference { word.role = :plain }
  }

  numbers.add_difference(edit out, bare_text(olds), bare_text(news))
}
