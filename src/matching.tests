import ./revision { Revision }
import ./samples { Sample, text_of, words_of }

// Each letter is a sentence. Returns the old position of each new one, or a dash.
fn origins(before: Str, after: Str) -> Text {
  (old_text, new_text) = (paragraphs(before), paragraphs(after))
  matching = Matching(Census(Revision(old_text), Revision(new_text)))
  matching.old_of.map(origin => if origin is some(at) { "{at}" } else { "-" }).join("")
}

fn paragraphs(letters: Str) -> Text { letters.char_list().map(letter => "{letter}\n\n").join("") }

test "boilerplate follows the anchor that it's next to" {
  expect origins("AxxBxx", "BxxAxx") == "345012"
  expect origins("AxxByyC", "CAyyxxB") == "60--123"
  expect origins("AxxB", "xxBA") == "1230"
}

test "boilerplate that has no matched neighbor stays unmatched" {
  expect origins("AxxB", "CxxD") == "----"
  expect origins("xAxB", "ABxx") == "13--"
}

test "matches spread from both ends of the texts" {
  expect origins("xxx", "xxx") == "012"
  expect origins("xxAyy", "xxByy") == "01-34"
}

test "a pair is an anchor, or is joined to one or to an end by other pairs" (
  first: Sample,
  second: Sample,
) {
  (old_text, new_text) = (text_of(first), text_of(second))
  census = Census(Revision(old_text), Revision(new_text))
  matching = Matching(census)
  for new_at, origin in matching.old_of {
    if census.anchor(new_at) is some(anchor) { expect origin == anchor }
    old_at = Int(origin else continue)
    expect matching.new_of[old_at] == u32(new_at)
    expect words_of(first[old_at].0.text) == words_of(second[new_at].0.text)
    expect [1, -1].any(step => reaches_anchor(matching, census, old_at, new_at, step))
  }
}

fn reaches_anchor(matching: Matching, census: Census, old_at: Int, new_at: Int, step: Int) -> Bool {
  if (old_at, new_at) == (-1, -1) { return true }
  if (old_at, new_at) == (matching.new_of.size, matching.old_of.size) { return true }
  some(some(origin)) = matching.old_of.get(new_at) else return false
  if origin != old_at { return false }
  census.anchor(new_at) is not none
    or reaches_anchor(matching, census, old_at + step, new_at + step, step)
}
