import ./runs { pair_of }
import ./samples { Sample, text_of, words_of }

// Each letter is a sentence. Returns the old position of each new one, or a dash.
fn origins(before: Str, after: Str) -> Text {
  (old_text, new_text) = (paragraphs(before), paragraphs(after))
  var pair = pair_of(old_text, new_text)
  matching = Matching(edit pair.census)
  matching.old_of.map(origin => if origin == nowhere { "-" } else { "{origin}" }).join("")
}

fn paragraphs(letters: Str) -> Text { letters.char_list().map(letter => "{letter}\n\n").join("") }

test "boilerplate follows the anchor that it's next to" {
  expect origins("AxxBxx", "BxxAxx") == "345012"
  expect origins("AxxByyC", "CAyyxxB") == "60--123"
  expect origins("AxxB", "xxBA") == "1230"
}

test "boilerplate that has no matched neighbor stays unmatched" {
  expect origins("AxxB", "CxxD") == "----"
  expect origins("xAxB", "ABxx") == "13--"
}

test "matches spread from both ends of the texts" {
  expect origins("xxx", "xxx") == "012"
  expect origins("xxAyy", "xxByy") == "01-34"
}

test "a pair is an anchor, or is joined to one or to an end by other pairs" (
  first: Sample,
  second: Sample,
) {
  (old_text, new_text) = (text_of(first), text_of(second))
  var census = pair_of(old_text, new_text).census
  var recount = copy census
  (_, anchors) = recount.take_anchors()
  matching = Matching(edit census)
  for new_at, origin in matching.old_of {
    if anchors[new_at] != nowhere { expect origin == anchors[new_at] }
    if origin == nowhere { continue }
    old_at = Int(origin)
    expect matching.new_of[old_at] == u32(new_at)
    expect words_of(first[old_at].0.text) == words_of(second[new_at].0.text)
    expect [1, -1].any(step => reaches_anchor(matching, anchors, old_at, new_at, step))
  }
}

fn reaches_anchor(matching: Matching, anchors: [u32], old_at: Int, new_at: Int, step: Int) -> Bool {
  if (old_at, new_at) == (-1, -1) { return true }
  if (old_at, new_at) == (matching.new_of.size, matching.old_of.size) { return true }
  origin = matching.old_of.get(new_at) else return false
  if origin != old_at { return false }
  anchors[new_at] != nowhere
    or reaches_anchor(matching, anchors, old_at + step, new_at + step, step)
}
