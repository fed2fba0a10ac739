import ./samples { Sample, text_of, words_of }

test "the anchors are exactly the sentences that occur once in each revision" (
  first: Sample,
  second: Sample,
  forced_hash: u64?,
) {
  (old_text, new_text) = (text_of(first), text_of(second))
  var before = Revision(old_text), after = Revision(new_text)
  if forced_hash is some(hash) {
    before.hashes.fill(hash)
    after.hashes.fill(hash)
  }

  census = Census(before, after)
  olds = first.map(((sentence, _)) => words_of(sentence.text))
  news = second.map(((sentence, _)) => words_of(sentence.text))
  for new_at, words in news {
    is_unique =
      olds.count(other => other == words) == 1 and news.count(other => other == words) == 1
    expect census.anchor(new_at).map(at => Int(at))
      == if is_unique { olds.find(words) } else { none }
    for old_at, other in olds {
      expect (census.old_ids[old_at] == census.new_ids[new_at]) == (other == words)
    }
  }
}

test "a sentence that's repeated in either revision isn't an anchor" {
  many = "Not applicable. ".repeat(each(2, 3, 256, 257))
  expect Census(Revision(many), Revision("Not applicable.")).anchor(0) is none
  expect Census(Revision("Not applicable."), Revision(many)).anchor(0) is none
}
