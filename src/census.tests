import ./runs { pair_of }
import ./samples { Sample, text_of, words_of }

test "the anchors are exactly the sentences that occur once in each revision" (
  first: Sample,
  second: Sample,
  forced_hash: u32?,
  block_size: u8,
) {
  (old_text, new_text) = (text_of(first), text_of(second))
  var census =
    pair_of(old_text, new_text, Int(block_size) + 1, Hashing { forced: forced_hash }).census
  (new_of, old_of) = census.take_anchors()
  olds = first.map(((sentence, _)) => words_of(sentence.text))
  news = second.map(((sentence, _)) => words_of(sentence.text))
  for new_at, words in news {
    is_unique =
      olds.count(other => other == words) == 1 and news.count(other => other == words) == 1
    expect old_of[new_at] == ((if is_unique { olds.find(words) } else { none }) else Int(nowhere))
    if is_unique { expect new_of[old_of[new_at]] == new_at }
    expect census.is_new_repeated(new_at)
      == (olds.has(words) or news.count(other => other == words) > 1)
    for old_at, other in olds {
      expect (census.old_ids[old_at] == census.new_ids[new_at]) == (other == words)
    }
  }

  expect new_of.count(at => at != nowhere) == old_of.count(at => at != nowhere)
}

test "a sentence that's repeated in either revision isn't an anchor" {
  many = "Not applicable. ".repeat(each(2, 3, 256, 257))
  (old_text, new_text) = each((many, "Not applicable."), ("Not applicable.", many))
  var census = pair_of(old_text, new_text).census
  (new_of, old_of) = census.take_anchors()
  expect (new_of + old_of).all(at => at == nowhere)
}

test "a sentence that's mostly spaces is counted by its words" {
  padding = " ".repeat(each(1000, 2000))
  padded = each("Not{padding}applicable. ", "Not applicable.{padding}")
  var census = pair_of("{padded}It pumps. ", "It pumps. Not applicable. ").census
  expect census.take_anchors().1 == [1, 0]

  census = pair_of("{padded}Not applicable. ", "It{padding}pumps. It pumps. Not applicable.").census
  expect census.is_new_repeated(0) and census.take_anchors().1.all(at => at == nowhere)
}
