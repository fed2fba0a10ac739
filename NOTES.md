# Notes

There are no open questions about the spec. README.md defines the words that are used here.

## Rules that must always hold
1. Applying the report to the old text gives the new text, byte for byte. A damaged report, or the wrong
   old text, never gives a wrong new text.
2. Repeated boilerplate is never an anchor. Every sentence that occurs once in each revision is one.
3. No label hides a change. Whatever is called moved or respaced has the same words and numbers in both
   revisions, down to a hyphen in the middle of a line. Whatever is called renumbered may also differ in
   clause numbers and references that kept up, and in nothing else. So no part of a sentence is merely
   moved when its number changed, nor any part of a heading, caption, clause or row that's kept whole.
4. A passage that was only moved is reported as moved, boilerplate and all, and what stayed put isn't
   reported. The exception is a look-alike, which may be flagged as in place of another number.
5. Two sentences that have traded are both listed, each with the numbers that it displaced. Neither is a
   guide to which others stayed, or were edited into which.
6. A file twice as long takes about twice as long, however it was rearranged, cut or spaced.

In these rules, sentences that differ only in breaks have the same words. README.md's limits say which
spellings rules 2 and 5 then take together. With `--clauses`, rules 2, 4 and 5 count sentences without
their clause numbers and references, and "moved and renumbered" isn't merely moved.

## Other rules that a user would notice

### Files and reports
- Any bytes can be compared, but sentences are found in UTF-8 or ASCII text. A revision can have up to
  4,294,967,295 sentences.
- Files are taken not to come from someone hostile. Hashes aren't keyed, so a file that's crafted to
  collide takes quadratic time. The hash table may keep its counts and positions in lists beside its slots.
- Space before the first word that only one revision has is respaced, at line 1 and byte 0 of both.
  A byte-order mark that only one has is inserted or removed, and so is any space right after it. If
  the other revision starts with space too, that's then removed or inserted.
- The report escapes control characters, invisible characters and invalid UTF-8, as in `\n` and `\xa0`.

### Sentences
- A sentence ends at a blank line, or at `.`, `!` or `?` before a space and a capital, and isn't cut where
  that's in doubt. So one that starts with a digit or a small letter is joined to the one before it, and
  Chinese or Japanese text is compared by paragraphs.
- A period after "e.g.", "U.S." or one of the abbreviations in src/sentences.stet doesn't end a
  sentence. Any other before a capital does, and so does a page break with blank lines.
- In the rule for labels, a word's brackets and quotes aren't part of it, so "2.)" is a label. Digits
  and capitals of any script count.
- A list item, a numbered clause, and a Markdown heading or table row each start a sentence, unless
  the line may be the rest of a wrapped one. A clause's number is part of its first sentence, so
  without `--clauses` renumbering is a changed number.
- List items count up by one if both numbers have one part, as in "1." and "2)". So neither "2." nor
  "2)" counts up from "4.1".
- A list item that counts up by one starts a sentence even after a bare "Section". So "1. Open the front
  section" and "2. Fill it" are two sentences, and a reference that's wrapped in just that way is missed.
- A capital beyond a blank line doesn't come next after a line's numbering. So a "5." that's wrapped at the
  end of clause 4.1 stays in it, though a paragraph follows.
- A bare "Section" or "Clause" is in any case, and may have punctuation before it but none after. A line
  that's only a number, such as "20.", ends with a stop.
- A heading or a row is a line that starts with `#`s and a space, or with `|`, even where it's taken for the
  rest of a wrapped sentence. A row with no leading `|`, or an underlined heading, is ordinary text.
- Sentences are the same if only their breaks and ASCII spacing differ. Case and punctuation count.

### Moves and boilerplate
- Boilerplate is matched only from a nearby match, or from the start or end of the text. Otherwise it's
  removed and inserted.
- Where passages were only rearranged, and each holds an anchor, nothing is removed or inserted.
  Boilerplate that could close one passage or open the next closes the first, unless that would leave
  a copy over. It goes with its passage past up to 15 sentences that were inserted or removed.
- A change elsewhere doesn't part a passage from its boilerplate, and one right where the passage left or
  landed counts as elsewhere. But if the sections there have different boilerplate, a copy can still be
  removed and inserted, or paired as an edit.
- When passages pass each other, the one with fewer sentences is the one that moved. An edited
  sentence counts for half. One that now stands between the two neighbors of its look-alike is always
  listed, even if it could be said to have stayed, unless one of those neighbors has traded.
- Sentences are counted before rewrapped stretches are joined, so joining never makes an anchor. A
  stretch's two neighbors have to be in the same order in both revisions.

### Edits and numbers
- Two sentences are a likely edit if they share 50% of their words, within 16 sentences of a match.
  Elsewhere it takes 60%, and two words in a row that no other leftover sentence has. Of a sentence
  that was split or joined, one part at most is an edit.
- In that score, a word with a digit from 0 to 9 weighs as much as two other words. Any two such words
  share half of that weight, and equal ones all of it. "two" and "½" weigh the same as any word.
- A number is a word with a digit or another numeral in it, or with an English number such as "two"
  that no other letter touches. A unit or sign that stands apart isn't part of it, so "5 mg" to "5 g"
  is a plain edit.
- A `# numbers` line goes word by word, so "1" to "1 1/2" shows as `"" -> "1/2"`.

### Trades and look-alikes
- Sentences that have traded are still anchors. Boilerplate beside one is matched or paired as an
  edit from its other neighbors. It goes with the trade if it would otherwise be removed and inserted.
- "Use 5 mg" and "Use 5 g" each read like "Use 9 mg", but not like each other. All three are ranked
  together, and two have only traded if they also read like each other.
- In reading alike, a unit such as "cm³" is no part of the number before or after it. Any such word right
  after a number is taken for a unit, even "X200", so two sentences aren't ranked together if the word after
  that differs too.
- A move that isn't a trade is only said to be in place of another number if the whole passage reads like
  the one that it displaced. It may stop partway through a displaced sentence, as at a page break, but then
  a whole one must have the other number. Sections that differ only in their numbers get that label when
  swapped.
- A displaced number may have up to 16 more page breaks in it than the one that took its place, or none
  more at either end of the moved passage.
- A row that moves among like rows may be flagged needlessly, with the numbers of a row that's still
  there. That's safer than a miss.

### Breaks
- For a break, a line ends at a line feed. A form feed beside it is only spacing.
- A broken word counts as one in an edit's score, in its numbers, and in whether sentences read alike.
  One that's never spelled out is read closed up, unless a part of it is a number, as in "two-year". A
  `# numbers` line shows a broken range in two parts, as in "10- 20", unless the edit has it whole too.

### With `--clauses`
- A numbering has the digits 0 to 9. Its parts follow by their values, so "1.10" follows "1.09", but a
  reference has to spell its clause's number the same way. A capital is whatever can start a sentence.
- A clause number's last period goes with it, so "4." to "4" is renumbered.
- A title goes with its words, however short it is, and not with its number.
- Both words of a reference are in one sentence, with only ASCII spaces and punctuation between them.
  "of" counts in any case and with any punctuation, and in small letters even after a page break. Signs
  such as "<" and "°" aren't punctuation. A stop closes "Section" or "Clause" even beside a bracket or a
  quote.
- In finding references, a broken word is read closed up. So "Sec-" and "tion" on two lines make one,
  and "sub-" and "section" don't. A numbering with a break on either side of it isn't one.
- A numbering leaves in doubt what a clause became even with no capital after it, as in "1.3 pH". For
  telling whether it's a list item, the next numbering needs no capital either.
- A removal or insertion is shifted as little as it takes to cover whole clauses, and forward in a tie.
  It isn't shifted if that would part boilerplate from a passage that moved with it, or from a look-alike
  whose place it shows.
- If a pair has more references on one side, the last of them are compared with nothing.
- A sentence that both revisions have is matched with its numbering if only one takes that for a clause
  number. A numbering that opens both sentences of an edit is never a changed number.
- A sentence whose reference changed without keeping up is an edit, so it splits a moved passage and
  counts for half. If it has traded or displaced a look-alike, a second `# numbers` line gives the
  numbers that it displaced.
- A rewrapped stretch may be renumbered too. It's one change, and one sentence for a stale reference's
  line. A clause that starts inside it became the one that holds the same words.
