# Notes

## Open questions
- **Does a list item start a sentence after a bare "Section"?** The ticket says that a numbering never
  does, and also that list items which count up by one do as before. Taken as yes, so "1. Open the front
  section" and "2. Fill it" are two sentences. A reference that's wrapped in just that way is missed.
- **Does a capital "come next" across a blank line?** Taken as no, by rule 3. Otherwise a "5." that's
  wrapped at the end of clause 4.1 would be cut off whenever a paragraph follows.

## Rules that must always hold
1. Applying the report to the old text gives the new text, byte for byte.
2. Repeated boilerplate is never an anchor. Every sentence that occurs once in each revision is one.
3. A sentence with a changed number is never reported as merely moved.
4. A passage that was only moved is reported as moved, boilerplate and all, and what stayed put isn't
   reported. The exception is a look-alike, which may be flagged as in place of another number.
5. A damaged report, or the wrong old text, never gives a wrong new text.
6. A heading, caption, clause or row that's kept whole is never reported as merely moved, even in
   part, when its number changed.
7. Whatever is called moved or respaced has the same words and numbers in both revisions.
8. A file twice as long takes about twice as long, however it was rearranged, cut or spaced.
9. Two sentences that have traded, as README.md defines it, are both listed, each with the numbers
   that it displaced. Neither is a guide to which others stayed, or were edited into which.
10. Whatever is called renumbered differs only in breaks, spacing, clause numbers and references that
    kept up. No other changed number or word ever hides there.
11. A hyphen that comes or goes in the middle of a line is an edit.

In these rules, sentences that differ only in breaks, as README.md defines them, have the same words.
Its limits say which spellings rules 2 and 9 then take together.
With `--clauses`, rules 2, 4 and 9 count sentences without their clause numbers and references, and
"moved and renumbered" isn't merely moved.

## Other rules that a user would notice
- Any bytes can be compared, but sentences are found in UTF-8 or ASCII text. PDF and Word files have
  to be converted first. A revision can have up to 4,294,967,295 sentences.
- A sentence ends at a blank line, or at `.`, `!` or `?` before a space and a capital. So one that
  starts with a digit or a small letter is joined to the one before it, and Chinese or Japanese text
  is compared by paragraphs.
- A period after "e.g.", "U.S." or one of the abbreviations in src/sentences.stet doesn't end a
  sentence. Any other before a capital does, and so does a page break with blank lines.
- In the rule for labels, a word's brackets and quotes aren't part of it, so "2.)" is a label. Digits
  and capitals of any script count.
- A list item, a numbered clause, and a Markdown heading or table row each start a sentence, unless
  the line may be the rest of a wrapped one. A clause's number is part of its first sentence, so
  without `--clauses` renumbering is a changed number.
- List items count up by one if both numbers have one part, as in "1." and "2)". So neither "2." nor
  "2)" counts up from "4.1".
- A bare "Section" or "Clause" is in any case, and may have punctuation before it but none after. A line
  that's only a number, such as "20.", ends with a stop.
- A line that starts with `|`, or with `#`s and a space, is never cut within itself, even where it's
  taken for the rest of a wrapped sentence. A row with no leading `|`, or an underlined heading, is
  ordinary text.
- Sentences are the same if only their breaks and ASCII spacing differ. Case and punctuation count.
- For a break, a line ends at a line feed. A form feed beside it is only spacing.
- A broken word counts as one in an edit's score, in its numbers, and in whether sentences read alike.
  One that's never spelled out is read closed up, unless a part of it is a number, as in "two-year". A
  `# numbers` line shows a broken range in two parts, as in "10- 20", unless the edit has it whole too.
- Space before the first word that only one revision has is respaced, at line 1 and byte 0 of both.
  A byte-order mark that only one has is inserted or removed, and so is any space right after it. If
  the other revision starts with space too, that's then removed or inserted.
- Boilerplate is any sentence that occurs more than once in either revision. It's matched only from a
  nearby match, or from the start or end of the text. Otherwise it's removed and inserted.
- Where passages were only rearranged, and each holds an anchor, nothing is removed or inserted.
  Boilerplate that could close one passage or open the next closes the first, unless that would leave
  a copy over. It goes with its passage past up to 15 sentences that were inserted or removed.
- Sentences are counted before rewrapped stretches are joined, so joining never makes an anchor. A
  stretch's two neighbors have to be in the same order in both revisions.
- When passages pass each other, the one with fewer sentences is the one that moved. An edited
  sentence counts for half. One that now stands between the two neighbors of its look-alike is always
  listed, even if it could be said to have stayed, unless one of those neighbors has traded.
- Two sentences are a likely edit if they share 50% of their words, within 16 sentences of a match.
  Elsewhere it takes 60%, and two words in a row that no other leftover sentence has. Of a sentence
  that was split or joined, one part at most is an edit.
- In that score, a word with a digit from 0 to 9 weighs as much as two other words. Any two such words
  share half of that weight, and equal ones all of it. "two" and "½" weigh the same as any word.
- A number is a word with a digit or another numeral in it, or with an English number such as "two"
  that no other letter touches. A unit or sign that stands apart isn't part of it, so "5 mg" to "5 g"
  is a plain edit.
- Sentences that have traded are still anchors. Boilerplate beside one is matched or paired as an
  edit from its other neighbors. It goes with the trade if it would otherwise be removed and inserted.
- Any other move is only said to be in place of another number if the whole passage reads like the one
  that it displaced, but for spacing, numbers and their units. It may stop partway through a displaced
  sentence, as at a page break, but then a whole one must have the other number. Sections that differ
  only in their numbers get that label when swapped.
- In reading alike, a unit such as "cm³" is no part of the number before or after it. A displaced number
  may have up to 16 more page breaks in it than the one that took its place, or none more at either end
  of the moved passage. A `# numbers` line still goes word by word, so "1" to
  "1 1/2" shows as `"" -> "1/2"`.
- The report escapes control characters, invisible characters and invalid UTF-8, as in `\n` and `\xa0`.

### With `--clauses`
- A numbering has the digits 0 to 9. Its parts follow by their values, so "1.10" follows "1.09", but a
  reference has to spell its clause's number the same way. A capital is whatever can start a sentence.
- A clause number's last period goes with it, so "4." to "4" is renumbered.
- Both words of a reference are in one sentence, with only ASCII spaces and punctuation between them.
  "of" counts in any case and with any punctuation, and in small letters even after a page break. Signs
  such as "<" and "°" aren't punctuation. None follows a "Section" or "Clause" that's closed by ".", "!"
  or "?", even beside a bracket or a quote.
- In finding references, a broken word is read closed up. So "Sec-" and "tion" on two lines make one,
  and "sub-" and "section" don't. A numbering with a break on either side of it isn't one.
- A numbering leaves in doubt what a clause became even with no capital after it, as in "1.3 pH". For
  telling whether it's a list item, the next numbering needs no capital either.
- A removal or insertion is shifted as little as it takes to cover whole clauses, and forward in a tie.
  It isn't shifted if that would part boilerplate from a passage that moved with it, or from a look-alike
  whose place it shows.
- If a pair has more references on one side, the last of them are compared with nothing.
- A sentence that both revisions have is matched with its numbering if only one takes that for a clause
  number. A numbering that opens both sentences of an edit is never a changed number.
- A sentence whose reference changed without keeping up is an edit, so it splits a moved passage and
  counts for half. If it has traded or displaced a look-alike, a second `# numbers` line gives the
  numbers that it displaced.
- A rewrapped stretch may be renumbered too. It's one change, and one sentence for a stale reference's
  line. A clause that starts inside it became the one that holds the same words.

### Decided by the owner
- A break is never closed up where that could change a number. Before a numeral it's only closed up after
  a letter, as in "X200", and not after the "e" of "1e-5".
- A reference is neither kept up nor stale if either revision repeats its old number, or the number
  that its clause became.
- "cross section 2 mm" passes for a reference.
- "Use 5 mg" and "Use 5 g" each read like "Use 9 mg", but not like each other. All three are ranked
  together, and two have only traded if they also read like each other. A word such as "cm³" or "X200"
  right after a number is taken for a unit, so two sentences aren't ranked together if the word after
  that differs too.
- A change right where a passage left or landed counts as elsewhere. But if the sections there have
  different boilerplate, a copy can still be removed and inserted, or paired as an edit.
- With `--clauses`, a short title goes with its words. Without it, "1. Scope" and "2. Safety" that swap
  places and numbers show as "1. Scope" edited to "1. Safety".
- Half of a sentence may be called moved while the other half's number changes, if it was cut at a
  page break or after an unlisted abbreviation ("Mod. X200"). The other half is listed by itself.
- A row that moves among like rows may be flagged needlessly, with the numbers of a row that's still
  there. That's safer than a miss.
- Files don't come from someone hostile. Hashes aren't keyed, so a file that's crafted to collide takes
  quadratic time.
- Counts and positions may lie in lists beside the hash table's slots.
- A sentence is what the rules above and README.md say, so a doubtful break isn't taken. A rewrapped
  one is the same sentence, and its spacing is still reported.
