# Notes

## Open questions
- **What is a sentence?** The spec doesn't say. Cutting one in two could report half of it as moved
  while its number changes in the other half, so a doubtful break isn't taken.
- **Is a rewrapped sentence the same sentence?** Taken as yes. Its spacing is still reported, since
  the new text couldn't be rebuilt without it.
- **What if two sentences trade numbers?** "The limit is 5 mg" and "The limit is 10 mg" then occur
  once in each revision, so the spec makes them anchors, and yet says that they aren't merely moved.
  They stay anchors, and their moves are reported with the numbers that they displaced.

## Rules that must always hold
1. Applying the report to the old text gives the new text, byte for byte.
2. Repeated boilerplate is never an anchor. Every sentence that occurs once in each revision is one.
3. A sentence with a changed number is never reported as merely moved.
4. A passage that was only moved is reported as moved, and what stayed put isn't reported.
5. A damaged report, or the wrong old text, never gives a wrong new text.
6. A file twice as long takes about twice as long, however it was rearranged.
