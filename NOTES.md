# Notes

## Open questions
SPEC.md is a short brief, so these were decided without the owner.
- **What do recognized pages look like?** Taken to be UTF-8 text, with a form feed between pages or
  a file for each page, as OCR programs write it.
- **What is a "proper linked footnote"?** Taken to be a Markdown footnote, or a pair of links in
  HTML.
- **May a marker be on another page than its note?** Taken to be no, since a wrong link does more
  harm than a reported gap. Such a note is kept and reported.
- **Is a numbered paragraph at the bottom of a page a note?** Nothing in the text settles it. It's
  taken as one, and reported, if its number could be the next note's and no colon introduces it.
- **Is `1500.5 Metres` a quantity, or a year and a marker?** A number from 1500 to 2099 is taken for
  a year unless a currency comes before it, so this reads like `in 1921.5 Members` and may be linked.

## Rules that must always hold
1. A note is attached to at most one marker, no two notes share a marker, and the markers come in
   the same order as their notes.
2. No note is lost, and no two have the same name. One with no convincing marker is still in the
   result, and is reported.
3. Digits that aren't chosen as markers remain exactly as they were scanned, and so do the words
   around them.
4. A year or a quantity isn't turned into a footnote just because a note needs a marker.
5. A guess is never silent: every doubtful match is on the list.
6. The scanned pages are never overwritten.

## Other rules
- A note's number is from 1 to 999. Four digits are a year.
- Digits after a sum or a measure and a full stop (`£250.3`, `5lbs.3`) can be a marker only before a
  word such as "The", and the match is then doubtful. In `7min12` they never are.
- A new chapter starts whenever a note's number isn't above the one before. Note 3 is named `3` in
  the first chapter, `2-3` in the second, and so on, in the result and in the list.
- The list counts pages by their position in the input, blank ones included, and not by their
  printed numbers.
- Of two equally good markers the earlier is taken, and the match is listed as doubtful.
- A note's own number may be corrected from its neighbors and the markers. The match is then
  doubtful. A note with no marker keeps its number as scanned.
- A note that runs on to the foot of the next page is moved back to its start, and that's listed.
- Page numbers and running titles stay where they were. The line drawn above the notes is dropped,
  and so are carriage returns at the ends of lines, a byte-order mark, and a space before a marker.
- In Markdown, indents are dropped and characters that would be read as markup get a backslash, so
  that the text shows as it was scanned.
- A quotation stays open until it's closed, even on a later page, and its closing mark is never
  taken as a marker.
- If any input can't be read or isn't UTF-8, nothing is written.
