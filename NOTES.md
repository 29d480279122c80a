# Notes

## Open questions
SPEC.md is a short brief, so these were decided without the owner.
- **What do recognized pages look like?** Taken to be UTF-8 text, with a form feed between pages or
  a file for each page, as OCR programs write it.
- **What is a "proper linked footnote"?** Taken to be a Markdown footnote.
- **May a marker be on another page than its note?** Taken to be no, since a wrong link does more
  harm than a reported gap. Such a note is kept and reported.

## Rules that must always hold
1. A note is attached to at most one marker, no two notes share a marker, and the markers come in
   the same order as their notes.
2. No note is lost. One with no convincing marker is still in the result, and is reported.
3. Digits that aren't chosen as markers remain exactly as they were scanned, and so do the words
   around them.
4. A year or a quantity isn't turned into a footnote just because a note needs a marker.
5. A guess is never silent: every doubtful match is on the list.
6. The scanned pages are never overwritten.
