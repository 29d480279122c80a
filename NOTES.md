# Notes

## Rules that must always hold
1. A note is attached to at most one marker, no two notes share a marker, and the markers come in
   the same order as their notes. That goes for stand-ins too.
2. No note is lost, even if it has no convincing marker, and no two have the same name.
3. The scanned text is kept. Digits that aren't chosen as markers remain exactly as they were
   scanned, and so do the words around them. A stand-in takes the place of no character. `--join`
   loses only the page numbers, titles and hyphens that README.md's rules drop, and never a line
   with a linked marker. Every other character of the prose and of each note, white space aside,
   appears once and in order, and no two numbers run together.
4. A year or a quantity isn't turned into a footnote just because a note needs a marker.
5. A guess is never silent. The list has every doubtful match, every note with no convincing marker,
   and every note that README.md's rule for overlooked notes points to. A note with a stand-in is
   still listed, and counted in the totals, as one without a marker.
6. The scanned pages are never overwritten.
7. With or without `--join` and `--stand-ins`, each note has the same name, the same marker in the
   same place, and the same doubts.
8. Running titles and page numbers are kept apart from the text. No year is dropped as a page
   number, and no note as a title. Giving a book's pages a title or numbers, at the top or the foot,
   changes none of its notes, their names or their markers, within README.md's limits.

## Other rules
- A numbered paragraph at the bottom of a page is taken as a note, and reported, if its number could
  be the next note's and no colon introduces it. A note of three paragraphs or more may stay in the
  prose if no rule is drawn above it.
- Digits after a sum or a measure and a full stop (`£250.3`, `5 ft.3`, `2s.6`) can be a marker only
  before a word such as "The", and the match is then doubtful. In `7min12` and `40 in²`, or after
  five dots or more, they never are.
- `3;3`, `6"3`, `7 min12` and `40 yards²` can only be doubtful markers. So can `2000,500` and
  `1500.5 Metres`, unless a word such as "in" or "May" shows that it's a year.
- A row such as `club.3,4,5` is judged as one marker would be, by what comes before it and after it,
  so `raised3,4,5 pounds` has none. Its numbers may be raised or misread. If its last number runs
  on into something else, as in `club.1,2,4` or `club.1,2nd`, only those before it are markers. A
  doubt that only concerns the first, as in `club.l,2` or `F.C.1,2`, isn't passed on.
- The list and the result count pages by their position in the input, blank ones included, and not
  by their printed numbers. Files are read in the order in which they're named.
- Of two equally good markers the earlier is taken. A match is listed as doubtful if any sequence
  that's about as good gives its note another marker, or its marker another note.
- A note's own number may be corrected from its neighbors and the markers. The match is then
  doubtful. A note with no marker keeps its number as scanned, unless it has a stand-in.
- `50p.`, `n.p.` and `P.` aren't the word `p.`, so a note may start on the next line. It may after a
  `p.` in the prose too.
- A note that runs on to the foot of the next page is moved back to its start, and that's listed.
  More than a paragraph is moved only from below a rule, and if the page cut a sentence before a
  small letter.
- Text with only a page number or a running title above it can be a note only if the title has a
  marker or a rule sets the note off.
- The page number in a heading such as `OUR CLUB. 13` isn't a marker.
- In the search for overlooked notes, the digits may be raised, any white space counts as a space,
  and a note's first line starts after its own number. No sentence ends at the stop in `1.2`, or at
  that of a listed abbreviation such as `No.`, `pp.`, `St.` or `Dec.` These lines follow the
  others for their page, and those that `--join` adds come last.
- A last line that ends a sentence is a title only below a blank line, and only if it's capitalized
  like `History of the Club.` or has a page number that keeps pace. `Minutes.` and `See Hale.`
  aren't.
- The line drawn above the notes is always dropped, and so are carriage returns at the ends of
  lines, a byte-order mark, and a space before a marker.
- In Markdown, indents are dropped and characters that would be read as markup get a backslash, so
  that the text shows as it was scanned.
- On the web page, joined or not, a marker or a stand-in shows just its note's number.
- A quotation stays open until it's closed, even on a later page, and its closing mark isn't taken
  as a marker. It can be, doubtfully, if an apostrophe seemed to close it early (`'Mr Cox' boat.'`),
  or if it holds a quotation of the same kind in a later paragraph or page.
- If any input can't be read or isn't UTF-8, nothing is written.

## Other rules for `--join`
- A numbered title has a letter in it. Its number may be stuck to it, or be a small Roman numeral,
  as in `xii PREFACE`. With a number at both ends, either may keep pace.
- A bare year stays however many pages share it. `Season 1921` is a title if three do.
- Lines are compared as they were scanned, apart from the white space at their ends. One with a
  linked marker or a stand-in counts toward dropping the others.
- A title that's dropped for being shared is listed whole, even if it has a number in it. The list
  quotes a run of white space as one space, as it does elsewhere.
- `Hale's` and `1920s` aren't words of small letters. The commas in a row of linked markers are set
  aside with them, so `club.1,2` ends a sentence.
- One blank line is written between paragraphs, and lines lose the white space at their ends. A page
  with no prose left ends in the paragraph before it.
- The halves of a broken word are the runs of letters on each side of the break. They, and the
  joined word, are looked for as whole words, in any case. A line that ends in a marker isn't
  joined.
- A soft hyphen, U+2010 and U+2011 are hyphens too. A dash isn't.
- A word that's broken twice is joined twice, as `com-mit` and then `commit-tee`. Only the last 100
  bytes of a first half are carried on to the next break.
- The joined web page's title is the first line that was kept.

## Other rules for `--stand-ins`
- A word is whatever stands between white space, unless it's invisible. So a stand-in follows `1921`
  or `* * *`, and passes over `1921-` or a lone `-`. Hyphens are the same as for `--join`.
- A stand-in never passes over a marker, even one in a word that ends in a hyphen:
  `It grew.[^1][^2]Then-`.
- A comma that only stand-ins follow isn't part of a row of markers. So for `--join`, a page that
  ends in `Ames[^1],[^2]` is still in mid-sentence.
