# Lost Footnote Markers

When a printed history is scanned, its raised footnote numbers become ordinary digits stuck to
words, and some turn into letters or quotation marks. This command finds the notes at the foot of
each page, works out which characters were their markers, and writes the text with linked footnotes
and a list of the matches to check.

## Linking a book
Build the command with `stet build`, which writes tmp/main. It reads UTF-8 text, with a form feed
between pages or a file for each page. This book has one page, whose first marker was scanned as the
letter l and whose second was lost.

    $ printf 'In 1921 it had 2 boats.l They cost £1.2 each.\n\n1 Minutes.\n2 Accounts.\n' > tmp/book.txt
    $ tmp/main tmp/book.txt --out tmp/book.md --report tmp/list.txt
    $ cat tmp/book.md
    In 1921 it had 2 boats.[^1] They cost £1.2 each.

    [^1]: Minutes.

    > **Note without a marker:** 2 Accounts.

Next, read the list. It has each doubtful match and each note with no marker, and also any gaps in
the numbering and likely markers that no note took.

    $ cat tmp/list.txt
    page 1, line 1: note 1 is doubtful at "In 1921 it had 2 boats.[l] They cost £1.2 each.": it was scanned as something other than digits; the marker could also be for note 2
    page 1, line 4: note 2 has no convincing marker: "Accounts."
    1 page, 2 notes: 0 linked, 1 linked with doubts, 1 without a marker

To correct a match, type its marker into the scanned text as a raised digit, and run the command
again. Any editor will do in place of `sed`.

    $ sed 's/boats.l/boats.¹/; s/each./each.²/' tmp/book.txt > tmp/corrected.txt
    $ tmp/main tmp/corrected.txt
    In 1921 it had 2 boats.[^1] They cost £1.2 each.[^2]

    [^1]: Minutes.

    [^2]: Accounts.
    1 page, 2 notes: 2 linked, 0 linked with doubts, 0 without a marker

Unless you name files for them, the result goes to standard output and the list to standard error.
The exit code is 0 even if there are doubts, and 2 if a file or an option can't be used or the list
can't be written. sample/ has three damaged pages and what comes of them.

These options can be used together:
- `--format html` writes a web page, which highlights what needs checking.
- `--join` writes one continuous text with all the notes after it. It drops page numbers and running
  titles, and mends words that were broken at the ends of lines.
- `--stand-ins` gives a note with no marker a stand-in marker on its own page, so that it becomes a
  footnote and not a quotation.

## What's proved, and what's only tested
These are proved for every input on which the command doesn't crash:
- **Dividing a page loses no word.** Its prose, notes and footer have the scanned words in order,
  and none run together. Only white space, a byte-order mark and lines of dashes, underscores or
  equals signs may go.
- **Every note that was found is kept,** under a name that no other has. Text that's taken to run on
  goes to the note just before it.
- **A note has at most one marker,** no two notes share one, and a page's markers are in the order
  of its notes. Every marker reaches the program's own pass mark.
- **The search finds the best sequence** of markers in reading order, for the scores it's given.
- **Every note is either judged sure or has a line on the list.** It's never sure if it has no
  marker, if its score was marked down, or if its marker or its number was illegible or corrected.
- **Adding stand-ins changes nothing else on a page.** They replace no character, and keep to the
  order of the notes. Only a note with no marker gets one, and every such note does if the page has
  a marker or a word was found to put one after.
- **Cutting the prose at its markers loses none of it,** and gives one marker or stand-in for each
  note that has one.
- **Three steps of `--join` lose nothing but white space and hyphens:** cutting the text into lines,
  gathering paragraphs and mending words. Each keeps every other character and every marker, once
  and in order, except that footer lines may move.
- **`--out` and `--report` don't overwrite a scan that's read by name,** unless another program
  moves files meanwhile.

The proofs don't say that a page was divided in the right places, or that a marker is the one that
the author meant. A program that found no notes, linked none or mended no word would meet them too.

The rest is only tested, on examples and generated books, and never on a real scan:
- Finding the notes, headings and footers is tested, and so are the scores and doubts. They're rules
  of thumb for English prose, which tell markers from years and quantities, and titles from notes.
- Tests check that the links follow the sequence that was found, that a match is listed if another
  sequence is about as good, and that the prose is cut just at its markers.
- Both formats are read back, by the tests' own readers and not by a real renderer or browser.
- The list's wording is tested. Its overlooked notes, the places of stand-ins, and `--join` as a
  whole, with all that it drops, are compared with plain versions of their rules.
- Tests check that no option changes a match or a doubt, that every named file is read, and that a
  scan that's given with `<` isn't overwritten.
- 5,000 full pages (15 MB) take under 3 seconds with any options. Junk from a border or a picture,
  such as 100,000 quotation marks, takes well under a second.

## The rules
NOTES.md has the finer points.

### Markers
Each possible marker is scored by its surroundings.

| Scanned | Taken as |
|-|-|
| `club.3`, `club3`, `in 1921.3 The`, `club³` | a marker |
| `club.3,4,5`, where each is one more than the last | markers, all doubtful if the first could be a quantity |
| `club.l`, `club.*`, a quotation mark that closes nothing, `club.8` for 3, `in 19213`, `club. 3 The` | a doubtful marker, if a note needs one there |
| `1921`, `3 boats`, `£1.3`, `2,300`, `p.3`, `3rd`, `3-1`, `pp.5,6,7`, `wil1`, `members'` | not a marker |

Each page then gets the best sequence of markers that's in the order of its notes. A note may go
without, and the numbers may skip. A new chapter starts whenever a note's number isn't above the one
before, and note 3 is named `3` in the first chapter and `2-3` in the second.

### Overlooked notes
A note can be left in the prose or in the note above. So if note N isn't followed by note N+1, the
list says `this may be note …` wherever N+1 stands in digits, with or without a full stop, before a
space and a letter:
- at the start of a line of note N, or after the end of a sentence in it, or
- at the start of a line of prose, on a page with no notes between note N's and the next note's.

Before the book's first note, N is 0. These lines change neither the result nor the totals.

### Titles, notes and prose
- **A page number** is a bare line such as `12`, `- 12 -`, `Page 12` or `xii`, or a number at either
  end of a title. A number from 1500 to 2099 is a year instead. Two numbers *keep pace* if they
  differ just as their pages' positions do.
- **A heading** is a page number, a title or both, underlined or not. Text with only the heading
  above it is prose. A first line that's capitalized like `Ashby F.C.` may be a title. So may any
  other, unless it reads as prose: it has a marker, starts with a small letter or a word such as
  "It", breaks off at a word such as "of", or ends a sentence.
- **A title at the foot** is a last line that two pages have below a blank line, numbers aside, or
  that three have with numbers that keep pace. Lines that start like a note, as `2 Ashby F.C.` does,
  are a title only if the book's notes count on worse with them than without, and few of them have
  markers. `2 Ibid.` and `2 Minutes` are always notes.
- **A number on the line after a note's `p.` or `pp.`** carries on that note.

### Joining
`--join` looks at a page's footer, its first line of prose, and its second if either of the two is a
bare page number. It drops these, unless they have a linked marker or a stand-in:
- a title with a number at either end, if another page has that title with a number that keeps pace;
- a bare page number that keeps pace with another page's, bare or in such a title;
- any other line, bare numbers aside, that three pages or more share. If the first is at a page's
  top, it stays as a heading, unless the page before ends in mid-sentence.

A footer line that stays becomes a paragraph, after the one in which its page ends.

A page's first paragraph continues the one before if it starts with a small letter. It also does if
it has two lines or more and the page before ends in mid-sentence: in a comma, a hyphen or a word of
small letters, markers aside. Pages with no prose left are passed over.

A word is mended where a line ends in a letter and a hyphen, and the next line of its paragraph or
note starts with a small letter. The hyphen stays if the book has those halves with one between
them. Otherwise it goes, which is a guess unless the book has the joined word.

The list gains each dropped title, guessed word and footer line that stays, by its page and line in
the scan. A note with no marker names its page. On the web page, paragraphs flow to the column's
width, and each note shows its full name.

### Stand-ins
A stand-in goes at the end of the prose, hard against the last word and any punctuation or marker,
but before last words that end in a hyphen. If a later note on the page has a marker, it goes just
before that one, as in `It grew.[^1][^2] It shut.` Several follow one another directly, and a page
with no word to put one after gets none.

Its note opens with a warning such as `Marker not found (page 1):`, and is still listed as having no
marker. On the web page the two link to each other, and the stand-in and warning are highlighted.

## Limits
### Markers
- Some numbers look just like markers, and may be linked as sure if their note has no other:
  `Played:3`, `Smith,3`, `League2`, `they had,3 or 4`, `Sect.1`, `Smith (1921):1`, `raised199,200`
  and `1760.5 (a mile)`. One such as `lost1` also wins, unlisted, over a marker that was misread.
- Some plain markers are missed, and their notes listed: `began.1-3`, the second of `grew.4, 5` or
  of `began.¹ ²`, `5/-.2`, `fell—4`, and `café.1` if its accent is a separate character.
- A marker has to be on its note's page. Otherwise the note is listed as having none.
- A stand-in shows only its note's page, and not its sentence. If that note's own number was
  misread, neither the result nor the list shows how.

### Notes
- Notes stop at 999. Note 1000 is listed as overlooked, but not linked.
- A page's last note can join the one above, unlisted, if its number is illegible (`~ Accounts.`)
  and its marker is lost.
- A line of a note can become a note if it starts with a number (`2 High Street`), or an initial
  that looks like the next one (`S. Jones` after note 4). So can a last paragraph that opens with a
  bullet or a spaced quotation mark. The false note is listed, but it renames the later ones, as a
  real `*` note among numbered ones does. With `--stand-ins` it loses its number, initial or mark.
- Notes in two columns aren't parted if they're numbered downward.
- A note that really ends in `p.` or `pp.` (`Annals, 45 pp.`) takes in a note on the next line,
  which is listed as overlooked.
- A table's total, or other text below a rule at the end of the prose, can move into the last note
  of the page before. So can the text below a title that reads as prose. Both are listed.
- The rest of a note stays in the prose, unlisted, after a blank page, or below a single line of
  prose that could be a title.
- If a form feed is lost, the next page's prose can join the last note, unlisted.

### Titles and page numbers
- A title at the foot is read as notes if it could be the next note on nearly every page, as
  `1 Our Club`, `2 Our Club` could in a book with no notes. So is one that starts with its number
  and a word like "Minutes" or "Letter".
- Notes with the same words are read as a title if they don't count on from the others and most have
  no marker. So is a note's last paragraph that two pages share, unless it's a sentence, and a last
  line such as `item 4` that keeps pace over three pages. `--join` lists what it drops of these.
- These join the page's last note, unlisted: a title or a caption that only one page has, a title's
  first line of two, and a rule above the footer. So does a title with no blank line above it,
  unless its page number keeps pace and it has no final full stop, and one that reads as a sentence
  (`A short history.`, `Ashby.`), unless its page number starts the line.
- `Page 12 of 40`, `12.` and `~ 12 ~` aren't page numbers, and join the last note too. `* 12 *`
  becomes a note. Pages that are really numbered 1500 to 2099 keep their numbers, in their prose or
  their last note.
- A number alone on a page's last line is its page number, even if it ends a note (`p.` and `45`).
- On a page with no prose, a rule below the heading may be taken for its underline, and the notes or
  the rest of one can then stay in the prose. With no rule, the first note always does.
- A title at the top is read with the prose. A number that's stuck to it (`OUR CLUB13`) can be taken
  for a marker, and its quotation marks and words count in judging a misread one.

### Joining
- A misread title or page number stays, and so does a title's second line, or a title with no number
  on fewer than three pages. At a page's top it isn't listed, and may cut a sentence or be run into
  it.
- Real text can be dropped as a title, which is listed: `CHAPTER 1` and `CHAPTER 2` on two pages in
  a row, `Results` at the top of three (after the first), `President: J. Ames` at the foot of three,
  or `the club.` ending a sentence at the top of three. A bare number that happens to keep pace,
  such as a chapter's or that `45`, is dropped unlisted.
- A sentence stays cut if the next page doesn't start with a small letter, and either its page ends
  in a name, a figure or a semicolon or the rest is one line. So does a paragraph that's cut between
  sentences. A two-line heading after a page that ends in a small word is run in.
- A hyphen that belongs can go, which is listed: in `well-known` if it's only ever broken there, in
  `pre-` before `and post-war`, or in a web address. If the book has both `re-form` and `reform`,
  the hyphen stays, unlisted.
- `Anglo-` and `French`, or `1921-` and `22`, stay on two lines, and show with a space between them.
  A word that's broken with `¬` isn't mended.
- Only blank lines part paragraphs, so indented paragraphs, verse and tables flow together.

### Files
- An output file that's already there is overwritten, unless it's named as a scan too. So `-o page*`
  overwrites the first scan, and `cat scan | tmp/main -o scan` the piped one.
- The shell's redirections aren't checked. `scan > scan` empties the scan, `scan >> scan` adds to
  it, and `-r list > list` loses the result, all with exit code 0.
