# Lost Footnote Markers

When a printed history is scanned, its raised footnote numbers become ordinary digits stuck to
words, and some turn into letters or quotation marks. This command finds the notes at the foot of
each page, works out which characters were their markers, and writes the text with linked footnotes
and a list of doubtful matches.

## Running it
Build it with `stet build`, which writes tmp/main.

    $ printf 'In 1921 it had 2 boats.l They cost £1.2 each.\n\n1 Minutes.\n2 Accounts.\n' | tmp/main
    In 1921 it had 2 boats.[^1] They cost £1.2 each.

    [^1]: Minutes.

    > **Note without a marker:** 2 Accounts.
    page 1, line 1: note 1 is doubtful at "In 1921 it had 2 boats.[l] They cost £1.2 each.": it was scanned as something other than digits; the marker could also be for note 2
    page 1, line 4: note 2 has no convincing marker: "Accounts."
    1 page, 2 notes: 0 linked, 1 linked with doubts, 1 without a marker

The input is UTF-8 text, with a form feed between pages or a file for each page, in order. The
result, with Markdown footnotes, goes to standard output and the list to standard error, unless you
name files for them:

    tmp/main sample/ashby.txt --out tmp/ashby.md --report tmp/ashby.report
    tmp/main sample/ashby.txt --format html --out tmp/ashby.html

The web page highlights what needs checking. sample/ has three damaged pages and what comes of them.
To correct a match, type the marker into the scanned text as a raised digit (`club³`) and run it
again. The exit code is 0 even if there are doubts, and 2 if a file or an option can't be used or
the list can't be written.

## How it decides
Each possible marker is scored by its surroundings (src/scoring.stet and src/misreads.stet).

| Scanned | Taken as |
|-|-|
| `club.3`, `club3`, `in 1921.3 The`, `club³` | a marker |
| `club.3,4,5`, where each is one more than the last | markers, all doubtful if the first could be a quantity |
| `club.l`, `club.*`, a quotation mark that closes nothing, `club.8` for 3, `in 19213`, `club. 3 The` | a doubtful marker, if a note needs one there |
| `1921`, `3 boats`, `£1.3`, `2,300`, `p.3`, `3rd`, `3-1`, `pp.5,6,7`, `wil1`, `members'` | not a marker |

On each page it then picks the best sequence of markers that's in the same order as the notes. A
note may go without, and the numbers may skip or start again. The list also names gaps in the
numbering, and likely markers that no note took.

A note can be overlooked, and stay in the prose or in the note above. So if note N isn't followed by
note N+1, the list has a line such as `this may be note 2: "2 de Vere, p. 4."` wherever N+1 stands
in digits, with or without a full stop, before a space and a letter:
- at the start of a line of note N, or after the end of a sentence in it, or
- at the start of a line of prose, on a page with no notes between note N's and the next note's.

Before the book's first note, N is 0. These lines change neither the result nor the totals.

## Titles, notes and prose
A running title or a page number, at the top or the foot, changes no note, name or marker.

- **A page number** is a line such as `12`, `- 12 -`, `Page 12` or `xii`, or a number at either end
  of a title. A number from 1500 to 2099 is a year, and never a page number.
- **A heading** is a page number, a title or both, underlined or not. Text with only the heading
  above it is prose. A page's first line may be a title unless it reads as prose: it has a marker,
  starts with a small letter or a word such as "It", breaks off at a word such as "of", or ends a
  sentence. One that's capitalized, like `Ashby F.C.`, always may be.
- **A title at the foot** is a last line that two pages have below a blank line, numbers aside, or
  that three have with numbers that keep pace. If it starts like a note, as `2 Ashby F.C.` does,
  it's a title only if the book's notes count on worse with those lines than without, and few of
  them have markers. `2 Ibid.` and `2 Minutes` are always notes.
- **A number on the line after a note's `p.` or `pp.`** carries on that note.

The pages can't always settle these, so there are limits:
- A title at the foot is read as notes if it could be the next note on nearly every page, such as
  `1 Our Club`, `2 Our Club` in a book with no notes. So is one whose number starts the line and
  whose first word is like "Minutes" or "Letter".
- Notes with the same words are read as a title if they don't count on from the others and most have
  no marker. So is a note's last paragraph that two pages share, unless it's a sentence, and a last
  line such as `item 4` that keeps pace over three pages. `--join` lists what it drops of these.
- These join the page's last note, unlisted: a title or a caption that only one page has, a title's
  first line of two, a rule above the footer, and a title with no blank line above it, unless it has
  a page number that keeps pace and no final full stop. So does a title that reads as a sentence
  (`A short history.`, `Ashby.`), unless its page number starts the line.
- `Page 12 of 40`, `12.` and `~ 12 ~` aren't page numbers, and join the last note too. `* 12 *`
  becomes a note on each page. Pages that are really numbered 1500 to 2099 keep their numbers, in
  their prose or their last note.
- A number alone on a page's last line is its page number, even if it ends a note (`p.` and `45`).
  `--join` drops it, unlisted, if it keeps pace with another page's.
- A note that really ends in `p.` or `pp.` (`Annals, 45 pp.`) takes in a note on the very next line.
  The rule for overlooked notes lists that.
- The rest of a note stays in the prose, unlisted, below a single line of prose that could be a
  title. Below a title that reads as prose, a page's text may move into the note before, which is
  listed.
- On a page with no prose, a rule below the heading may be taken for its underline, and then the
  notes, or the rest of one, can stay in the prose. With no rule, the first note always does.
- A title at the top is still read with the prose. A number that's stuck to it (`OUR CLUB13`) can be
  taken for a marker, and its quotation marks and words count in judging a misread one.

## Joining the pages
With `--join`, in either format, the result is one continuous text with all the notes after it. Each
note has the same name, marker and doubts as without it, and one with no marker names its page. On
the web page, paragraphs flow to the column's width, and each note shows its full name, such as
`2-3`.

    tmp/main sample/ashby.txt --join --out tmp/ashby.md

**Page numbers and running titles** are looked for in a page's footer, in its first line of prose,
and in its second if either of those two is a bare page number (`12`, `- 12 -`, `xii`). Two numbers
keep pace if they differ just as their pages' positions do. These are dropped, unless they have a
linked marker or a stand-in:
- a title with a number at either end (`12 OUR CLUB`), if another page has that title with a number
  that keeps pace;
- a bare page number that keeps pace with another page's, bare or in such a title;
- any other line, bare numbers aside, that three pages or more share. If the first is at a page's
  top, it stays as a heading, unless the page before ends in mid-sentence.

A footer line that stays becomes a paragraph, after the one in which its page ends.

**A page's first paragraph** continues the last one before it if it starts with a small letter, or
if it has two lines or more and the page before ends in mid-sentence: in a comma, a hyphen or a word
of small letters, linked markers aside. Pages with no prose left are passed over.

**A broken word** is mended where a line of a paragraph or a note ends in a letter and a hyphen, and
the next starts with a small letter. The hyphen stays if the book has those halves with a hyphen
between them. Otherwise it goes, which is a guess unless the book has the joined word.

The list gains each dropped title, each guessed word and each footer line that stays, after the
other lines for their page. Pages and lines are those of the scan.

    page 2, line 1: the running title "OUR CLUB" was dropped from 3 pages
    page 2, line 3: "boat-house" was joined as "boathouse"
    page 2, line 9: "45" was kept from the foot of the page

These are rules of thumb, with limits of their own:
- A misread title or page number stays, and so does a title with no number on fewer than three
  pages, or a title's second line. At a page's top it isn't listed, and it may cut a sentence in two
  or be run into it.
- Real text can look like a title. `CHAPTER 1` and `CHAPTER 2` at the tops of two pages in a row are
  dropped, and so is a heading such as `Results` after the first of three, `President: J. Ames` at
  the foot of three, or `the club.` if it ends a sentence at the top of three. All are listed. A
  bare number that happens to keep pace, such as a chapter's, is dropped and isn't listed.
- A sentence stays cut if its page ends in a name, a figure or a semicolon and the next doesn't
  start with a small letter, or if the rest is one line that doesn't. A paragraph that a page cuts
  between two sentences stays cut too. A two-line heading after a page that ends in a small word is
  run in.
- `well-known` loses its hyphen if it's only ever broken there, which is listed. If the book has
  both `re-form` and `reform`, the hyphen stays, which isn't. `Anglo-` and `French`, or `1921-` and
  `22`, stay on two lines, and show with a space between them.
- A hyphen that belongs can go too, which is listed: `pre-` and `and post-war` give `preand`, and a
  broken web address changes. A word that's broken with `¬` isn't mended.
- Only blank lines part paragraphs, so indented paragraphs, verse and tables flow together.

## Stand-ins
A note with no convincing marker comes out as a quotation. With `--stand-ins`, in either format,
joined or not, it gets a stand-in marker on its own page. It's then a footnote like any other, with
the same name, and opens with a warning that counts pages as the list does.

    $ printf 'The club began.1 It had two boats.\n\n1 Minutes.\n2 Accounts.\n' | tmp/main --stand-ins
    The club began.[^1] It had two boats.[^2]

    [^1]: Minutes.

    [^2]: **Marker not found (page 1):** Accounts.
    page 1, line 4: note 2 has no convincing marker: "Accounts."
    1 page, 2 notes: 1 linked, 0 linked with doubts, 1 without a marker

- A stand-in goes at the end of the prose, hard against the last word and any punctuation or marker
  after it. Last words that end in a hyphen are passed over, so that `--join` can still mend them.
- If a later note on the page has a marker, the stand-in goes just before that marker, so that the
  markers stay in the order of their notes: `It grew.[^1][^2] It shut.`
- Several stand-ins follow one another with nothing between them. If the page has no word to put one
  after, the note is written as it is without the option.

A stand-in replaces nothing and moves no marker. Its note keeps its line on the list, and the totals
count it as without a marker. On the web page, the two link to each other, and the stand-in and the
warning are highlighted. For joining, a stand-in counts as a linked marker, so a running title or a
page number stays if it was the only place for one.

## Limits
- Some numbers look just like markers, and may be linked as sure if the page has a note with that
  number and no other marker for it: `Played:3`, `Smith,3`, `League2`, `they had,3 or 4`, `Sect.1`,
  `Smith (1921):1`, `raised199,200`, and `1760.5 (a mile)`, since 1500 to 2099 is taken for a year.
  One such as `lost1` also wins over a real marker that was misread, which isn't listed.
- Some plain markers are missed, and their notes listed: `began.1-3`, the second of `grew.4, 5` or
  of `began.¹ ²`, `5/-.2`, `fell—4`, and `café.1` if its accent is a separate character.
- A marker has to be on its note's page. Otherwise the note is kept and reported.
- A stand-in shows its note's page, and not the sentence that the note belongs to. Such a note goes
  by its name, so if its own number was misread, neither the result nor the list shows how.
- The rule for overlooked notes doesn't see a note whose own number is illegible. If its marker is
  lost too, a page's last note (`~ Accounts.`) can join the one above with nothing listed.
- Notes stop at 999, since four digits are a year. Note 1000 is listed by that rule, but not linked.
- A line of a note can become a note of its own, if it starts with a number (`2 High Street`), or
  with an initial that looks like the next one (`S. Jones` after note 4). So can a page's last
  paragraph, if it opens with a bullet or a spaced quotation mark. The false note is listed, but it
  renames the later ones, as a real `*` note among numbered ones does. With `--stand-ins` it loses
  the number, the initial or the mark.
- Notes in two columns aren't parted if they're numbered downward.
- A table's total, or other text below a rule at the end of a page's prose, can be moved into the
  last note of the page before. The list says that the note ran on.
- A note that runs on past a blank page stays cut, and the rest of it stays in the prose. If a form
  feed is lost, the next page's prose can join the last note. Neither is listed.
- An output file that's already there is overwritten, unless it's named as a scan too. So
  `-o page*` overwrites the first scan, and `cat scan | tmp/main -o scan` the piped one.
- The shell's redirections aren't checked. `scan > scan` empties the scan, `scan >> scan` adds to
  it, and `-r list > list` loses the result, all with exit code 0.

## What's proved, and what's only tested
Proved, for every input on which the command doesn't crash:
- **Dividing a page loses no word.** Its prose, notes and footer, with the rest of any note from the
  page before, have the words and numbers that were scanned, in order, and none run together. Only
  white space, a byte-order mark and lines of dashes, underscores or equals signs may go.
- **Every note that was found is kept,** and text that's taken to run on goes to the note just
  before it. No two notes in a book have the same name.
- **A note has at most one marker,** no two notes share one, and a page's markers are in the same
  order as its notes. Every marker reaches the program's own pass mark.
- **The search finds the best sequence:** for the scores that it's given, no other choice of markers
  in reading order has a higher total.
- **Every note is either judged sure or has a line on the list.** It's never judged sure if it has
  no marker, even with a stand-in, if its score was marked down, or if its marker or its own number
  was illegible or had to be corrected.
- **Adding stand-ins changes nothing else on a page,** so every marker stays where it is, with the
  same note. Only a note with no marker gets one. It replaces no character of the prose, and keeps
  to the order of the notes. If the page has a marker, or a word was found to put a stand-in after,
  every such note gets one.
- **Cutting the prose at its markers loses none of it,** and gives one marker or stand-in for each
  note that has one. That the cuts fall just at the markers is only tested.
- **Three steps of `--join` lose nothing but white space and hyphens.** They are cutting the text
  into lines, gathering lines into paragraphs, and mending broken words. Each keeps every other
  character and every marker, once and in order, except that footer lines may move. Dropping titles
  and page numbers is a fourth step, which is only tested.
- **`--out` and `--report` don't overwrite a scan that's read by name.** Both are compared with each
  scan before it's read, and are only written after the step that reads the scans. This doesn't
  cover a pipe, the shell's `>`, or another program that moves files meanwhile.

The proofs don't say that a page was divided in the right places, or that a marker is the one that
the author meant. So prose can end up in a note, or part of a note in a footer that `--join` drops
(the limits above have examples). A program that found no notes, linked none or mended no word would
meet them too. Nor do they cover writing the result, where a footnote's name takes the place of its
scanned number and its marker.

Only tested:
- Finding the notes, their labels and the footers, and the scores and doubts themselves. These are
  rules of thumb for English prose. They were tried on made-up pages, not on real scans.
- That titles, notes and prose are kept apart. Generated books are given each kind of heading and
  footer, and have to keep the same notes, names and markers. Drawn years have to stay where they
  are, repeated notes out of the footers, and broken page references in their notes.
- That the links follow the sequence that the search found, and that a match is listed if another
  sequence is about as good. The rivals are compared with a search of every sequence, on small
  pages.
- That years and quantities aren't markers, on drawn years, sums of money, measures, times and
  references. The forms that can't be told apart are under Limits.
- That a row of numbers is linked just where one number would be, on drawn rows.
- Writing the Markdown and the web page. On generated books, each is read back and compared with the
  linked pages, line by line for Markdown and byte for byte for the web page, whose links are
  followed both ways. The tests use their own readers, and not a real renderer or browser.
- What the list's lines say, with an example of every kind of doubt, and which rivals they name. On
  generated books, a match that's left off has to be the note's own number, clear of other figures.
- That overlooked notes are listed, with their pages and lines. On generated books, the list is
  compared with a plain version of the rule.
- Which lines and hyphens `--join` drops, where it joins, what it lists, and its steps taken
  together. On generated books it's compared with a plain version of the rules, and checked to lose
  nothing else and to run no numbers together. Both formats are read back, and the web page's links
  and doubts are compared with those that it has without `--join`.
- Just where a stand-in goes, and that the list and its totals stay the same. On generated books,
  the places are compared with a plain version of the rule. Both formats are read back with
  stand-ins too, and joining is compared with its plain version.
- That every file that's named is read, and that an output never overwrites a file that's given as
  standard input with `<`.
- Size: 5,000 full pages (15 MB) take under 3 seconds, joined or not, and with stand-ins or
  without. Junk from a border or a picture, such as 100,000 quotation marks or 20,000 bullets, takes
  well under a second.
