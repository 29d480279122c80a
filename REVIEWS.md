# Reviews

## 2027-01-09, at 63c4b0b
Tried with the built program: about 150 hand-made books and sentences (headings, lists, crews, dates,
initials, quantities, quotations, run-on notes, titles and broken words), and the gaps that README.md
names. Also files that were empty, cut short, given twice or reached by a link, and the program's
own output. 8,000 random books with odd characters, in both formats and with each mix of `--join`
and `--stand-ins`, gave no crash, no broken link and no line missing from the list. 5,000 pages take
under 3 seconds, even with their page breaks lost. No browser, Markdown renderer or real scan was
to hand.

### Bugs, worst first
Each input is an argument for `printf`, to pipe into tmp/main.

**1. A whole page of prose is moved into the note on the page before.**

    'It began.1 It had only\n\n1 Minutes, p. 4\n\f2\n\nOUR CLUB\n\nfourteen men.\n'
    'It began.1 It had only\n\n1 Minutes.\n\f2 OUR CLUB\n________\nfourteen men.\n'

- Right: note 1 is just `Minutes, p. 4` or `Minutes.`, and `fourteen men.` stays in the prose. It's
  the top of page 2, below only the page's heading, and NOTES.md moves only what runs on at a page's
  foot. README.md expects a page number and a title on two lines, as in the first input.
- Got: in both, `fourteen men.` is the second line of note 1, and page 2 has only its heading left.
  The list says that note 1 "was taken to run on at the foot of page 2", and doesn't quote the text.
  Several paragraphs go at once in this one:

      'It began.1 It had only\n\n1 Minutes, p. 4\n\f2 OUR CLUB\n________\nfourteen men.\n\nIt grew.\n\nIt shut.\n'

**2. In a history with a page for each year, notes lose their last lines.**

    'It won.1\n\n1 See the Annual\nReport for 1921\n\fIt lost.2\n\n2 Accounts, in the\nReport for 1922\n\fIt drew.3\n\n3 Obituary in the\nReport for 1923\n'

- Right: note 1 is `See the Annual Report for 1921`, and so on. Each line finishes the one just above
  it, and 1921 isn't the number of page 1. It fits the letter of NOTES.md's rule for running titles,
  but an owner wouldn't want citations cut short, least of all in silence.
- Got: `[^1]: See the Annual`, with `Report for 1921` as a paragraph of the text, and the same for
  the other two. The list has only `3 linked, 0 linked with doubts`. With `--join`, the three lines
  are gone, and the list says `the running title "Report for" was dropped from 3 pages`. So the
  years are then in neither the result nor the list.

**3. An initial in a note becomes a new note, and `--stand-ins` then deletes it.**

    'It began.1 It grew.2 It won.3 It lost.4\n\n1 Ann.\n2 Bob.\n3 Cy.\n4 Told by Mrs Hale.\nS. Jones agrees.\n\fIt shut.5\n\n5 Minutes.\n'

- Right: five notes in one chapter, and note 4 ends in `S. Jones agrees.` Page 1 has no marker for a
  note 5, its labels have no full stops, and page 2 has both the real note 5 and its marker.
- Got: six notes. `Jones agrees.` is note 5, listed as having no marker. The real note 5 starts a
  new chapter as `2-5`, and the list says that notes 2-1 to 2-4 weren't found. With `--stand-ins` the
  result has `[^5]: **Marker not found (page 1):** Jones agrees.`, and `S.` is in neither the result
  nor the list. `B. Jones` after note 7 does the same.

### For the owner to decide
Each was seen, with exit code 0. README.md names all but the last three, at least in general terms.
- **`--join` drops real numbers with nothing on the list.** Years as headings go, in
  `'1921\n\nIt won.\n\f1922\n\nIt lost.\n'`. So do years that end a page's prose, in
  `'It was founded in\n1921\n\fand wound up in\n1922\n\fby its creditors.\n'`, and a note's `45` after
  `p.` if another page keeps pace. Should a number be listed if it's far from its page's position?
- **`--join` drops real lines as titles,** and lists them: `CHAPTER 1` and `CHAPTER 2` on two pages
  in a row, or `President: J. Ames` at the foot of three.
- **`--stand-ins` hides a label that was corrected.** Notes scanned as 6, 1 and 8 come out as 6, 7
  and 8. If the second has no marker, nothing shows that it was a 1. Should the list say so?
- **Ordinary numbers are linked as sure,** and leave the text: `Played:1`, `Sect.1 of the Act` and
  `Smith (1921):1`. In `'It began.l It won 5, lost1 and drew 2.\n\n1 Ann.\n'`, the score is taken,
  and the real marker isn't named as a rival.
- **Text joins the note above with nothing listed:** a caption below the notes, or a page's last
  note if its number is illegible (`~ Accounts.`) and its marker is lost.
- **`--join` runs words together** at a hyphen that belongs, and lists it: `pre-` and `and post-war`
  give `preand`, and `www.ashby-` and `rowing.org.uk` give another address.
- **The shell can destroy a scan or the result,** despite rule 6. `scan > scan` empties the scan,
  `scan >> scan` adds to it, and `-r list > list` loses the result.
- **A piped scan can be overwritten,** as in `cat scan | tmp/main -o scan`.
- **A note that runs on past a blank page** stays cut, and the rest of it stays in the prose,
  unlisted: `'It began.1\n\n________\n1 Minutes, kept by\n\f\fIt grew.2\n\n________\nthe secretary.\n2 Ann.\n'`.
- **If a form feed is lost,** the next page's prose can join the last note, unlisted:
  `'It began.1\n\n________\n1 Minutes.\n\nIt had a good year.\n\nIt sold the boat.\n'`.

## 2027-01-09, second review, at e16685d
The code hasn't changed since the review above, so this one looked elsewhere. Tried with the built
program: styles of running title and page number, numbers that a line break puts at the start of a
line, spaced quotation marks, tables, notes in two columns, corrections with raised digits, and 23
ways of naming the files. Also 60-page books built from a known answer, in 40 layouts, with their
notes compared with the real ones. Large books with no page breaks or blank lines, endnotes, and a
note that runs on for 3,000 pages each took under 2 seconds. Nothing crashed. Again, no browser,
Markdown renderer or real scan was to hand.

### Bugs, worst first
Each input is an argument for `printf`, to pipe into tmp/main. The numbers go on from those above.

**4. With a running title such as `12 OUR CLUB`, whole notes are missed, and `--join` deletes them.**

    '12 OUR CLUB\n\nIt won.1\n\n1 Club archive\n\fOUR CLUB 13\n\nIt lost.2\n\n2 Club archive\n'

- Right: two linked notes, as there are if the two top lines are left out. NOTES.md says that such a
  last line isn't a title if "it could be the next note on every one of them", and that no note is
  lost. The page's heading is the one that README.md gives as its example.
- Got: `0 notes`. With `--join`, the result is just `It won.1` and `It lost.2`, and the list says
  `the running title "Club archive" was dropped from 2 pages`. It names the markers as unused, but
  not if they were misread as `l` and `Z`.
- The notes needn't be the same: `1 Annual Report, 1921` and `2 Annual Report, 1925` are missed too,
  though `--join` keeps those as prose. Of 20 generated books with this heading, whose notes came
  from eight sources and had no full stops, 6 had notes missed. Without the heading, none had.

**5. A running title at the foot is taken for a note, and can take a real note's marker as sure.**

    'It began.1\n\n1 Minutes.\n\n1 Ashby F.C.\n\fIt grew.2\n\n2 Accounts.\n\n2 Ashby F.C.\n\fIt shut.3\n\n3 Letter.\n\n3 Ashby F.C.\n'
    'It began.24\n\n24 Ann.\n\n25 Years of Rowing\n\fIt grew.25\n\n25 Bob.\n\n25 Years of Rowing\n'
    'It began.1\n\n1 Minutes.\n\nAshby F.C.\n\fIt grew.2\n\n2 Accounts.\n\nAshby F.C.\n\fIt shut.3\n\n3 Letter.\n\nAshby F.C.\n'

- Right: each page's last line is its title, and each marker leads to the note above that line. The
  first input's titles keep pace with the pages, as NOTES.md asks, and the first and third both come
  out right with `Ashby FC`. In the second, the same line ends both pages, below their real notes.
- Got, in the first: `It grew.[^2-2]` leads to `Ashby F.C.`, as a sure match. `2 Accounts.` stays in
  the prose, and the list has no line for page 2. The other two titles become notes as well.
- In the second: `It grew.[^2-25]` leads to `Years of Rowing`, as a sure match. `25 Bob.` stays in
  the prose, and isn't listed.
- In the third: every note ends in `Ashby F.C.`, even with `--join`, and nothing is listed.
  `OUR CLUB.` does the same. README.md's limit is only for a title that one page has.
- With the first kind of title and no rule above the notes, all of 20 generated books lost notes,
  155 of 1,761 between them. With `Our Club` as the title, they lost none.

**6. A page reference that's broken after `p.` becomes a note, and `--stand-ins` deletes its number.**

    'It began.1\n\n1 Ashby Gazette, p.\n4. See also Hale.\n\fIt grew.2\n\n2 Accounts.\n'

- Right: two notes, and the first is `Ashby Gazette, p. 4. See also Hale.` No note ends in `p.`, the
  page has no marker 4, and note 2 comes next. It's like bug 3, but needs no misread and no
  particular number. README.md's limit is only for a number that's alone on a page's last line.
- Got: note 1 stops at `p.`, and `See also Hale.` is note 4, listed as having no marker. The real
  note 2 starts a new chapter as `2-2`. With `--stand-ins`, the citation's page shows only as the
  name `[^4]`.
- It can be silent. Here marker 2 leads to `See also Hale.`, with the real note as its second line,
  and the list has only `2 linked, 0 linked with doubts`:

      'It began.1 It grew.2\n\n1 Ashby Gazette, p.\n2. See also Hale.\n2 de Vere, p. 9.\n'

**7. A page's last paragraph becomes a note if it opens with a spaced quotation mark or a bullet.**

    'It began.1 It won.2\n\n1 Minutes.\n2 Ann.\n\fIt grew.3\n\n" We shall win," said the captain.\n\n3 Accounts.\n'

- Right: three notes in one chapter, and the captain's words stay in the prose. Older books often
  have a space after an opening mark. NOTES.md takes a paragraph as a note if it could be the next
  one, but there's no number left between 2 and 3.
- Got: the paragraph is a second note 2, listed as having no marker, and note 3 is renamed `2-3`.
  With `--join` the paragraph moves to the end of the book, and with `--stand-ins` it also loses its
  opening mark. `* The shed was sold.` is taken as a note in the same way.

**8. The line below a rule in the prose is moved into the note on the page before.**

    'It began.1\n\n1 Minutes, p. 4\n\fIt spent:\n\nBoats £40\nOars £5\n---------\nTotal £45\n'

- Right: the total stays in its table. It has a capital letter, and no blank line parts it or its
  rule from the sums above. It's like bug 1, but at the foot of the page.
- Got: note 1 is `Minutes, p. 4` and `Total £45`, and the table has no total. The list says that
  note 1 "was taken to run on", and doesn't quote the text.

### For the owner to decide
Each was seen, with exit code 0.
- **Other styles of page number aren't recognized.** `Page 12 of 40`, `12.` and `~ 12 ~` join the
  last note of each page, unlisted, even with `--join`. `* 12 *` becomes a note on each page, and
  each page then starts a new chapter.
- **`--join` drops the ends of sentences as a title,** and lists it, if three pages begin alike:
  `'It was won by\n\fthe club.\n\nIt grew, and so did\n\fthe club.\n\nIt was a blow to\n\fthe club.\n'`.
  Should a line stay if it starts with a small letter, and the page before ends in mid-sentence?
- **A numbered list or an address in a note becomes notes,** which are listed, and renames the later
  ones: `'It began.1 It grew.2\n\n1 Letter from Mr Ames,\n2 High Street, Ashby.\n2 Accounts.\n'`.
  A real `*` note among numbered ones also starts a new chapter.
- **Notes in two columns aren't parted** if they're numbered downward. `3 Cy.` stays in note 1, and
  the list only says that no note took marker 3.
- **Some plain markers are missed,** and their notes listed: `began.1-3`, the second of `grew.4, 5`
  or of `began.¹ ²`, `5/-.2`, `fell—4`, and `café.1` if its accent is a separate character.
- **`--join` doesn't mend a word that's broken with `¬`,** as some recognizers write a line's hyphen.
- **`tmp/main -o page*` overwrites the first scan,** since the shell makes it the output's name.
  Should an output that's already there be refused?
