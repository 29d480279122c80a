# Reviews

## 2027-01-09, at 63c4b0b
Tried with the built program: about 150 hand-made books and sentences (headings, lists, crews, dates,
initials, quantities, quotations, run-on notes, titles and broken words), and the gaps that README.md
names. Also files that were empty, cut short, given twice or reached by a link, and the program's
own output. 8,000 random books with odd characters, in both formats and with each mix of `--join`
and `--stand-ins`, gave no crash, no broken link and no line missing from the list. 5,000 pages take
under 3 seconds, even with their page breaks lost. No browser, Markdown renderer or real scan was
to hand.

### Bugs, worst first
Each input is an argument for `printf`, to pipe into tmp/main.

**1. A whole page of prose is moved into the note on the page before.**

    'It began.1 It had only\n\n1 Minutes, p. 4\n\f2\n\nOUR CLUB\n\nfourteen men.\n'
    'It began.1 It had only\n\n1 Minutes.\n\f2 OUR CLUB\n________\nfourteen men.\n'

- Right: note 1 is just `Minutes, p. 4` or `Minutes.`, and `fourteen men.` stays in the prose. It's
  the top of page 2, below only the page's heading, and NOTES.md moves only what runs on at a page's
  foot. README.md expects a page number and a title on two lines, as in the first input.
- Got: in both, `fourteen men.` is the second line of note 1, and page 2 has only its heading left.
  The list says that note 1 "was taken to run on at the foot of page 2", and doesn't quote the text.
  Several paragraphs go at once in this one:

      'It began.1 It had only\n\n1 Minutes, p. 4\n\f2 OUR CLUB\n________\nfourteen men.\n\nIt grew.\n\nIt shut.\n'

**2. In a history with a page for each year, notes lose their last lines.**

    'It won.1\n\n1 See the Annual\nReport for 1921\n\fIt lost.2\n\n2 Accounts, in the\nReport for 1922\n\fIt drew.3\n\n3 Obituary in the\nReport for 1923\n'

- Right: note 1 is `See the Annual Report for 1921`, and so on. Each line finishes the one just above
  it, and 1921 isn't the number of page 1. It fits the letter of NOTES.md's rule for running titles,
  but an owner wouldn't want citations cut short, least of all in silence.
- Got: `[^1]: See the Annual`, with `Report for 1921` as a paragraph of the text, and the same for
  the other two. The list has only `3 linked, 0 linked with doubts`. With `--join`, the three lines
  are gone, and the list says `the running title "Report for" was dropped from 3 pages`. So the
  years are then in neither the result nor the list.

**3. An initial in a note becomes a new note, and `--stand-ins` then deletes it.**

    'It began.1 It grew.2 It won.3 It lost.4\n\n1 Ann.\n2 Bob.\n3 Cy.\n4 Told by Mrs Hale.\nS. Jones agrees.\n\fIt shut.5\n\n5 Minutes.\n'

- Right: five notes in one chapter, and note 4 ends in `S. Jones agrees.` Page 1 has no marker for a
  note 5, its labels have no full stops, and page 2 has both the real note 5 and its marker.
- Got: six notes. `Jones agrees.` is note 5, listed as having no marker. The real note 5 starts a
  new chapter as `2-5`, and the list says that notes 2-1 to 2-4 weren't found. With `--stand-ins` the
  result has `[^5]: **Marker not found (page 1):** Jones agrees.`, and `S.` is in neither the result
  nor the list. `B. Jones` after note 7 does the same.

### For the owner to decide
Each was seen, with exit code 0. README.md names all but the last three, at least in general terms.
- **`--join` drops real numbers with nothing on the list.** Years as headings go, in
  `'1921\n\nIt won.\n\f1922\n\nIt lost.\n'`. So do years that end a page's prose, in
  `'It was founded in\n1921\n\fand wound up in\n1922\n\fby its creditors.\n'`, and a note's `45` after
  `p.` if another page keeps pace. Should a number be listed if it's far from its page's position?
- **`--join` drops real lines as titles,** and lists them: `CHAPTER 1` and `CHAPTER 2` on two pages
  in a row, or `President: J. Ames` at the foot of three.
- **`--stand-ins` hides a label that was corrected.** Notes scanned as 6, 1 and 8 come out as 6, 7
  and 8. If the second has no marker, nothing shows that it was a 1. Should the list say so?
- **Ordinary numbers are linked as sure,** and leave the text: `Played:1`, `Sect.1 of the Act` and
  `Smith (1921):1`. In `'It began.l It won 5, lost1 and drew 2.\n\n1 Ann.\n'`, the score is taken,
  and the real marker isn't named as a rival.
- **Text joins the note above with nothing listed:** a caption below the notes, or a page's last
  note if its number is illegible (`~ Accounts.`) and its marker is lost.
- **`--join` runs words together** at a hyphen that belongs, and lists it: `pre-` and `and post-war`
  give `preand`, and `www.ashby-` and `rowing.org.uk` give another address.
- **The shell can destroy a scan or the result,** despite rule 6. `scan > scan` empties the scan,
  `scan >> scan` adds to it, and `-r list > list` loses the result.
- **A piped scan can be overwritten,** as in `cat scan | tmp/main -o scan`.
- **A note that runs on past a blank page** stays cut, and the rest of it stays in the prose,
  unlisted: `'It began.1\n\n________\n1 Minutes, kept by\n\f\fIt grew.2\n\n________\nthe secretary.\n2 Ann.\n'`.
- **If a form feed is lost,** the next page's prose can join the last note, unlisted:
  `'It began.1\n\n________\n1 Minutes.\n\nIt had a good year.\n\nIt sold the boat.\n'`.
