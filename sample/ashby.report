page 2, line 7: note 4 has no convincing marker: "Told to the author by Mrs Hale."
page 2, line 3: note 5 is doubtful at "it stil1 stands.[S] Its balcony was added in": it was scanned as something other than digits; the marker could also be for note 4
page 2, line 3: note 6 is doubtful at "Its balcony was added in 1908[6] and paid for": it was split from the end of a year; it could also be on line 4, at "by the brewery.["] The members' room followed."
page 2, line 4: note 7 is doubtful at "by the brewery.["] The members' room followed.": it's a stray mark, so only its position suggests this note; the marker could also be for note 6
page 2, line 10: note 7 was taken to run on at the foot of page 3
page 3, line 3: note 2-1 is doubtful at "who went to France came back.[l] The club": it was scanned as something other than digits
page 3, line 4: note 2-2 is doubtful at "women were first admitted[2] and": the note's own number was scanned as Z
page 3, line 5: note 2-3 is doubtful at "By 1930 it had a new eight.[8]": it was scanned as a different number that looks similar
3 pages, 10 notes: 3 linked, 6 linked with doubts, 1 without a marker
