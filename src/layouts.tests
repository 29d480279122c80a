import server/scenarios
import ./helpers { clues_of, expect_run, note_numbered }

fn layout_of(page: Str, last_note: Note?) -> Layout {
  split(page, clues_of(page), Earlier { last_note })
}

// The page's notes as "number=text". `previous` is the last number before it, or 0.
fn notes_of(previous: Int, page: Str) -> Text {
  layout = layout_of(page, if previous > 0 { note_numbered(previous) } else { none })
  layout.notes.map(note => "{note.number}={note.text}").join(" | ")
}

test "a page is split into its prose, its notes and its number" {
  layout = layout_of("It began.1\n\n______\n1 Minutes,\n  1921.\n\n- 7 -\n", none)
  expect layout.prose == "It began.1"
  expect layout.notes.map(note => (note.number, note.text, note.line))
    == [(1, "Minutes,\n1921.", 4)]
  expect layout.footer == "- 7 -"
}

test "notes are found with a rule, a blank line or neither" {
  gap = each("\n-----\n", "\n\n", "\n")
  expect notes_of(0, "It began.1 It grew.2{gap}1 Ann.\n2 Bob.") == "1=Ann. | 2=Bob."
}

test "a note needs no marker to be found" {
  expect notes_of(0, "It began.\n\n1 Ann.") == "1=Ann."
  expect notes_of(6, "It began.\n\n7 Ann.") == "7=Ann."
  expect notes_of(6, "It began.\n\n1 Ann.") == "1=Ann."
  expect notes_of(0, "It began.15\n\n14 Ann.\n\n15 Bob.") == "14=Ann. | 15=Bob."
}

test "numbers may skip, or restart within a page" {
  expect notes_of(2, "A club.3 Its end.5\n\n3 Ann.\n5 Bob.") == "3=Ann. | 5=Bob."
  expect notes_of(6, "The end.\n\nII\n\nThe war.1\n\n7 Ann.\n\n1 Bob.") == "7=Ann. | 1=Bob."
}

test "a date or an amount at the start of a note's line doesn't begin another" {
  expect notes_of(0, "It began.1 It grew.2\n\n1 Minutes of\n2 May 1921.\n2 Bob.")
    == "1=Minutes of\n2 May 1921. | 2=Bob."
  expect notes_of(0, "It began.1\n\n1 There were\n2 boats and\n40 Members.")
    == "1=There were\n2 boats and\n40 Members."
}

test "prose that starts with a number isn't a note" {
  expect notes_of(0, "It began.\n\n25 members came.") == ""
  expect notes_of(0, "It began.\n\n1 May 1921 was wet.") == ""
  expect notes_of(3, "It moved.\n\n27 Acacia Road was bought.") == ""
  expect notes_of(0, "It moved to\n1 Acacia Road.") == ""
  expect notes_of(1, "2 THE EARLY YEARS\nIt began.") == ""
}

test "a numbered list stays in the prose" {
  expect notes_of(0, "The rules were:\n\n1. No dogs.\n2. No hats.") == ""
  expect notes_of(0, "The rules.\n\n1. No dogs.\n2. No hats.\n\nThey were kept.") == ""
  expect notes_of(0, "The rules.1\n\n1. No dogs.\n2. No hats.\n\n1 Ann.") == "1=Ann."
  expect notes_of(2, "The rules.3\n\n1. No dogs.\n2. No hats.\n\n3 Ann.") == "3=Ann."
}

test "a note may have several paragraphs" {
  expect notes_of(0, "It began.1 It grew.2\n\n1 Ann.\n\nShe left.\n\n2 Bob.")
    == "1=Ann.\n\nShe left. | 2=Bob."
}

test "a label that was misread takes the number that fits" {
  expect notes_of(0, "It began.1 It grew.2\n\nl Ann.\nZ Bob.") == "1=Ann. | 2=Bob."
  expect notes_of(3, "It began.\n\n4 Ann.\n® Bob.\n6 Cy.") == "4=Ann. | 5=Bob. | 6=Cy."
  expect notes_of(0, "It began.8\n\n* Ann.\n8 Bob.") == "7=Ann. | 8=Bob."
  expect notes_of(2, "It began.*\n\n* Ann.") == "3=Ann."
  expect notes_of(1, "It began.\n\n2 Ann.\n8 Bob.\n4 Cy.") == "2=Ann. | 3=Bob. | 4=Cy."
  expect notes_of(2, "It began.3\n\n8 Ann.") == "3=Ann."
  expect notes_of(2, "It began.8\n\n8 Ann.") == "8=Ann."
}

test "bullets, headings and initials aren't misread labels" {
  expect notes_of(0, "It had rules.\n\n* No dogs.\n* No hats.") == ""
  expect notes_of(0, "The preface.\n\nI. The Early Years") == ""
  expect notes_of(3, "It began.\n\n4 Ibid.\nS. Jones agrees.\n5 Bob.")
    == "4=Ibid.\nS. Jones agrees. | 5=Bob."
}

test "notes that share a line are separated" {
  expect notes_of(0, "One.1 Two.2 Three.3\n\n1 Ann. 2 Ibid. 3 Cy.") == "1=Ann. | 2=Ibid. | 3=Cy."
  expect notes_of(0, "One.1\n\n1 Ann    2 Bob\n3 Cy") == "1=Ann | 2=Bob | 3=Cy"
  expect notes_of(0, "One.1 Two.2\n\n1 Annals, vol. 2 London.") == "1=Annals, vol. 2 London."
  expect notes_of(0, "One.1 Two.2\n\n1 Ann. 2 High St.\n2 Bob.") == "1=Ann. 2 High St. | 2=Bob."
}

test "notes that share a line are parted, but not at a volume's number" with scenarios {
  pages: List<Str> = [
    "It began.1 It grew.2 It won.3\n\n1 Annals, vol. 2 London. 2 Ibid.    3 Hale.\n",
  ]
  result = "It began.[^1] It grew.[^2] It won.[^3]\n\n"
    + "[^1]: Annals, vol. 2 London.\n\n[^2]: Ibid.\n\n[^3]: Hale.\n"
  listed = `1 page, 3 notes: 3 linked, 0 linked with doubts, 0 without a marker`
  expect_run("", pages, result, listed)
}

test "a new chapter's first note isn't left behind because its second would follow on" {
  gap = each("\n", "\n\n")
  expect notes_of(1, "It began. It grew.2\n\n1 Ann.{gap}2 Bob.") == "1=Ann. | 2=Bob."
}

test "a label may be on a line of its own" {
  expect notes_of(0, "One.1 Two.2\n\n1\nAnn.\n2\nBob.") == "1=Ann. | 2=Bob."
  expect notes_of(0, "One.1 Two.2\n\n1 Annals, p.\n2\n2 Bob.") == "1=Annals, p.\n2 | 2=Bob."
  expect notes_of(0, "One.\n\n1\n\nTwo.") == ""
}

test "an address or a volume at the start of a note's line doesn't begin another" {
  expect notes_of(0, "One.1 Two.2\n\n1 He lived at\n2 Acacia Road.\n2 Bob.")
    == "1=He lived at\n2 Acacia Road. | 2=Bob."
  expect notes_of(0, "One.1 Two.2\n\n1 See vol.\n12 The War.\n2 Bob.")
    == "1=See vol.\n12 The War. | 2=Bob."
  expect notes_of(0, "One.1 Two.2\n\n1 He left.\n14 Acacia Road was sold.\n2 Bob.")
    == "1=He left.\n14 Acacia Road was sold. | 2=Bob."
}

// # is any number.
const numbered_texts: List<Text> = [
  "He lived at # Acacia Road.",
  "See vol. # The War Years.",
  "Minutes of # May 1921.",
  "Letter from # Squadron to the club.",
  "There were # boats and # Members.",
]

type SmallNumber = Int where 1 <= it <= 6

test "the notes are the same wherever a line breaks within one of them" (
  previous: SmallNumber,
  numbers: [SmallNumber; 3],
) {
  (text, broken) = (each(numbered_texts), each(0..3))
  texts = numbers.map(number => text.replace("#", "{number}"))
  prose = "One.{previous + 1} Two.{previous + 2} Three.{previous + 3}"
  expected = List.filled_by(3, index => "{previous + index + 1}={texts[index]}").join(" | ")
  for at in 0..texts[broken].size {
    if texts[broken][at] != ' ' { continue }
    var wrapped = copy texts
    wrapped[broken] = "{texts[broken][..at]}\n{texts[broken][at + 1..]}"
    foot = List.filled_by(3, index => "{previous + index + 1} {wrapped[index]}").join("\n")
    expect notes_of(previous, "{prose}\n\n{foot}").replace("\n", " ") == expected
  }
}

test "a note may end with an abbreviation, or seem to break off" {
  expect notes_of(0, "One.\n\n1 Annals, 2 vols.\n2 Bob.") == "1=Annals, 2 vols. | 2=Bob."
  expect notes_of(0, "One.1 Two.2\n\n1 Letter to\n2 Bob.") == "1=Letter to | 2=Bob."
}

test "a note is found though its number has lost its space, or it shares a line" {
  expect notes_of(0, "One.1 Two.2\n\n¹A. Smith, Oars.\n²ibid.") == "1=A. Smith, Oars. | 2=ibid."
  expect notes_of(0, "One.1 Two.2\n\n1A. Smith, Oars.\n2J. Brown.")
    == "1=A. Smith, Oars. | 2=J. Brown."
  expect notes_of(0, "One.1 Two.\n\n1 Ann. 2 Ibid.") == "1=Ann. | 2=Ibid."
  expect notes_of(0, "One.1 Two.2\n\n1 Ann.\t2 Bob.") == "1=Ann. | 2=Bob."
  expect notes_of(0, "One.\n\n1 £5 in today's money.") == "1=£5 in today's money."
}

const note_wordings: List<Text> = [
  "Ibid.", "Told by Ann.", "A. Smith, Oars.", "\"Oars\", 1921.", "“Oars”, 1921.", "£5 today.",
  "1921 accounts.",
]

test "two notes are found however they're printed, with or without markers" {
  (text, prose) = (each(note_wordings), each("One. Two.", "One.1 Two.", "One.1 Two.2"))
  (first, second) = each(("1 ", "2 "), ("1. ", "2. "), ("(1) ", "(2) "), ("1\t", "2\t"), ("¹", "²"))
  gap = each("\n", "\n\n", "    ", "\t")
  expect notes_of(0, "{prose}\n\n{first}{text}{gap}{second}{text}") == "1={text} | 2={text}"
}

test "a no-break space or an em space may follow a label" {
  expect notes_of(0, "One. Two.\n\n1\u{a0}Ann\n2\u{2003}Bob") == "1=\u{a0}Ann | 2=\u{2003}Bob"
}

test "a year on the last line doesn't hide a note that has no marker" {
  expect notes_of(0, "It won.\n\n1 Ann.\n\n1921") == "1=Ann.\n\n1921"
}
