// A number on the line after a note's "p." or "pp." carries on that note.
import server/scenarios
import ./helpers { expect_run, summary }

test "a page reference that's broken after p. or pp. stays in its note" with scenarios {
  expect_run(
    "",
    ["It began.1\n\n1 Ashby Gazette, p.\n4. See also Hale.\n", "It grew.2\n\n2 Accounts.\n"],
    "It began.[^1]\n\n[^1]: Ashby Gazette, p.\n    4. See also Hale.\n\nIt grew.[^2]\n\n[^2]: Accounts.\n",
    `2 pages, 2 notes: 2 linked, 0 linked with doubts, 0 without a marker`,
  )

  pages: List<Str> = [
    "It began.1 It grew.2\n\n1 Ashby Gazette, p.\n2. See also Hale.\n2 de Vere, p. 9.\n",
    "It won.3 It shut.4\n\n3 A seat cost 50p.\n4 Accounts, pp.\n14. See also Ames.\n",
  ]
  result = """
    It began.[^1] It grew.[^2]

    [^1]: Ashby Gazette, p.
        2. See also Hale.

    [^2]: de Vere, p. 9.

    It won.[^3] It shut.[^4]

    [^3]: A seat cost 50p.

    [^4]: Accounts, pp.
        14. See also Ames.

    """
  listed = `2 pages, 4 notes: 4 linked, 0 linked with doubts, 0 without a marker`
  expect_run("--stand-ins", pages, result, listed)
}

// ~ is a space or a line break, and # is the page that's cited.
const references: List<Text> = [
  "Gazette, p.~#. See also Hale.",
  "Gazette, pp.~# Hale agrees.",
  "Gazette (p.~#) Ibid.",
  "Gazette, p.~#~Hale agrees.",
]

// Two pages, where @ is a reference.
const citing_books: List<Text> = [
  "One.1 Two.2\n\n1 @\n2 de Vere.|Three.3\n\n3 Cy.",
  "One.1 Two.2\n\n1 Ann.\n2 @|Three.3\n\n3 Cy.",
  "One. Two.\n\n1 @\n2 Bob.|Three.\n\n3 Cy.",
  "One.1 Two.2\n\n* @\n2 Bob.|Three.3\n\n3 Cy.",
  "One.1\n\n1 Ann.|One. Two.2\n\n1 @\n2 Bob.",
  "One.1\n\n1 Ann, in the|Two.2\n____\n@\n2 Bob.",
  "One.1\n\n1 Ann, in the|Two.\n____\n@",
]

type CitedPage = Int where 1 <= it <= 12

test "a line break in a page reference changes no note, name or marker" (cited: CitedPage) {
  printed = each(citing_books).replace("@", each(references)).replace("#", "{cited}")
  scans = printed.split('|').map(page => "{page}")
  expect summary(scans.map(page => page.replace("~", "\n")))
    == summary(scans.map(page => page.replace("~", " ")))
}

test "a note may follow any other p., or one in the prose" {
  ending = each("50p.", "£1.50p.", "2½p.", "n.p.", "J. P.", "the cup.")
  expect summary(["One.1 Two.2\n\n1 See {ending}\n2 Bob."]) == ["1 See {ending} <1>", "2 Bob. <2>"]
  expect summary(["One.1 It's on p.\n1 Ann."]) == ["1 Ann. <1>"]
}

test "page references that keep pace aren't a running title" {
  scans = List.filled_by(3, at => "One.{at + 1}\n\n{at + 1} Gazette, p.\n{at + 14} and after")
  expect summary(scans)
    == List.filled_by(3, at => "{at + 1} Gazette, p. {at + 14} and after <{at + 1}>")
}
