// Which broken words `--join` mends, and what it lists.
import server/scenarios
import ./helpers { expect_run, joined_list, joined_prose, linked }
import ./joined { join }

test "joined, broken words are mended" with scenarios {
  pages: List<Str> = [
    "The Committee chose a Vice-President in 1921-\n22. The com-\nmittee and the vice-\npresident\nthen built a boat-\n",
    "house.1 It still stands.\n\n1 Minutes.\n",
  ]
  result = """
    The Committee chose a Vice-President in 1921-
    22. The committee
    and the vice-president
    then built a boathouse.[^1]
    It still stands.

    [^1]: Minutes.

    """
  expect_run("--join", pages, result, `page 1, line 5: "boat-house" was joined as "boathouse"`)
}

test "the start of a line moves up to a broken word, with its markers" {
  expect joined_prose("A boat- \n  house, and  a\tshed.") == "A boathouse,\nand  a\tshed."
  expect joined_prose("A boat-\nhouse.\nIt fell.") == "A boathouse.\nIt fell."
  expect joined_prose("A boat-\nhouse.1,2 It fell.3\n\n1 Ann.\n2 Bob.\n3 Cy.")
    == "A boathouse.<1:1>,<2:2>\nIt fell.<3:3>"
  expect joined_prose("A boat-\nhouse. 1 It fell.\n\n1 Ann.") == "A boathouse.<1: 1>\nIt fell."
  expect joined_prose("A boat-\n\n7|8 CLUB\nhouse fell.|9 CLUB\nOn.") == "A boathouse\nfell.\n\nOn."
  expect joined_prose("A caf\u{ad}\né fell.") == "A café\nfell."
}

test "nothing else is a broken word" {
  scan = each(
    "In 1921-\n22.",
    "A 4-\noared boat.",
    "Anglo-\nFrench.",
    "A --\nboat.",
    "A—\nboat.",
    "A-\n\nboat.",
  )
  expect joined_prose(scan) == scan
}

test "the hyphen stays if the book has those halves with one, in any case and anywhere" {
  expect joined_prose("An éX-CAPTAIN. An Éx-\ncaptain.") == "An éX-CAPTAIN. An Éx-captain."
  expect joined_prose("A re-\nform.1 Reform.\n\n1 Re-form.") == "A re-form.<1:1>\nReform."
  expect joined_prose("A re-\nform. Fire-forms.") == "A reform.\nFire-forms."
  expect joined_prose("A son-in-law, a son-\nin-\nlaw.") == "A son-in-law, a son-in-law."
}

test "a joined word is listed at its first half, unless the book has it" {
  expect joined_list("A Boat-\nhouse and a trea-\nsurer.") == [
    `page 1, line 1: "Boat-house" was joined as "Boathouse"`,
    `page 1, line 2: "trea-surer" was joined as "treasurer"`,
  ]
  expect joined_list("A boat-\nhouse. BOATHOUSE.") == []
  expect joined_list("A boat-\nyard and the boatyard1.\n\n1 Ann.") == []
  expect joined_list("Boathouses and a boat-\nhouse.").size == 1
}

test "a word that's broken twice is joined twice" {
  expect joined_prose("The com-\nmit-\ntee met.") == "The committee\nmet."
  expect joined_list("The com-\nmit-\ntee met.") == [
    `page 1, line 1: "com-mit" was joined as "commit"`,
    `page 1, line 1: "commit-tee" was joined as "committee"`,
  ]
}

test "a note's words are mended too, and listed where they were scanned" {
  scan = "One.1\n____\n1\nA sec-|Two.\n____\nretary,\n\nand a trea-|Three.\n____\nsurer, in a boat-\nhouse."
  expect join(linked(scan)).notes.map(note => note.text)
    == ["A secretary,\n\nand a treasurer,\nin a boathouse."]
  expect joined_list(scan).filter(line => line.contains("joined")) == [
    `page 1, line 4: "sec-retary" was joined as "secretary"`,
    `page 2, line 5: "trea-surer" was joined as "treasurer"`,
    `page 3, line 3: "boat-house" was joined as "boathouse"`,
  ]
}

test "joined, a note's words are mended across pages" with scenarios {
  pages: List<Str> = [
    "The club began.1 It had\n\n__________\n1 Minutes, kept by the first sec-\n",
    "a shed.2\n\n__________\nretary and later by the trea-\nsurer of the club.\n2 Accounts.\n",
  ]
  result = """
    The club began.[^1] It had
    a shed.[^2]

    [^1]: Minutes, kept by the first secretary
        and later by the treasurer
        of the club.

    [^2]: Accounts.

    """
  expect_run("--join", pages, result, `page 2, line 4: "trea-surer" was joined as "treasurer"`)
}
