import server/scenarios
import ./helpers { expect_run, linked, outline }

test "markers are told from years and quantities" {
  expect outline(linked("In 1921 it had 2 boats.1 They cost £1.2 each.2\n\n1 Ann.\n2 Bob."))
    == "In 1921 it had 2 boats.<1:1> They cost £1.2 each.<2:2>"
}

test "a note with no marker doesn't take a quantity, or upset the others" {
  expect outline(linked("It began.1 It had 2 boats. It grew.3\n\n1 Ann.\n2 Bob.\n3 Cy."))
    == "It began.<1:1> It had 2 boats. It grew.<3:3> (no 2)"
}

test "a number that's out of order stays as it was" {
  expect outline(linked("It began.3 It grew.1 It won.2 It shut.3\n\n1 Ann.\n2 Bob.\n3 Cy."))
    == "It began.3 It grew.<1:1> It won.<2:2> It shut.<3:3>"
}

test "a note takes the better of two markers, and only that one" {
  expect outline(linked("The boat1 sank.1\n\n1 Ann.")) == "The boat1 sank.<1:1>"
}

test "a chapter starts the numbers again, between pages or within one" {
  expect outline(linked("One.1\n\n1 Ann.|Two.1 More.2\n\nIII\n\nThree.1\n\n1 Bob.\n2 Cy.\n1 Di.|"))
    == "One.<1:1> / Two.<2-1:1> More.<2-2:2>\n\nIII\n\nThree.<3-1:1>"
}

test "a marker isn't taken from another page" {
  expect outline(linked("It began.1|It grew.\n\n1 Ann.")) == "It began.1 / It grew. (no 1)"
}

test "blank pages count, and Windows line endings and a byte-order mark are dropped" {
  expect outline(linked("\u{feff}One\r\ntwo.1\r\n\r\n1 Ann.\r\n||End."))
    == "One\ntwo.<1:1> /  / End."
}

test "an illegible marker goes to the note that's missing at that point" {
  expect outline(linked("It began.1 It grew.\" It won.3 It shut.*\n\n1 Ann.\n2 Bob.\n3 Cy."))
    == "It began.<1:1> It grew.<2:\"> It won.<3:3> It shut.*"
}

test "misread markers are linked with doubts, and a sum of money isn't" with scenarios {
  pages: List<Str> = [
    "It began.l It grew.\" It won.8 It cost £1.4 a year.\n\n1 Minutes.\n2 Accounts.\n3 Ibid.\n4 Hale.\n",
  ]
  result = "It began.[^1] It grew.[^2] It won.[^3] It cost £1.4 a year.\n\n"
    + "[^1]: Minutes.\n\n[^2]: Accounts.\n\n[^3]: Ibid.\n\n> **Note without a marker:** 4 Hale.\n"
  listed = `1 page, 4 notes: 0 linked, 3 linked with doubts, 1 without a marker`
  expect_run("", pages, result, listed)
}

test "a quotation that began on the page before keeps its closing mark" {
  expect outline(linked("He said \"we will|never move.\" They did.\n\n1 Ann."))
    == "He said \"we will / never move.\" They did. (no 1)"
}

test "every marker in a row is linked, and the commas stay" {
  expect outline(
    linked(
      "The club began.1,2,3,4 Boats 5,6,7 were sold, as pp.5,6,7 show.\n\n1 Ann.\n2 Bob.\n3 Cy.\n4 Di.\n5 Ed.\n"
    )
  ) == "The club began.<1:1>,<2:2>,<3:3>,<4:4> Boats 5,6,7 were sold, as pp.5,6,7 show. (no 5)"
  expect outline(linked("It opened in 1921.1,2,3 It grew.\n\n1 Ann.\n2 Bob.\n3 Cy.\n"))
    == "It opened in 1921.<1:1>,<2:2>,<3:3> It grew."
  expect outline(linked("It opened. 1,2 It grew.\n\n1 Ann.\n2 Bob."))
    == "It opened.<1: 1>,<2:2> It grew."
}

test "figures in a row that make a quantity or a reference stay as they were" {
  prose = each(
    "Boats 1,2,3 sank.",
    "See pp.1,2,3 of it.",
    "It cost £1,2,3 The end.",
    "The club.1,200,300 The end.",
    "They raised1,2,3 pounds.",
    "It ran 1921.1,2 and stopped.",
    "They raised1,002 in all.",
  )
  expect outline(linked("{prose}\n\n1 Ann.\n2 Bob.\n3 Cy.")) == "{prose} (no 1) (no 2) (no 3)"
}
