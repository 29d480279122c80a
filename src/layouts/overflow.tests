// A note that runs on to the next page is put back together, and prose isn't taken for the rest.
import server/scenarios
import ../book
import ../helpers { expect_run, linked, note_texts, outline, summary }
import ../made_up { framed }

test "a note that runs on to later pages is put back together" {
  scan = "One.1\n\n1 Ann|Two.\n____\nSmith and|Three.2\n____\nher son.\n2 Bob."
  expect note_texts(linked(scan)) == ["Ann\nSmith and\nher son.", "Bob."]
  expect outline(linked(scan)) == "One.<1:1> / Two. / Three.<2:2>"
  expect note_texts(linked("One.1\n\n1 Ann and|Two\nmore.2\n\nher son.\n2 Bob."))
    == ["Ann and\nher son.", "Bob."]
}

test "prose isn't mistaken for the rest of a note" {
  expect note_texts(linked("One.1\n\n1 Ann|Two\nmore.\n\nThree.")) == ["Ann"]
  expect note_texts(linked("One.1\n\n1 Ann|OUR CLUB\n\nand so on.")) == ["Ann"]
  expect note_texts(linked("One.1\n\n1 Ann.|Two.\n-----\nThree.")) == ["Ann."]
  expect note_texts(linked("One.1\n\n1 Ann|Two.\n-----\nThree.2\n\n2 Bob.")) == ["Ann", "Bob."]
  expect note_texts(linked("One.1\n\n1 Ann|Two.|Three.\n-----\nand so on.")) == ["Ann"]
}

test "all of a note's paragraphs that run on are put back" {
  expect note_texts(linked("One.1\n\n1 Ann and|Two.2\n____\nher son.\n\nShe came back.\n2 Bob."))
    == ["Ann and\nher son.\n\nShe came back.", "Bob."]
}

type Paragraphs = Int where 1 <= it <= 4

test "a note is whole wherever a page cuts one of its sentences" (count: Paragraphs) {
  note = List.filled(count, "Ann and her son rowed.\nThey won twice.").join("\n\n")
  (rule, below) = (each("\n____\n", "\n\n____\n\n"), each("", "\n2 Bob.", "\n\n2 Bob."))
  for at in 0..note.size {
    if note[at] != ' ' { continue }
    scan = "One.1{rule}1 {note[..at]}|Two.2{rule}{note[at + 1..]}{below}"
    expect note_texts(linked(scan))[0] == "{note[..at]}\n{note[at + 1..]}"
  }
}

test "a note still runs on below a heading and any prose" {
  heading = each("", "2\n\n", "2\n\nOUR CLUB\n\n", "2 OUR CLUB\n____\n")
  prose =
    each("It grew.", "It bought", "The club grew and", "a boat", "The shed2 fell", "Two\nmore")
  gap = each("\n\n", "\n____\n", "\n\n____\n")
  pages = book.link(["It began.1\n\n1 Minutes, kept by", "{heading}{prose}{gap}the secretary."])
  expect note_texts(pages) == ["Minutes, kept by\nthe secretary."]
}

test "a note may fill a page, below a heading and a rule" {
  scans: List<Text> = ["It began.1\n\n1 Minutes, kept by", "____\nthe secretary.", "It grew."]
  expect summary(framed(scans, "# OUR CLUB\n\n@", 1)) == summary(scans)
  expect summary(scans) == ["1 Minutes, kept by the secretary. <1>"]
}

test "a note runs on below a heading whose number isn't a marker" with scenarios {
  pages: List<Str> = [
    "It began.1\n\n1 Minutes, kept by\n",
    "OUR CLUB. 2\n\nIt grew.\n\nthe secretary.\n2 Accounts.\n",
  ]
  result = "It began.[^1]\n\n[^1]: Minutes, kept by\n    the secretary.\n\n"
    + "OUR CLUB. 2\n\nIt grew.\n\n> **Note without a marker:** 2 Accounts.\n"
  listed = `page 1, line 3: note 1 was taken to run on at the foot of page 2`
  expect_run("", pages, result, listed)
}
