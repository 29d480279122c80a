import unicode
import ./helpers {
  joined_list, joined_outline, joined_prose, linked, marked_lines, marked_prose, with_stand_ins,
}
import ./made_up { broken_book, scans_from }

test "a page that starts with a small letter carries on, whatever came before" {
  expect joined_prose("It had|a boat.\n\nand so on") == "It had\na boat.\n\nand so on"
  expect joined_prose("It met Mr Ames.|\n  été came.") == "It met Mr Ames.\nété came."
  expect joined_prose("it began.") == "it began."
}

test "any other page carries on only from mid-sentence, and only with two lines or more" {
  expect joined_prose("It met|Mr Ames, who\nrowed.") == "It met\nMr Ames, who\nrowed."
  expect joined_prose("It met|CHAPTER TWO\n\nIt rowed\non.")
    == "It met\n\nCHAPTER TWO\n\nIt rowed\non."
  expect joined_prose("It met.|Mr Ames\nrowed.") == "It met.\n\nMr Ames\nrowed."
}

test "pages with no prose are passed over" {
  expect joined_prose("It met| \n||Mr Ames\nthere.") == "It met\nMr Ames\nthere."
  expect joined_prose("") == ""
}

test "lines lose the white space at their ends, and paragraphs are one blank line apart" {
  expect joined_prose("\n\tIt  met.1 \u{a0}\n \n\u{200b}\n It shut.\n\n1 Ann.")
    == "It  met.<1:1>\n\nIt shut."
}

fn is_cut_off(ending: Str) -> Bool {
  not joined_prose("They saw {ending}\n\n1 Ann.\n2 Bob.|Mr Ames\nthere.").contains("\n\n")
}

test is_cut_off {
  "Ann,"        => true
  "Ann and "    => true
  "Anglo-"      => true
  "(the"        => true
  "the club's"  => true
  "the café"    => true
  "Ann"         => false
  "Hale's"      => false
  "the 1920s"   => false
  "it;"         => false
  "it."         => false
  "it—"         => false
  "the club¹"   => true
  "the club,1"  => true
  "the club¹,"  => true
  "the club¹,²" => true
  "the club.1"  => false
  "it.1,2"      => false
}

test "bare page numbers that keep pace are dropped, at the top or the foot, and aren't listed" {
  scan = "One.\n\nviii|ix\nTwo.||Four.\n- 11 -|Five.\n\n[12]\n\nMore.|Six.\n\nPage 13"
  expect joined_prose(scan) == "One.\n\nTwo.\n\nFour.\n\nFive.\n\nMore.\n\nSix."
  expect joined_list(scan) == []
}

test "a bare number stays if it keeps pace with no other page's, however many share it" {
  expect joined_prose("7\nOne.\n\n7") == "7\nOne.\n\n7"
  expect joined_prose("7\nOne.|7\nTwo.|7\nThree.") == "7\nOne.\n\n7\nTwo.\n\n7\nThree."
  expect joined_prose("11\nOne.|12 men rowed.") == "11\nOne.\n\n12 men rowed."
}

test "a title is dropped if its number keeps pace, at either end" {
  scan = "One.\n\n11|12 OUR CLUB\nTwo.|OUR CLUB13\nThree.|OUR CLUB 19\n\nFour.|xv OUR CLUB\nFive."
  expect joined_prose(scan) == "One.\n\nTwo.\n\nThree.\n\nOUR CLUB 19\n\nFour.\n\nFive."
  expect joined_list(scan)
    == [`page 2, line 1: the running title "OUR CLUB" was dropped from 3 pages`]
  expect joined_prose("1921 SEASON 4\nOne.|5 1921 SEASON\nTwo.") == "One.\n\nTwo."
  expect joined_prose("1.5\nOne.|2.5\nTwo.") == "1.5\nOne.\n\n2.5\nTwo."
}

test "the second line is looked at only beside a bare number, and the third never" {
  expect joined_prose("One.\n4 CLUB\nOn.|Two.\n5 CLUB\nOn.")
    == "One.\n4 CLUB\nOn.\n\nTwo.\n5 CLUB\nOn."
  expect joined_prose("9\n4 CLUB\nOne.|9\n\n5 CLUB\nTwo.") == "9\nOne.\n\n9\n\nTwo."
  expect joined_prose("4\nA.\n4\nB.|5\nC.\n5\nD.") == "A.\n4\nB.\n\nC.\n5\nD."
}

test "a line that three pages share is dropped, but the first may be a heading" {
  expect joined_prose("CLUB\nOne.|CLUB\nTwo.") == "CLUB\nOne.\n\nCLUB\nTwo."
  expect joined_prose("CLUB\n\nOne.|CLUB\nTwo.|CLUB\nThree.") == "CLUB\n\nOne.\n\nTwo.\n\nThree."
  expect joined_prose("It met||CLUB\nand won.|CLUB\nTwo.|CLUB\nThree.")
    == "It met\nand won.\n\nTwo.\n\nThree."
  expect joined_prose("One.\n\nCLUB|Two.\n\nCLUB|CLUB\nThree.") == "One.\n\nTwo.\n\nThree."
}

test "a page ends in mid-sentence by what's left of it" {
  expect joined_prose("It met\n\n1|2\n\n2|CLUB\nMr Ames\nthere.|CLUB\nTwo.|CLUB\nThree.")
    == "It met\nMr Ames\nthere.\n\nTwo.\n\nThree."
}

test "a line with a linked marker is never dropped" {
  expect joined_prose("Results1\nOne.\n\n1 Ann.|Results1\nTwo.\n\n1 Bob.|Results1\nThree.\n\n1 Cy.")
    == "Results<1:1>\nOne.\n\nResults<2-1:1>\nTwo.\n\nResults<3-1:1>\nThree."
}

test "a title is listed once, with or without a number, and each page counts once" {
  expect joined_list(
    "CLUB\nOne.|CLUB\nTwo.|CLUB\nThree.|4 CLUB\nFour.\n\n4 CLUB|5 CLUB\nFive.\n\n5 CLUB"
  ) == [`page 2, line 1: the running title "CLUB" was dropped from 4 pages`]
}

test "each footer line that stays follows the paragraph in which its page ends" {
  expect joined_prose("It had\n\n45|9|two\n\n70|boats.\n\nIt shut.")
    == "It had\ntwo\nboats.\n\n45\n\n9\n\n70\n\nIt shut."
  expect joined_prose("45|it began.") == "45\n\nit began."
  scan = "One.\n\nOur Club\n\n7|Two.\n\nOur Club"
  expect joined_prose(scan) == "One.\n\nOur Club\n\n7\n\nTwo.\n\nOur Club"
  expect joined_list(scan) == [
    `page 1, line 3: "Our Club" was kept from the foot of the page`,
    `page 1, line 5: "7" was kept from the foot of the page`,
    `page 2, line 3: "Our Club" was kept from the foot of the page`,
  ]
}

test "the new lines follow the others for their page" {
  expect joined_list("4 CLUB\nOne.\n\n1 Ann. 2 Bob.\n\n45|5 CLUB\nTwo.3") == [
    `page 1, line 4: note 1 has no convincing marker: "Ann. 2 Bob."`,
    `page 1, line 4: this may be note 2: "2 Bob."`,
    `page 1, line 1: the running title "CLUB" was dropped from 2 pages`,
    `page 1, line 6: "45" was kept from the foot of the page`,
    `page 2, line 2: no note was attached to "Two.[3]"`,
  ]
}

test "the start of a line moves up to a broken word, with its markers" {
  expect joined_prose("A boat- \n  house, and  a\tshed.") == "A boathouse,\nand  a\tshed."
  expect joined_prose("A boat-\nhouse.\nIt fell.") == "A boathouse.\nIt fell."
  expect joined_prose("A boat-\nhouse.1,2 It fell.3\n\n1 Ann.\n2 Bob.\n3 Cy.")
    == "A boathouse.<1:1>,<2:2>\nIt fell.<3:3>"
  expect joined_prose("A boat-\nhouse. 1 It fell.\n\n1 Ann.") == "A boathouse.<1: 1>\nIt fell."
  expect joined_prose("A boat-\n\n7|8 CLUB\nhouse fell.|9 CLUB\nOn.") == "A boathouse\nfell.\n\nOn."
  expect joined_prose("A caf\u{ad}\né fell.") == "A café\nfell."
}

test "nothing else is a broken word" {
  scan = each(
    "In 1921-\n22.",
    "A 4-\noared boat.",
    "Anglo-\nFrench.",
    "A --\nboat.",
    "A—\nboat.",
    "A-\n\nboat.",
  )
  expect joined_prose(scan) == scan
}

test "the hyphen stays if the book has those halves with one, in any case and anywhere" {
  expect joined_prose("An éX-CAPTAIN. An Éx-\ncaptain.") == "An éX-CAPTAIN. An Éx-captain."
  expect joined_prose("A re-\nform.1 Reform.\n\n1 Re-form.") == "A re-form.<1:1>\nReform."
  expect joined_prose("A re-\nform. Fire-forms.") == "A reform.\nFire-forms."
  expect joined_prose("A son-in-law, a son-\nin-\nlaw.") == "A son-in-law, a son-in-law."
}

test "a joined word is listed at its first half, unless the book has it" {
  expect joined_list("A Boat-\nhouse and a trea-\nsurer.") == [
    `page 1, line 1: "Boat-house" was joined as "Boathouse"`,
    `page 1, line 2: "trea-surer" was joined as "treasurer"`,
  ]
  expect joined_list("A boat-\nhouse. BOATHOUSE.") == []
  expect joined_list("A boat-\nyard and the boatyard1.\n\n1 Ann.") == []
  expect joined_list("Boathouses and a boat-\nhouse.").size == 1
}

test "a word that's broken twice is joined twice" {
  expect joined_prose("The com-\nmit-\ntee met.") == "The committee\nmet."
  expect joined_list("The com-\nmit-\ntee met.") == [
    `page 1, line 1: "com-mit" was joined as "commit"`,
    `page 1, line 1: "commit-tee" was joined as "committee"`,
  ]
}

test "a note's words are mended too, and listed where they were scanned" {
  scan = "One.1\n____\n1\nA sec-|Two.\n____\nretary,\n\nand a trea-|Three.\n____\nsurer, in a boat-\nhouse."
  expect join(linked(scan)).notes.map(note => note.text)
    == ["A secretary,\n\nand a treasurer,\nin a boathouse."]
  expect joined_list(scan).filter(line => line.contains("joined")) == [
    `page 1, line 4: "sec-retary" was joined as "secretary"`,
    `page 2, line 5: "trea-surer" was joined as "treasurer"`,
    `page 3, line 3: "boat-house" was joined as "boathouse"`,
  ]
}

fn joined_with_stand_ins(scan: Str) -> Text { joined_outline(with_stand_ins(linked(scan))) }

test "a line with a stand-in is never dropped, and still counts toward dropping the others" {
  expect joined_with_stand_ins("4 CLUB\n____\n1 Ann.|5 CLUB\nTwo.") == "4 CLUB<1:>\n\nTwo."
}

test "a stand-in moves up with the end of a broken word" {
  expect joined_with_stand_ins("A boat-\nhouse.\n\n1 Ann.") == "A boathouse.<1:>"
  expect joined_with_stand_ins("A boat-\nhouse com-\n\n1 Ann.|mittee.")
    == "A boathouse<1:>\ncommittee."
}

test "a stand-in doesn't change whether its page ends in mid-sentence" {
  notes = "\n\n1 Ann.\n2 Bob.\n3 Cy.|Mr Ames\nrowed."
  expect joined_with_stand_ins("It met{notes}") == "It met<1:><2:><3:>\nMr Ames\nrowed."
  expect joined_with_stand_ins("It met.{notes}") == "It met.<1:><2:><3:>\n\nMr Ames\nrowed."
  expect joined_with_stand_ins("It met Hale¹,{notes}")
    == "It met Hale<1:¹>,<2:><3:>\nMr Ames\nrowed."
  expect joined_with_stand_ins("It met.¹,³{notes}") == "It met.<1:¹>,<2:><3:³>\n\nMr Ames\nrowed."
}

// Checks that `after` has the characters of `before`, in order, and the same numbers. Only white
// space may differ, and a hyphen that ends a line after a letter may be missing.
fn expect_kept(before: Str, after: Str) {
  var left = after.char_list().filter(c => not c.is_space()).reversed()
  for line in before.lines() {
    printed = line.char_list().filter(c => not c.is_space())
    for at, c in printed {
      if left.last() == c {
        _ = left.pop()
      } else {
        expect c == '-' and at == printed.size - 1 and unicode.is_letter(printed[at - 1])
      }
    }
  }

  expect left == []
  expect numbers_in(after) == numbers_in(before)
}

fn numbers_in(text: Str) -> List<Str> {
  unicode.split_where(text, c => not c.is_digit()).filter(run => not run.is_empty())
}

test "whatever is scanned, no word, number or marker is lost in silence" (seed: u32) {
  has_stand_ins = each(false, true)
  for scan in scans_from(seed) + [broken_book(seed)] {
    pages = if has_stand_ins { with_stand_ins(book.link([scan])) } else { book.link([scan]) }
    whole = join(pages)
    titles = whole.remarks.filter_map(remark => {
      if remark.guess is :dropped_title(title, _) { title } else { none }
    })

    var leaves = pages.map(page => Leaf.of(page)), prose = "", footers = List<Text>()
    _ = margins.strip(edit leaves)
    for position, page in pages {
      kept = (leaves[position].prose + leaves[position].footer).map(line => line.number)
      var printed = marked_prose(page, note => "⟦{note.id()}⟧").lines().map(line => "{line}")
      printed.grow_to(page.footer_line - 1, "")
      for index, line in printed + page.footer.lines().map(line => "{line}") {
        if line.is_blank() { continue }
        if not kept.has(index + 1) {
          is_bare = unicode.split_where(
            line,
            c => unicode.is_letter(c) and c is not 'i' | 'v' | 'x',
          ).size == 1
          expect not line.contains("⟦") and (is_bare or titles.any(title => line.contains(title)))
        } else if index < printed.size {
          prose.add("{line}\n")
        } else {
          footers.push(unicode.trim(line))
        }
      }
    }

    var joined_prose = "", joined_footers = List<Text>()
    for paragraph in whole.paragraphs {
      text = marked_lines(pages, paragraph, note => "⟦{note.id()}⟧")
      is_footer = paragraph[0].number >= pages[paragraph[0].page - 1].footer_line
      if is_footer { joined_footers.push(text) } else { joined_prose.add("{text}\n") }
    }

    expect_kept(prose, joined_prose)
    expect joined_footers == footers
    footnotes = pages.flat_map(page => page.footnotes)
    expect whole.notes.map(note => pages[note.page - 1].footnotes[note.footnote].id())
      == footnotes.map(each => each.id())
    for index, footnote in footnotes { expect_kept(footnote.note.text, whole.notes[index].text) }
  }
}
