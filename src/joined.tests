import unicode
import server/scenarios
import ./helpers {
  expect_run, joined_list, joined_prose, linked, marked_lines, marked_prose, with_stand_ins,
}
import ./made_up { broken_book, scans_from }

test "joined, sentences run on past notes and page numbers" with scenarios {
  pages: List<Str> = [
    "The club began.1 It soon found that it\n\n1 Minutes.\n\n- 11 -\n",
    "owed money.2 The debt was paid by\n\n2 Accounts.\n\n- 12 -\n",
    "Mr Ames, who had been the first\ncaptain.\n\n- 13 -\n",
    "A new shed was built.\n\n- 14 -\n",
  ]
  result = """
    The club began.[^1] It soon found that it
    owed money.[^2] The debt was paid by
    Mr Ames, who had been the first
    captain.

    A new shed was built.

    [^1]: Minutes.

    [^2]: Accounts.

    """
  expect_run(
    "--join",
    pages,
    result,
    `4 pages, 2 notes: 2 linked, 0 linked with doubts, 0 without a marker`,
  )
}

test "a page that starts with a small letter carries on, whatever came before" {
  expect joined_prose("It had|a boat.\n\nand so on") == "It had\na boat.\n\nand so on"
  expect joined_prose("It met Mr Ames.|\n  été came.") == "It met Mr Ames.\nété came."
  expect joined_prose("it began.") == "it began."
}

test "any other page carries on only from mid-sentence, and only with two lines or more" {
  expect joined_prose("It met|Mr Ames, who\nrowed.") == "It met\nMr Ames, who\nrowed."
  expect joined_prose("It met|CHAPTER TWO\n\nIt rowed\non.")
    == "It met\n\nCHAPTER TWO\n\nIt rowed\non."
  expect joined_prose("It met.|Mr Ames\nrowed.") == "It met.\n\nMr Ames\nrowed."
}

test "pages with no prose are passed over" {
  expect joined_prose("It met| \n||Mr Ames\nthere.") == "It met\nMr Ames\nthere."
  expect joined_prose("") == ""
}

test "lines lose the white space at their ends, and paragraphs are one blank line apart" {
  expect joined_prose("\n\tIt  met.1 \u{a0}\n \n\u{200b}\n It shut.\n\n1 Ann.")
    == "It  met.<1:1>\n\nIt shut."
}

fn is_cut_off(ending: Str) -> Bool {
  not joined_prose("They saw {ending}\n\n1 Ann.\n2 Bob.|Mr Ames\nthere.").contains("\n\n")
}

test is_cut_off {
  "Ann,"        => true
  "Ann and "    => true
  "Anglo-"      => true
  "(the"        => true
  "the club's"  => true
  "the café"    => true
  "Ann"         => false
  "Hale's"      => false
  "the 1920s"   => false
  "it;"         => false
  "it."         => false
  "it—"         => false
  "the club¹"   => true
  "the club,1"  => true
  "the club¹,"  => true
  "the club¹,²" => true
  "the club.1"  => false
  "it.1,2"      => false
}

test "each footer line that stays follows the paragraph in which its page ends" {
  expect joined_prose("It had\n\n45|9|two\n\n70|boats.\n\nIt shut.")
    == "It had\ntwo\nboats.\n\n45\n\n9\n\n70\n\nIt shut."
  expect joined_prose("45|it began.") == "45\n\nit began."
  scan = "One.\n\nOur Club\n\n7|Two.\n\nOur Club"
  expect joined_prose(scan) == "One.\n\nOur Club\n\n7\n\nTwo.\n\nOur Club"
  expect joined_list(scan) == [
    `page 1, line 3: "Our Club" was kept from the foot of the page`,
    `page 1, line 5: "7" was kept from the foot of the page`,
    `page 2, line 3: "Our Club" was kept from the foot of the page`,
  ]
}

test "joined, a footer line that stays follows its paragraph" with scenarios {
  pages: List<Str> = [
    "The club began.\n\n7\n",
    "It grew.1 By then it had\n\n1 Minutes, p.\n45\n",
    "nine boats.\n\nIt sold them.\n\n9\n",
  ]
  result = """
    The club began.

    It grew.[^1] By then it had
    nine boats.

    45

    It sold them.

    [^1]: Minutes, p.

    """
  expect_run("--join", pages, result, `page 2, line 4: "45" was kept from the foot of the page`)
}

test "the new lines follow the others for their page" {
  expect joined_list("4 CLUB\nOne.\n\n1 Ann. 2 Bob.\n\n45|5 CLUB\nTwo.3") == [
    `page 1, line 4: note 1 has no convincing marker: "Ann. 2 Bob."`,
    `page 1, line 4: this may be note 2: "2 Bob."`,
    `page 1, line 1: the running title "CLUB" was dropped from 2 pages`,
    `page 1, line 6: "45" was kept from the foot of the page`,
    `page 2, line 2: no note was attached to "Two.[3]"`,
  ]
}

// Checks that `after` has the characters of `before`, in order, and the same numbers. Only white
// space may differ, and a hyphen that ends a line after a letter may be missing.
fn expect_kept(before: Str, after: Str) {
  var left = after.char_list().filter(c => not c.is_space()).reversed()
  for line in before.lines() {
    printed = line.char_list().filter(c => not c.is_space())
    for at, c in printed {
      if left.last() == c {
        _ = left.pop()
      } else {
        expect c == '-' and at == printed.size - 1 and unicode.is_letter(printed[at - 1])
      }
    }
  }

  expect left == []
  expect numbers_in(after) == numbers_in(before)
}

fn numbers_in(text: Str) -> List<Str> {
  unicode.split_where(text, c => not c.is_digit()).filter(run => not run.is_empty())
}

test "whatever is scanned, no word, number or marker is lost in silence" (seed: u32) {
  has_stand_ins = each(false, true)
  for scan in scans_from(seed) + [broken_book(seed)] {
    pages = if has_stand_ins { with_stand_ins(book.link([scan])) } else { book.link([scan]) }
    whole = join(pages)
    titles = whole.remarks.filter_map(remark => {
      if remark.guess is :dropped_title(title, _) { title } else { none }
    })

    var leaves = pages.map(page => Leaf.of(page)), prose = "", footers = List<Text>()
    _ = margins.strip(edit leaves)
    for position, page in pages {
      kept = (leaves[position].prose + leaves[position].footer).map(line => line.number)
      var printed = marked_prose(page, note => "⟦{note.id()}⟧").lines().map(line => "{line}")
      printed.grow_to(page.footer_line - 1, "")
      for index, line in printed + page.footer.lines().map(line => "{line}") {
        if line.is_blank() { continue }
        if not kept.has(index + 1) {
          is_bare = unicode.split_where(
            line,
            c => unicode.is_letter(c) and c is not 'i' | 'v' | 'x',
          ).size == 1
          expect not line.contains("⟦") and (is_bare or titles.any(title => line.contains(title)))
        } else if index < printed.size {
          prose.add("{line}\n")
        } else {
          footers.push(unicode.trim(line))
        }
      }
    }

    var joined_prose = "", joined_footers = List<Text>()
    for paragraph in whole.paragraphs {
      text = marked_lines(pages, paragraph, note => "⟦{note.id()}⟧")
      is_footer = paragraph[0].number >= pages[paragraph[0].page - 1].footer_line
      if is_footer { joined_footers.push(text) } else { joined_prose.add("{text}\n") }
    }

    expect_kept(prose, joined_prose)
    expect joined_footers == footers
    footnotes = pages.flat_map(page => page.footnotes)
    expect whole.notes.map(note => pages[note.page - 1].footnotes[note.footnote].id())
      == footnotes.map(each => each.id())
    for index, footnote in footnotes { expect_kept(footnote.note.text, whole.notes[index].text) }
  }
}
