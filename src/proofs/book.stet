// The steps behind the claims of `link`.
part of book

// Whether the book's last note so far is on the page at `index`.
spec fn has_last_note(pages: [Page], index: Int) -> Bool {
  0 <= index < pages.size
    and pages[index].footnotes.size > 0
    and every later in index + 1..pages.size { pages[later].footnotes.size == 0 }
}

// Words that are added to the book's last note come after those of all its notes.
proof fn words_run_on(before: [Page], after: [Page], index: Int, added: [List<u8>]) {
  require has_last_note(before, index) and after.size == before.size
  require every other in 0..before.size { other == index or identical(after[other], before[other]) }
  require identical(after[index].layout, before[index].layout)
  require footnote_words(after[index].footnotes) == footnote_words(before[index].footnotes) + added
  claim kept_words(after) == kept_words(before) + added
  claim found_words(after) == found_words(before)
  decreases before.size

  last = before.size - 1
  if index < last {
    words_run_on(before[..last], after[..last], index, added)
  } else {
    prove identical(before[..last], after[..last])
  }
}

spec fn comes_before(a: Footnote, b: Footnote) -> Bool {
  a.chapter < b.chapter or a.chapter == b.chapter and a.note.number < b.note.number
}

spec fn is_numbered_alike(a: Footnote, b: Footnote) -> Bool {
  a.chapter == b.chapter and a.note.number == b.note.number
}

// Whether one page's notes count up by chapter and number, from beyond `previous`.
spec fn count_up_from(previous: Footnote?, footnotes: [Footnote]) -> Bool {
  every later, footnote in footnotes {
    footnote.chapter >= 1
      and (if previous is some(last) { comes_before(last, footnote) })
      and every earlier in 0..later { comes_before(footnotes[earlier], footnote) }
  }
}

// Whether the book's notes count up by chapter and number, and end no later than `previous`.
spec fn count_up_to(pages: [Page], previous: Footnote?) -> Bool {
  (if previous is some(last) { last.chapter >= 1 }) and every later, page in pages {
    count_up_from(none, page.footnotes) and every footnote in page.footnotes {
      previous is some(last) and not comes_before(last, footnote) and every earlier in 0..later {
        every other in pages[earlier].footnotes { comes_before(other, footnote) }
      }
    }
  }
}

// A name tells its chapter and number, since a chapter is written with no hyphen.
proof fn names_differ(pages: [Page], previous: Footnote?) {
  require count_up_to(pages, previous)
  claim have_distinct_names(pages)
}
