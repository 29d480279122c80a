// The steps behind the claims of `link`.
part of book

// Whether the book's last note so far is on the page at `index`.
spec fn has_last_note(pages: [Page], index: Int) -> Bool {
  0 <= index < pages.size
    and pages[index].footnotes.size > 0
    and every later in index + 1..pages.size { pages[later].footnotes.size == 0 }
}

// Words that are added to the book's last note come after those of all its notes.
proof fn words_run_on(before: [Page], after: [Page], index: Int, added: [List<u8>]) {
  require has_last_note(before, index) and after.size == before.size
  require every other in 0..before.size { other == index or identical(after[other], before[other]) }
  require identical(after[index].layout, before[index].layout)
  require footnote_words(after[index].footnotes) == footnote_words(before[index].footnotes) + added
  claim kept_words(after) == kept_words(before) + added
  claim found_words(after) == found_words(before)
  decreases before.size

  last = before.size - 1
  if index < last {
    words_run_on(before[..last], after[..last], index, added)
  } else {
    prove identical(before[..last], after[..last])
  }
}
