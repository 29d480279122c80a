// Divides a page into its prose, the rest of a note from the page before, its notes and its footer.
// The modules in layouts/ decide where, and this one cuts the text there and loses none of it.
import ./dashes { has_only_dashes, is_rule }
import ./layouts/entries { Entry, are_entries_of }
import ./layouts/first_note
import ./layouts/overflow
import ./layouts/sheets { Clues, Earlier, LabeledLine, Sheet, has_true_labels }
import ./notes { Note, note_words }
import ./spacing { words_in }

pub data Layout {
  prose: Text,
  overflow: Text,  // The rest of the last page's last note, or nothing.
  overflow_line: Int,
  notes: List<Note>,
  footer: Text,  // The page number and running title, if they're at the bottom.
  footer_line: Int,
  dropped: ProofOnly<List<List<u8>>>,  // The lines between the prose and the foot.
}

// Whether the parts of `layout`, read from the top down, have just the words of `page`, in order.
// The prose is the top of the page byte for byte, and nothing but a printer's rule is dropped.
pub spec fn is_layout_of(layout: Layout, page: [u8]) -> Bool {
  page.starts_with(layout.prose)
    and page.word_list()
      == layout.prose.bytes.word_list()
        + words_in(layout.dropped)
        + foot_words(layout)
        + layout.footer.bytes.word_list()
    and every line in layout.dropped { has_only_dashes(line) }
}

pub spec fn foot_words(layout: Layout) -> List<List<u8>> {
  layout.overflow.bytes.word_list() + layout.notes.flat_map(note => note_words(note))
}

spec fn line_words(lines: [LabeledLine]) -> List<List<u8>> {
  lines.flat_map(line => line.text.bytes.word_list())
}

proof fn same_words(lines: [LabeledLine], texts: [[u8]]) {
  require lines.size == texts.size and every at in 0..lines.size { lines[at].text == texts[at] }
  claim line_words(lines) == words_in(texts)
}

pub fn split(page: Str, clues: Clues, earlier: Earlier) -> Layout {
  claim is_layout_of(result, page)
  claim earlier.may_overflow or result.overflow.is_empty()

  texts = page.split('\n').list()
  footer_start = clues.footer_start
  sheet = Sheet(texts[..footer_start], clues, earlier)
  footer = texts[footer_start..].join("\n")
  entries = first_note.best_entries(sheet)
  notes_start = entries.first()?.line else footer_start
  foot_start = overflow.first_line(sheet, notes_start) else notes_start
  prose_end = if foot_start < footer_start { end_of_prose(sheet, foot_start) } else { footer_start }
  prose = texts[..prose_end].join("\n")
  proof {
    parts_rejoin(page, texts, "\n")
    spacing.joining(texts)
    spacing.joining(texts[..prose_end])
    spacing.joining(texts[footer_start..])
    spacing.joining_first(texts, prose_end)
    spacing.trimming_end([], prose, prose.trim_end().size)
    spacing.trimming(footer)
    same_words(sheet.lines[foot_start..notes_start], texts[foot_start..notes_start])
    same_words(sheet.lines[notes_start..], texts[notes_start..footer_start])
    spacing.cut_lines(texts, prose_end, foot_start, notes_start, footer_start)
  }

  Layout {
    prose: prose.trim_end(),
    overflow: text_of(sheet, foot_start, notes_start),
    overflow_line: foot_start + 1,
    notes: notes_at(sheet, entries),
    footer: footer.trim(),
    footer_line: footer_start + 1,
    dropped: proof_only(texts[prose_end..foot_start].map(line => line.bytes)),
  }
}

fn end_of_prose(sheet: Sheet, foot_start: Size) -> Size {
  claim result <= foot_start
  claim every line in result..foot_start { has_only_dashes(sheet.lines[line].text) }

  if sheet.line_above(foot_start) is some(above) and is_rule(sheet.lines[above].text) {
    above
  } else {
    foot_start
  }
}

fn text_of(sheet: Sheet, start: Size, end: Size) -> Text {
  claim result.bytes.word_list() == line_words(sheet.lines[start..end])
  claim if start == end { result.is_empty() }
  claim if start < end { result.starts_with(sheet.lines[start].text.trim()) }

  trimmed = sheet.lines[start..end].map(line => line.text.trim())
  spec texts = sheet.lines[start..end].map(line => line.text.bytes)
  proof spacing.joining_trimmed(texts, trimmed)
  proof same_words(sheet.lines[start..end], texts)
  text = trimmed.join("\n")
  text.trim()
}

fn notes_at(sheet: Sheet, entries: [Entry]) -> List<Note> {
  proved require has_true_labels(sheet.lines) and are_entries_of(entries, sheet.lines)
  claim result.flat_map(note => note_words(note))
    == line_words(sheet.lines[(entries.first()?.line else sheet.lines.size)..])

  lines = sheet.lines
  var notes = List<Note>()
  for index, entry in entries {
    invariant notes.flat_map(note => note_words(note)) == line_words(
      lines[(entries.first()?.line else lines.size)..(entries.get(index)?.line else lines.size)]
    )

    end = entries.get(index + 1)?.line else lines.size
    var note = Note(entry.number, entry.label, text_of(sheet, entry.line, end), entry.line + 1)
    while entries.get(index + 1)?.number != note.number + 1
        and note.split_off_next(sheet.has_marker(note.number + 1, entries[0].line)) is some(next) {
      invariant notes.flat_map(each => note_words(each)) + note_words(note)
        == line_words(lines[entries[0].line..end])

      notes.push(replace(edit note, next))
    }

    notes.push(note)
  }

  notes
}
