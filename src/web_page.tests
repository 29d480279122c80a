import html
import ./helpers { marked_prose, scans_from }

fn rendered(scan: Str) -> Text { render(book.link([scan])) }

test "a marker and its note link to each other" {
  html = rendered("It began.1\n\n1 Ann.")
  expect html.contains("It began.<sup class='sure'><a id='marker-1' href='#note-1'>1</a></sup>")
  expect html.contains("<p id='note-1'><a href='#marker-1'>1</a> Ann.</p>")
}

test "a doubtful marker and a note with none stand out" {
  html = rendered("It began.l It had 2 boats.\n\n1 Ann.\n2. Bob.")
  expect html.contains("It began.<sup class='doubtful'>")
  expect html.contains("Ann. <mark>Check the marker: it was scanned as something other than digits")
  expect html.contains("<p id='note-2'>2. Bob. <mark>No marker was found.</mark></p>")
}

test "scanned text can't add markup" {
  expect not rendered("<script> began.1\n\n1 Ann <script>.").contains("<script")
}

// A tag without its angle brackets, and the text that a reader sees between it and the next one.
data Tag { source: Text, text: Text }

fn tags_of(document: Str) -> List<Tag> {
  body = document.cut_text("</style>").1 else panic("the page has no style")
  parts = body.split('<').list()
  parts[1..].map(part => {
    (source, some(text)) = part.cut('>') else panic("a tag isn't closed")
    Tag { source, text: html.unescape(text) }
  })
}

fn Tag.name(self) -> Str { @source.cut(' ').0 }

fn Tag.attribute(self, name: Str) -> Str? {
  rest = try @source.cut_text(" {name}=").1
  rest[1..].cut(rest[0]).0
}

// What a reader sees of one page. A link is shown as ⟦its target|its text⟧, and a note begins with
// its id. A note's remark is left out.
data Section { prose: Text = "", notes: List<Text> = [], footer: Text = "" }

fn read_back(document: Str) -> List<Section> {
  var sections = List<Section>(), is_in_note = false
  for tag in tags_of(document) {
    if tag.name() == "section" { sections.push(Section {}) }
    edit section = sections[sections.size - 1]
    if tag.name() == "p" { section.notes.push("{tag.attribute("id") else "no id"}: ") }
    if tag.name() is "p" | "/p" { is_in_note = tag.name() == "p" }
    edit shown = if is_in_note { section.notes[section.notes.size - 1] } else { section.prose }
    match tag.name() {
      "div" | "p" | "sup" | "/sup" | "/a" | "/mark" => shown.add(tag.text)
      "a" => shown.add("⟦{tag.attribute("href") else "nowhere"}|{tag.text}⟧")
      "mark" => {}
      "footer" => section.footer.add(tag.text)
      "section" | "aside" | "/div" | "/p" | "/aside" | "/footer" | "/section" =>
        expect tag.text.is_blank()
      else => shown.add("⟦markup⟧")
    }
  }

  sections
}

fn expected_note(page: Page, index: Size) -> Text {
  footnote = page.footnotes[index]
  (id, note) = (footnote.id(), footnote.note)
  lead = if footnote.marker is none { note.label.scanned } else { "⟦#marker-{id}|{note.number}⟧" }
  space_before_remark = if review.verdict(page, index) is :sure { "" } else { " " }
  "note-{id}: {lead} {note.text}{space_before_remark}"
}

test "a reader sees each page's prose, notes and footer exactly as they were" (seed: u32) {
  for scan in scans_from(seed) {
    pages = book.link([scan])
    expected = pages.map(page => Section {
      prose: marked_prose(page, footnote => "⟦#note-{footnote.id()}|{footnote.note.number}⟧"),
      notes: List.filled_by(page.footnotes.size, index => expected_note(page, index)),
      footer: page.footer,
    })

    expect read_back(render(pages)) == expected
  }
}

// This one follows the links as a browser would, and doesn't look at how notes are named.
test "each marker leads to its own note, which leads back to it" (seed: u32) {
  for scan in scans_from(seed) {
    pages = book.link([scan])
    tags = tags_of(render(pages))
    ids = tags.filter_map(tag => tag.attribute("id"))
    expect Set.of(ids.map(id => "{id}")).size == ids.size

    markers = tags.filter(tag => tag.name() == "a" and tag.attribute("id") is not none)
    attached = pages.flat_map(page => page.footnotes.filter(each => each.marker is not none))
    expect markers.size == attached.size
    for index, marker in markers {
      back_link = tags[target_of(marker, tags) + 1]
      expect tags[target_of(back_link, tags)] == marker
      expect tags[target_of(marker, tags) + 2].text.trim() == attached[index].note.text
    }
  }
}

fn target_of(link: Tag, tags: [Tag]) -> Size {
  id = link.attribute("href")?.strip_prefix("#") else panic("it isn't a link within the page")
  tags.find_where(tag => tag.attribute("id") == id) else panic("the link leads nowhere")
}

test "just the matches that need checking stand out, at the marker and at the note" (seed: u32) {
  pages = book.link([helpers.damaged_book(seed)])
  var classes = List<Text?>(), has_remarks = List<Bool>()
  for page in pages {
    for index in 0..page.footnotes.size {
      verdict = review.verdict(page, index)
      has_remarks.push(verdict is not :sure)
      if verdict is not :no_marker {
        classes.push(if verdict is :sure { "sure" } else { "doubtful" })
      }
    }
  }

  document = render(pages)
  expect tags_of(document)
      .filter(tag => tag.name() == "sup")
      .map(tag => tag.attribute("class")?.text())
    == classes
  expect document.split_text("<p ")[1..].map(note => note.contains("<mark>")) == has_remarks
}
