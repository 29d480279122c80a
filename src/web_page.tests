import html
import server/scenarios
import ./helpers { expect_run, linked, marked_lines, marked_prose, with_stand_ins }
import ./made_up { books_from, damaged_book }

fn rendered(scan: Str) -> Text { render(book.link([scan])) }

test "a marker and its note link to each other" {
  html = rendered("It began.1\n\n1 Ann.")
  expect html.contains("It began.<sup class='sure'><a id='marker-1' href='#note-1'>1</a></sup>")
  expect html.contains("<p id='note-1'><a href='#marker-1'>1</a> Ann.</p>")
}

test "a doubtful marker and a note with none stand out" {
  html = rendered("It began.l It had 2 boats.\n\n1 Ann.\n2. Bob.")
  expect html.contains("It began.<sup class='doubtful'>")
  expect html.contains("Ann. <mark>Check the marker: it was scanned as something other than digits")
  expect html.contains("<p id='note-2'>2. Bob. <mark>No marker was found.</mark></p>")
}

test "a stand-in and its note link to each other, and it and the warning stand out" {
  pages = with_stand_ins(linked("Preface.|It began.\n\n1 Ann <b>."))
  html = each(render(pages), render_joined(pages, joined.join(pages)))
  expect html.contains("It began.<sup class='doubtful'><a id='marker-1' href='#note-1'>1</a></sup>")
  warning = "<mark>Marker not found (page 2):</mark>"
  expect html.contains("<p id='note-1'><a href='#marker-1'>1</a> {warning} Ann &lt;b&gt;.</p>")
}

test "scanned text can't add markup" {
  expect not rendered("<script> began.1\n\n1 Ann <script>.").contains("<script")
}

// The web page with this title and body.
fn web_page_of(title: Str, body: Str) -> Text {
  """
    <!doctype html>
    <meta charset="utf-8">
    <meta name="viewport" content="width=device-width">
    <title>{title}</title>
    <style>
    body \{ max-width: 42em; margin: 0 auto; padding: 0 1em; font: 18px/1.5 Georgia, serif; }
    section \{ padding: 2em 0; border-bottom: 3px double #bbb; }
    .prose, footer \{ white-space: pre-wrap; }
    aside \{ margin-top: 1.5em; font-size: 0.85em; }
    aside:not(:empty) \{ border-top: 1px solid #bbb; }
    aside p \{ margin: 0.5em 0; }
    footer \{ color: #666; text-align: center; }
    sup \{ line-height: 0; }
    a \{ text-decoration: none; }
    mark, .doubtful \{ padding: 0 0.2em; background: #ffe9a8; }
    mark \{ font: 0.85em sans-serif; }
    :target \{ outline: 2px solid #69c; }
    </style>
    {body}

    """
}

test "the whole web page, with a doubt, a note with no marker and a footer" with scenarios {
  pages: List<Str> = [
    "OUR CLUB\n\nIt began.l It had 2 boats & a <shed>.\n\n1 Minutes.\n2. Accounts.\n\n7\n",
  ]
  body = """
    <section id="page-1">
    <div class="prose">OUR CLUB

    It began.<sup class='doubtful'><a id='marker-1' href='#note-1'>1</a></sup> It had 2 boats &amp; a &lt;shed&gt;.</div>
    <aside><p id='note-1'><a href='#marker-1'>1</a> Minutes. <mark>Check the marker: it was scanned as something other than digits; the marker could also be for note 2.</mark></p><p id='note-2'>2. Accounts. <mark>No marker was found.</mark></p></aside>
    <footer>7</footer>
    </section>
    """
  listed = `1 page, 2 notes: 0 linked, 1 linked with doubts, 1 without a marker`
  expect_run("--format html", pages, web_page_of("OUR CLUB", body), listed)
}

test "the whole web page, joined and with a stand-in" with scenarios {
  pages: List<Str> = [
    "OUR CLUB\n\nIt began.1 It had\n\n1 Minutes.\n",
    "a shed.1 It fell.\n\n1 Accounts.\n2 Ibid.\n",
  ]
  body = """
    <main>
    <p>OUR CLUB</p>
    <p>It began.<sup class='sure'><a id='marker-1' href='#note-1'>1</a></sup> It had
    a shed.<sup class='sure'><a id='marker-2-1' href='#note-2-1'>1</a></sup> It fell.<sup class='doubtful'><a id='marker-2-2' href='#note-2-2'>2</a></sup></p>
    </main>
    <aside><p id='note-1'><a href='#marker-1'>1</a> Minutes.</p><p id='note-2-1'><a href='#marker-2-1'>2-1</a> Accounts.</p><p id='note-2-2'><a href='#marker-2-2'>2-2</a> <mark>Marker not found (page 2):</mark> Ibid.</p></aside>
    """
  listed = `page 2, line 4: note 2-2 has no convincing marker: "Ibid."`
  expect_run("-f html --join --stand-ins", pages, web_page_of("OUR CLUB", body), listed)
}

// A tag without its angle brackets, and the text that a reader sees between it and the next one.
data Tag { source: Text, text: Text }

fn tags_of(document: Str) -> List<Tag> {
  body = document.cut_text("</style>").1 else panic("the page has no style")
  parts = body.split('<').list()
  parts[1..].map(part => {
    (source, some(text)) = part.cut('>') else panic("a tag isn't closed")
    Tag { source, text: html.unescape(text) }
  })
}

fn Tag.name(self) -> Str { @source.cut(' ').0 }

fn Tag.attribute(self, name: Str) -> Str? {
  rest = try @source.cut_text(" {name}=").1
  rest[1..].cut(rest[0]).0
}

// What a reader sees of one page. A link is shown as ⟦its target|its text⟧, and a note begins with
// its id. A note's remark is left out.
data Section { prose: Text = "", notes: List<Text> = [], footer: Text = "" }

fn read_back(document: Str) -> List<Section> {
  var sections = List<Section>(), is_in_note = false
  for tag in tags_of(document) {
    if tag.name() == "section" { sections.push(Section {}) }
    edit section = sections[sections.size - 1]
    if tag.name() == "p" { section.notes.push("{tag.attribute("id") else "no id"}: ") }
    if tag.name() is "p" | "/p" { is_in_note = tag.name() == "p" }
    edit shown = if is_in_note { section.notes[section.notes.size - 1] } else { section.prose }
    match tag.name() {
      "div" | "p" | "sup" | "/sup" | "/a" | "/mark" => shown.add(tag.text)
      "a" => shown.add("⟦{tag.attribute("href") else "nowhere"}|{tag.text}⟧")
      "mark" => {}
      "footer" => section.footer.add(tag.text)
      "section" | "aside" | "/div" | "/p" | "/aside" | "/footer" | "/section" =>
        expect tag.text.is_blank()
      else => shown.add("⟦markup⟧")
    }
  }

  sections
}

fn expected_note(page: Page, index: Size) -> Text {
  footnote = page.footnotes[index]
  (id, note) = (footnote.id(), footnote.note)
  if footnote.stand_in is not none {
    return "note-{id}: ⟦#marker-{id}|{note.number}⟧  {note.text}"
  }

  lead = if footnote.marker is none { note.label.scanned } else { "⟦#marker-{id}|{note.number}⟧" }
  space_before_remark = if review.verdict(page, index) is :sure { "" } else { " " }
  "note-{id}: {lead} {note.text}{space_before_remark}"
}

test "a reader sees each page's prose, notes and footer exactly as they were" (seed: u32) {
  for pages in books_from(seed) {
    expected = pages.map(page => Section {
      prose: marked_prose(page, footnote => "⟦#note-{footnote.id()}|{footnote.note.number}⟧"),
      notes: List.filled_by(page.footnotes.size, index => expected_note(page, index)),
      footer: page.footer,
    })

    expect read_back(render(pages)) == expected
  }
}

// This one follows the links as a browser would, and doesn't look at how notes are named.
test "each marker leads to its own note, which leads back to it" (seed: u32) {
  for pages in books_from(seed) {
    tags = tags_of(render(pages))
    ids = tags.filter_map(tag => tag.attribute("id"))
    expect Set.of(ids.map(id => "{id}")).size == ids.size

    markers = tags.filter(tag => tag.name() == "a" and tag.attribute("id") is not none)
    footnotes = pages.flat_map(page => page.footnotes)
    attached = footnotes.filter(each => each.marker is not none or each.stand_in is not none)
    expect markers.size == attached.size
    for index, marker in markers {
      back_link = tags[target_of(marker, tags) + 1]
      expect tags[target_of(back_link, tags)] == marker
      warning_tags = if attached[index].stand_in is none { 0 } else { 2 }
      expect tags[target_of(marker, tags) + 2 + warning_tags].text.trim()
        == attached[index].note.text
    }
  }
}

fn target_of(link: Tag, tags: [Tag]) -> Size {
  id = link.attribute("href")?.strip_prefix("#") else panic("it isn't a link within the page")
  tags.find_where(tag => tag.attribute("id") == id) else panic("the link leads nowhere")
}

test "just the matches that need checking stand out, at the marker and at the note" (seed: u32) {
  scan = damaged_book(seed)
  pages = if each(false, true) { with_stand_ins(book.link([scan])) } else { book.link([scan]) }
  var classes = List<Text?>(), has_remarks = List<Bool>()
  for page in pages {
    for index in 0..page.footnotes.size {
      verdict = review.verdict(page, index)
      has_remarks.push(verdict is not :sure)
      if verdict is not :no_marker or page.footnotes[index].stand_in is not none {
        classes.push(if verdict is :sure { "sure" } else { "doubtful" })
      }
    }
  }

  document = render(pages)
  expect tags_of(document)
      .filter(tag => tag.name() == "sup")
      .map(tag => tag.attribute("class")?.text())
    == classes
  expect document.split_text("<p ")[1..].map(note => note.contains("<mark>")) == has_remarks
}

fn rendered_joined(scan: Str) -> Text {
  pages = book.link([scan])
  render_joined(pages, joined.join(pages))
}

test "joined paragraphs flow, and the notes follow them under their full names" {
  html = rendered_joined("It began.1 It\n\n1 Ann.\u{c}grew.1\n\nIt <shut>.\n\n1 Bob.\n2. Cy.")
  expect html.cut_text("</style>\n").1 == """
    <main>
    <p>It began.<sup class='sure'><a id='marker-1' href='#note-1'>1</a></sup> It
    grew.<sup class='sure'><a id='marker-2-1' href='#note-2-1'>1</a></sup></p>
    <p>It &lt;shut&gt;.</p>
    </main>
    <aside><p id='note-1'><a href='#marker-1'>1</a> Ann.</p><p id='note-2-1'><a href='#marker-2-1'>2-1</a> Bob.</p><p id='note-2-2'>2-2 <mark>Note without a marker (page 2):</mark> 2. Cy.</p></aside>

    """
}

// What a reader sees of each <p>, shown as in a Section.
fn read_paragraphs(document: Str) -> List<Text> {
  var shown = List<Text>()
  for tag in tags_of(document) {
    match tag.name() {
      "p" => shown.push("{tag.attribute("id") else "prose"}: {tag.text}")
      "sup" | "/sup" | "/a" | "/mark" => shown[shown.size - 1].add(tag.text)
      "a" => shown[shown.size - 1].add("⟦{tag.attribute("href") else "nowhere"}|{tag.text}⟧")
      "mark" => {}
      "main" | "aside" | "/p" | "/main" | "/aside" => expect tag.text.is_blank()
      else => shown.push("⟦markup⟧")
    }
  }

  shown
}

test "a reader sees each joined paragraph, and then each note" (seed: u32) {
  for pages in books_from(seed) {
    whole = joined.join(pages)
    var expected = whole.paragraphs.map(paragraph => {
      "prose: " + marked_lines(pages, paragraph, each => "⟦#note-{each.id()}|{each.note.number}⟧")
    })

    for endnote in whole.notes {
      page = pages[endnote.page - 1]
      footnote = page.footnotes[endnote.footnote]
      id = footnote.id()
      expected.push(match review.verdict(page, endnote.footnote) {
        :sure => "note-{id}: ⟦#marker-{id}|{id}⟧ {endnote.text}"
        :doubtful(_) => "note-{id}: ⟦#marker-{id}|{id}⟧ {endnote.text} "
        :no_marker if footnote.stand_in is not none =>
          "note-{id}: ⟦#marker-{id}|{id}⟧  {endnote.text}"
        :no_marker => "note-{id}: {id}  {footnote.note.label.scanned} {endnote.text}"
      })
    }

    expect read_paragraphs(render_joined(pages, whole)) == expected
  }
}

// The markers, the notes and their remarks, without the pages or the prose.
fn links_and_doubts(document: Str) -> (List<Text>, List<Text>) {
  var markers = List<Text>(), notes = List<Text>()
  for tag in tags_of(document) {
    id = tag.attribute("id") else ""
    if tag.name() == "sup" or id.starts_with("marker-") {
      markers.push("{tag.source}>{tag.text}")
    } else if id.starts_with("note-") or tag.name() == "a" {
      notes.push(tag.source)
    } else if tag.name() == "mark" {
      is_linked = tag.text.starts_with("Check") or tag.text.starts_with("Marker not found")
      notes.push(if is_linked { tag.text } else { "no marker" })
    }
  }

  (markers, notes)
}

test "joining changes no link and no doubt" (seed: u32) {
  for pages in books_from(seed) {
    whole = joined.join(pages)
    expect links_and_doubts(render_joined(pages, whole)) == links_and_doubts(render(pages))
  }
}
