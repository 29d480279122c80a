// Writes the list of doubtful matches: a line for each thing to check, page by page, and a total.
import ./book { Footnote, Page }
import ./joined { Guess, Remark }
import ./markers { Reading }
import ./overlooked { Suspect }
import ./review { Concern, Verdict }

// `remarks` are those of the joined text, if there is one.
pub fn render(pages: [Page], remarks: [Remark] = []) -> Text {
  lines_for(pages, remarks).join("\n") + "\n"
}

fn lines_for(pages: [Page], remarks: [Remark]) -> List<Text> {
  // Every note is either judged sure, or has its line on the list.
  claim every page in pages {
    every index in 0..page.footnotes.size { is_sure_or_listed(page, index, result) }
  }

  suspects = overlooked.find(pages).group_by(suspect => suspect.page)
  remarks_by_page = remarks.group_by(remark => remark.page)
  var lines = List<Text>(), verdicts = List<Verdict>(), previous: Footnote? = none
  for position, page in pages {
    invariant every done in pages[..position] {
      every index in 0..done.footnotes.size { is_sure_or_listed(done, index, lines) }
    }

    spec earlier = lines
    for index, footnote in page.footnotes {
      invariant earlier.is_prefix_of(lines)
      invariant every done in 0..index { is_sure_or_listed(page, done, lines) }

      if review.gap_before(footnote, previous) is some((first, last)) {
        lines.push(located(page, footnote.note.line, describe_gap(footnote, first, last)))
      }

      verdict = review.verdict(page, index)
      if finding(page, footnote, verdict) is some(line) { lines.push(line) }
      for later in footnote.continued_on {
        lines.push(
          located(
            page,
            footnote.note.line,
            "note {footnote.id()} was taken to run on at the foot of page {later.page}",
          )
        )
      }

      verdicts.push(verdict)
      previous = footnote
    }

    for marker in review.unused_markers(page) {
      lines.push(located(page, marker.line, "no note was attached to {excerpt(page, marker)}"))
    }

    if suspects.get(page.number) is some(here) {
      lines += here.map(each => possible_note(page, each))
    }

    if remarks_by_page.get(page.number) is some(here) {
      lines += here.map(each => located(page, each.line, describe_guess(each.guess)))
    }
  }

  lines.push(total(pages.size, verdicts))
  lines
}

spec fn is_sure_or_listed(page: Page, index: Size, lines: [Text]) -> Bool {
  if index >= page.footnotes.size or not (review.verdict(page, index) returns _) { return false }
  verdict = review.verdict(page, index)
  verdict is :sure
    or finding(page, page.footnotes[index], verdict) is some(line) and lines.has(line)
}

fn located(page: Page, line: Int, message: Str) -> Text {
  "page {page.number}, line {line}: {message}"
}

fn finding(page: Page, footnote: Footnote, verdict: Verdict) -> Text? {
  claim (result is not none) == (footnote.marker is none or verdict is :doubtful(_))

  name = "note {footnote.id()}"
  marker = footnote.marker else {
    quotation = opening(footnote.note.text)
    return located(page, footnote.note.line, "{name} has no convincing marker: {quotation}")
  }

  :doubtful(concerns) = verdict else return none
  located(
    page,
    marker.line,
    "{name} is doubtful at {excerpt(page, marker)}: {reasons(page, concerns)}",
  )
}

fn possible_note(page: Page, suspect: Suspect) -> Text {
  located(page, suspect.line, "this may be note {suspect.id}: {opening(suspect.text)}")
}

pub fn reasons(page: Page, concerns: [Concern]) -> Text {
  concerns.map(concern => describe(page, concern)).join("; ")
}

fn describe(page: Page, concern: Concern) -> Text {
  match concern {
    :marker(doubt) => doubt.message
    :label(scanned) => "the note's own number was scanned as {scanned}"
    :rival(other) => "it could also be on line {other.line}, at {excerpt(page, other)}"
    :contested(id) => "the marker could also be for note {id}"
  }
}

fn describe_gap(next: Footnote, first: Int, last: Int) -> Text {
  if first == last {
    return "note {next.id_in_chapter(first)} wasn't found before this one"
  }

  "notes {next.id_in_chapter(first)} to {next.id_in_chapter(last)} weren't found before this one"
}

fn describe_guess(guess: Guess) -> Text {
  match guess {
    :dropped_title(title, count) =>
      "the running title \"{one_line(title)}\" was dropped from {count.with_noun("page", "pages")}"
    :kept_footer(text) => "\"{one_line(text)}\" was kept from the foot of the page"
    :joined_word(first, second) => "\"{first}-{second}\" was joined as \"{first}{second}\""
  }
}

const context_bytes = 30

// The first few words of a note, in quotation marks.
fn opening(text: Str) -> Text { "\"{one_line(first_words(text, 2 * context_bytes))}\"" }

// The marker in brackets, with a few words of its line on each side.
fn excerpt(page: Page, marker: Reading) -> Text {
  before = last_words(page.prose[..marker.start], context_bytes)
  after = first_words(page.prose[marker.end..], context_bytes)
  scanned = page.prose[marker.start..marker.end]
  shown = "{before.cut_last('\n').1 else before}[{scanned}]{after.cut('\n').0}"
  "\"{one_line(shown)}\""
}

fn first_words(text: Str, max_bytes: Size) -> Str {
  if text.size <= max_bytes { text } else { text.first_bytes(max_bytes).cut_last(' ').0 }
}

fn last_words(text: Str, max_bytes: Size) -> Str {
  tail = text.last_bytes(max_bytes)
  if text.size <= max_bytes { text } else { tail.cut(' ').1 else tail }
}

fn one_line(text: Str) -> Text { text.words().list().join(" ") }

fn total(page_count: Int, verdicts: [Verdict]) -> Text {
  sure = verdicts.count(verdict => verdict is :sure).with_commas()
  doubtful = verdicts.count(verdict => verdict is :doubtful(_)).with_commas()
  unlinked = verdicts.count(verdict => verdict is :no_marker).with_commas()
  size = "{page_count.with_noun("page", "pages")}, {verdicts.size.with_noun("note", "notes")}"
  "{size}: {sure} linked, {doubtful} linked with doubts, {unlinked} without a marker"
}
