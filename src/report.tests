import random
import unicode
import ./made_up { damaged_book, scans_from }
import ./scoring { Doubt }

// The report without its last line, which is the total.
fn findings(scan: Str) -> Text {
  text = render(book.link([scan]))
  lines = text.lines()
  lines[..lines.size - 1].join("\n")
}

test "clear matches are only counted" {
  expect render(book.link(["It began.1 It grew.2\n\n1 Ann.\n2 Bob."]))
    == "1 page, 2 notes: 2 linked, 0 linked with doubts, 0 without a marker\n"
}

test "a note with no marker is listed" {
  expect findings("It had 1 boat.\n\n1 Ann,\nand Bob.")
    == `page 1, line 3: note 1 has no convincing marker: "Ann, and Bob."`
}

test "a weak marker is listed with its reason" {
  expect findings("It began.\nIt grew. 1 Then\nit shut.\n\n1 Ann.")
    == `page 1, line 2: note 1 is doubtful at "It grew.[ 1] Then": `
      + "a space comes before it, so it may be an ordinary number"
}

test "a close rival is listed, but not one that the order rules out" {
  expect findings("It began.1\nIt grew.1\n\n1 Ann.") == """
    page 1, line 1: note 1 is doubtful at "It began.[1]": it could also be on line 2, at "It grew.[1]"
    page 1, line 2: no note was attached to "It grew.[1]"
    """
  expect findings("It began.1 It won.2\nIt grew.1\n\n1 Ann.\n2 Bob.")
    == `page 1, line 2: no note was attached to "It grew.[1]"`
}

test "a marker that two notes could have is listed" {
  expect findings("It began.1\n\n1 Ann.\n1 Bob.") == """
    page 1, line 1: note 1 is doubtful at "It began.[1]": the marker could also be for note 2-1
    page 1, line 4: note 2-1 has no convincing marker: "Bob."
    """
}

test "skipped numbers are listed" {
  expect findings("It began.1\n\n1 Ann.\u{c}It grew.5\n\n5 Bob.\u{c}It won.2\n\n2 Cy.") == """
    page 2, line 3: notes 2 to 4 weren't found before this one
    page 3, line 3: note 2-1 wasn't found before this one
    """
}

test "a number that had to be corrected is listed, in the marker or in the note" {
  expect findings("It began.7\n\n1 Ann.\n2 Bob.").starts_with(
    `page 1, line 1: note 1 is doubtful at "It began.[7]": it was scanned as a different number`
  )
  expect findings("It began.1\n\nl Ann.")
    == `page 1, line 1: note 1 is doubtful at "It began.[1]": the note's own number was scanned as l`
}

test "three paragraphs after a number, with no rule above, stay prose, and the marker is listed" {
  expect findings("One.1\n\n1 Ann.\n\nShe left.\n\nShe came back.") == """
    page 1, line 1: no note was attached to "One.[1]"
    page 1, line 3: this may be note 1: "1 Ann."
    """
}

test "text that was moved from another page is listed" {
  expect findings("One.1\n\n1 Ann and\u{c}Two.\n____\nher son.")
    == "page 1, line 3: note 1 was taken to run on at the foot of page 2"
}

// Prose in which the marker of note 1, in brackets, has just this doubt.
table prose_with(doubt: Doubt) -> Str {
  :joined         => "It began.[1]Then it grew."
  :before_plural  => "They bought[1] oars."
  :after_initials => "He joined the MCC[1] in time."
  :after_noun     => "The tea room[1] was new."
  :maybe_letter   => "The kenne[1] was new."
  :misread        => "It began,[l] and grew."
  :detached       => "It began.[ 1] Then it grew."
  :inside_year    => "It began in 1921[1] and grew."
  :before_month   => "It began.[1] May was wet."
  :illegible      => "It began.[*] Then it grew."
  :after_number   => "It cost £250.[1] Then it grew."
  :wrong_digit    => "It began.[7] Then it grew."
}

test "every kind of doubt is enough to put a match on the list" {
  doubt = each(Doubt.all)
  prose = prose_with(doubt)
  expect render(book.link([prose.replace("[", "").replace("]", "") + "\n\n1 Ann."])) == """
    page 1, line 1: note 1 is doubtful at "{prose}": {doubt.message}
    1 page, 1 note: 0 linked, 1 linked with doubts, 0 without a marker

    """
}

test "markers in a row are all listed if the first could be a quantity" {
  expect render(book.link(["It cost £250.1,2 The end.\n\n1 Ann.\n2 Bob."])) == """
    page 1, line 1: note 1 is doubtful at "It cost £250.[1],2 The end.": {Doubt.after_number.message}
    page 1, line 1: note 2 is doubtful at "It cost £250.1,[2] The end.": {Doubt.after_number.message}
    1 page, 2 notes: 0 linked, 2 linked with doubts, 0 without a marker

    """
}

// The line of `list` that has `words`, if there's just one.
fn only_line(list: Str, words: Str) -> Str? {
  [line] = list.lines().filter(each => each.contains(words)) else return none
  line
}

test "the list has every doubt, unattached note and moved text, by its page and line" (seed: u32) {
  for scan in scans_from(seed) {
    pages = book.link([scan])
    list = render(pages)
    for position, page in pages {
      for footnote in page.footnotes {
        at_note = "page {position + 1}, line {footnote.note.line}: note {footnote.id()}"
        for later in footnote.continued_on {
          expect list.contains("{at_note} was taken to run on at the foot of page {later.page}\n")
        }

        marker = footnote.marker else {
          expect only_line(list, "{at_note} has no convincing marker") is not none
          continue
        }

        line = page.prose[..marker.start].count("\n") + 1
        finding =
          only_line(list, "page {position + 1}, line {line}: note {footnote.id()} is doubtful")
        for doubt in marker.evidence.doubts { expect finding?.contains(doubt.message) == true }
      }
    }
  }
}

// This judges by the text alone, and so catches a doubt that scoring never raised.
test "a note is left off the list only if its own number was there, and stood clear" (seed: u32) {
  for scan in scans_from(seed) {
    pages = book.link([scan])
    list = render(pages)
    for page in pages {
      for footnote in page.footnotes {
        marker = footnote.marker else {
          expect list.contains(": note {footnote.id()} has no convincing marker")
          continue
        }

        if list.contains(": note {footnote.id()} is doubtful at") { continue }
        number = "{footnote.note.number}"
        scanned = page.prose[marker.start..marker.end]
        expect scanned.replace("²", "2") == number
        expect footnote.note.label.scanned.trim_chars(brackets).replace("²", "2") == number
        if scanned == number {
          expect stands_clear(
            page.prose[..marker.start],
            footnote.note.number,
            page.prose[marker.end..],
          )
        }
      }
    }
  }
}

const brackets = ascii_set("([.)]")
const figures = ascii_set("0123456789")

// Whether the digits `number` can't be part of a word or of another number. A year that has ended,
// or the marker just before, is no such number.
fn stands_clear(before: Str, number: Int, after: Str) -> Bool {
  if after.get(0) is some(next) and (next.is_digit() or next.is_letter()) { return false }
  last = before.bytes.last() else return false
  if last.is_digit() or last.is_space() { return false }
  if last is not '.' | ',' | ':' { return true }

  stem = before[..before.size - 1]
  lead = stem.trim_end_chars(figures)
  earlier = stem[lead.size..].to_int() else return true
  is_year = 1500 <= earlier <= 2099 and not lead.ends_with("£")
  is_year or last == ',' and earlier + 1 == number
}

test "a match is listed if the whole run of markers could as well be somewhere else" {
  expect findings("It began.1 It grew.2\nIt won.1 It shut.2\n\n1 Ann.\n2 Bob.").starts_with(
    `page 1, line 1: note 1 is doubtful at "It began.[1] It grew.2": it could also be on line 2`
  )
  expect findings("It began.1 It grew.2\n\n1 Ann.\n2 Bob.\n1 Cy.\n2 Di.").starts_with(
    `page 1, line 1: note 1 is doubtful at "It began.[1] It grew.2": the marker could also be for`
  )
}

type FewNumbers = List<Number> where it.size <= 5
type Number = Int where 1 <= it <= 3

// Every way to give the notes, from the first on, markers with their numbers, from `free` on.
fn all_matchings(notes: [Int], markers: [Number], free: Size) -> List<List<Int?>> {
  if notes.is_empty() { return [[]] }
  var matchings = List<List<Int?>>()
  for rest in all_matchings(notes[1..], markers, free) { matchings.push([none] + rest) }
  for at in free..markers.size {
    if markers[at] != notes[0] { continue }
    for rest in all_matchings(notes[1..], markers, at + 1) { matchings.push([some(at)] + rest) }
  }

  matchings
}

test "a match is sure just if no sequence that's as good gives its note or its marker another" (
  markers: FewNumbers,
  notes: FewNumbers,
) {
  prose = markers.map(number => "It won.{number}\n").join("")
  foot = notes.map(number => "{number} Ibid.\n").join("")
  page = book.link(["{prose}The end.\n____\n{foot}"])[0]
  matchings = all_matchings(page.footnotes.map(footnote => footnote.note.number), markers, 0)
  most = matchings.map(each => each.count(at => at is not none)).max()
  best = matchings.filter(each => each.count(at => at is not none) == most)
  for index, footnote in page.footnotes {
    marker = footnote.marker else continue
    is_disputed = best.any(other => {
      if other[index] is some(at) { at != marker.line - 1 } else { other.has(marker.line - 1) }
    })

    expect (review.verdict(page, index) is :sure) == not is_disputed
  }
}

test "a rival or a missing note in a later chapter has its chapter in its name" {
  expect findings("One.1\n\n1 Ann.\u{c}Two.*\n\n1 Bob.\n2 Cy.").contains("also be for note 2-2\n")
  expect findings("One.1\n\n1 Ann.\u{c}Two.1 More.3\n\n1 Bob.\n3 Cy.")
    == "page 2, line 4: note 2-2 wasn't found before this one"
}

test "past the first chapter, the list never gives a note a bare number" (seed: u32) {
  pages = book.link([damaged_book(seed)])
  for line in render(pages).lines() {
    number = line.strip_prefix("page ")?.cut(',').0.to_int() else continue
    if pages[number - 1].footnotes.any(footnote => footnote.chapter == 1) { continue }

    // The first chapter's last note may be overlooked on any page up to the second chapter's first.
    is_past = pages[..number - 1].any(page => page.footnotes.any(each => each.chapter > 1))
    if line.contains(": this may be note ") and not is_past { continue }

    words = line.words().list()
    for at in 1..words.size {
      is_name = words[at - 1] is "note" | "notes" or words.get(at - 3) == "notes"
      if is_name and words[at][0].is_digit() { expect words[at].contains("-") }
    }
  }
}

test "a last note that was left in the note above, or in the prose, is listed" {
  expect findings("The club began.1\n\n1 Minutes, 3 May 1887\n2 de Vere, p. 4.\n")
    == `page 1, line 4: this may be note 2: "2 de Vere, p. 4."`
  expect findings("It opened.1\n\n1 Minutes.\n\u{c}It closed.1 It sank.\n\n1 Ann. 2 Bob.\n")
    == `page 2, line 3: this may be note 2-2: "2 Bob."`
  expect findings("It was paid off by 1875.1\n1 Accounts for 1899.\n")
    == `page 1, line 2: this may be note 1: "1 Accounts for 1899."`
}

test "note 1000 is listed, and the totals leave it out" {
  scan = "The club met.998 It rained.999 It left.1000\n\n998 Minutes.\n999 Ibid.\n1000 Accounts.\n"
  expect render(book.link([scan])) == """
    page 1, line 3: notes 1 to 997 weren't found before this one
    page 1, line 5: this may be note 1000: "1000 Accounts."
    1 page, 2 notes: 2 linked, 0 linked with doubts, 0 without a marker

    """
}

test "a number isn't listed if its note was found, or if it's a page's or a volume's" {
  first = "The club began.1\n\n1 The race for\n2 oars was not rowed.\n"
  expect findings("{first}\u{c}It grew.2\n\n2 Minutes, vol. 3 and p. 3 of the index.\n") == ""
}

test "an overlooked note is listed where it was scanned, though its text was moved" {
  expect findings("One.1\n\n1\nAnn and\u{c}Two.\n2 oars sank.\n____\nher son.\n2 de Vere.") == """
    page 1, line 3: note 1 was taken to run on at the foot of page 2
    page 2, line 2: this may be note 2: "2 oars sank."
    page 2, line 5: this may be note 2: "2 de Vere."
    """
  expect findings("One.1\n\n1\nAnn. 2 Bob.") == `page 1, line 4: this may be note 2: "2 Bob."`
}

test "a note that shares a line has that line, though the number above had one to itself" {
  expect findings("One.1\n\n1\nAnn. 2 Ibid.")
    == `page 1, line 4: note 2 has no convincing marker: "Ibid."`
}

test "a number that's due may be raised, or come after any space or none" {
  for ending in [
    "Ann.\u{a0}2\u{2003}Bob",
    "Ann. 2  Bob",
    "Ann.2 Bob",
    "May 1st. 2 Bob",
    "Ashby F.C. 2 Bob",
  ] {
    expect findings("One.1\n\n1 {ending}").starts_with(`page 1, line 3: this may be note 2: "2`)
  }

  expect findings("One.1\n\n1 Ann\n² de Vere") == `page 1, line 4: this may be note 2: "² de Vere"`
  expect findings("One.1\n\n1 {each("It ran 1.2 miles", "No. 2 boat", "See p.\u{a0}2 of it")}")
    == ""
}

test "an overlooked note is cut short as one with no marker is" {
  text = "2 de Vere, who rowed at bow in the crew that won at Henley"
  expect findings("One.1\n\n1 Ann\n{text} in 1921.")
    == "page 1, line 4: this may be note 2: \"{text}\""
}

// A line of a made-up book. # is a number, and @ is a word that says where the line was scanned.
table Printed  | text: Str {
  blank        | ""
  rule         | "____"
  page_break   | "\u{c}"
  label        | "#"
  prose        | "It met @."
  marked       | "It won @.#"
  run_on       | "and so on @"
  note         | "# Ibid @."
  cut_note     | "#. Ann @ and"
  small_letter | "  # de Vere @."
  with_stop    | "#. élan @."
  shared       | "# Ann @. # Bob @? #. de Vere @."
  quoted       | "\"Why @!\" # oars @ and # more @."
  reference    | "See p. # of @, or vol. # at @."
  no_letter    | "# (see @). #th @. #0 men @. # 5 @. #"
}

// Returns the pages, in which the numbers stay close enough to `first` that they often count on.
fn printed_book(seed: u32, first: Int) -> List<Text> {
  var rng = random.new(seed), pages: List<Text> = [""]
  for _ in 0..40 {
    kind = Printed.all[rng.below(Printed.all.size)]
    if kind == :page_break or rng.below(10) == 0 {
      pages.push("")
      continue
    }

    page = pages.size
    line = pages[page - 1].count("\n") + 1
    for c in "{kind.text}\n".chars {
      pages[page - 1].add(match c {
        '#' => "{first + rng.below(3)}"
        '@' => "<{page}/{line}>"
        else => "{c}"
      })
    }
  }

  pages
}

// The lines that the list should have for `text`, if the note that's due has this number and name.
fn possible_notes(text: Str, number: Int, name: Str, is_prose: Bool) -> List<Text> {
  var found = List<Text>()
  for line in text.lines() {
    words = line.words().list()
    for at in 1..words.size {
      if words[at - 1].trim_suffix(".") != "{number}" { continue }
      if not unicode.is_letter(words[at].char_list()[0]) { continue }
      if words.get(at - 2) is some(before) {
        if is_prose or before is "p." | "vol." { continue }
        if not [".", "?", "!\""].any(end => before.ends_with(end)) { continue }
      }

      (page, some(scanned_line)) = (line.cut('<').1 else "").cut('>').0.cut('/') else panic("no @")
      quotation = words[at - 1..].join(" ")
      found.push("page {page}, line {scanned_line}: this may be note {name}: \"{quotation}\"")
    }
  }

  found
}

test "the list has just the places where a note that's due may have been passed over" (seed: u32) {
  pages = book.link(printed_book(seed, each(1, 998)))
  notes = pages.flat_map(page => page.footnotes.map(footnote => (page.number, footnote)))
  var expected = List<Text>()
  for count in 0..=notes.size {
    (last, next) = (notes.get(count - 1), notes.get(count))
    number = (last?.1.note.number else 0) + 1
    if next?.1.note.number == number { continue }

    chapter = last?.1.chapter else 1
    name = if chapter == 1 { "{number}" } else { "{chapter}-{number}" }
    expected += possible_notes(last?.1.note.text else "", number, name, is_prose: false)
    for page in pages {
      if (last?.0 else 0) < page.number < (next?.0 else pages.size + 1) {
        expected += possible_notes(page.prose, number, name, is_prose: true)
      }
    }
  }

  listed = render(pages).lines().filter(line => line.contains(": this may be note "))
  expect listed.map(line => "{line}").sorted() == expected.sorted()
}
