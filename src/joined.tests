import ./lines { Span }

// The paragraphs, with each marker shown as <scanned>. A | stands for a page break in the scan.
fn joined(scan: Str) -> Text {
  paragraphs = join(book.link([scan.replace("|", "\u{c}")])).paragraphs
  paragraphs.map(paragraph => paragraph.map(line => shown(line.spans)).join("\n")).join("\n\n")
}

fn shown(spans: [Span]) -> Text {
  var text = ""
  for span in spans {
    match span {
      :words(part) => text.add(part)
      :marker(marker) => text.add("<{marker.scanned}>")
    }
  }

  text
}

test "a page that starts with a small letter carries on, whatever came before" {
  expect joined("It had|a boat.\n\nand so on") == "It had\na boat.\n\nand so on"
  expect joined("It met Mr Ames.|\n  été came.") == "It met Mr Ames.\nété came."
  expect joined("it began.") == "it began."
}

test "any other page carries on only from mid-sentence, and only with two lines or more" {
  expect joined("It met|Mr Ames, who\nrowed.") == "It met\nMr Ames, who\nrowed."
  expect joined("It met|CHAPTER TWO\n\nIt rowed\non.") == "It met\n\nCHAPTER TWO\n\nIt rowed\non."
  expect joined("It met.|Mr Ames\nrowed.") == "It met.\n\nMr Ames\nrowed."
}

test "pages with no prose are passed over" {
  expect joined("It met| \n||Mr Ames\nthere.") == "It met\nMr Ames\nthere."
  expect joined("") == ""
}

test "lines lose the white space at their ends, and paragraphs are one blank line apart" {
  expect joined("\n\tIt  met.1 \u{a0}\n \n\u{200b}\n It shut.\n\n1 Ann.")
    == "It  met.<1>\n\nIt shut."
}

fn is_cut_off(ending: Str) -> Bool {
  not joined("They saw {ending}\n\n1 Ann.\n2 Bob.|Mr Ames\nthere.").contains("\n\n")
}

test is_cut_off {
  "Ann,"        => true
  "Ann and "    => true
  "Anglo-"      => true
  "(the"        => true
  "the club's"  => true
  "the café"    => true
  "Ann"         => false
  "Hale's"      => false
  "the 1920s"   => false
  "it;"         => false
  "it."         => false
  "it—"         => false
  "the club¹"   => true
  "the club,1"  => true
  "the club¹,"  => true
  "the club¹,²" => true
  "the club.1"  => false
  "it.1,2"      => false
}
