test page_number {
  "1499"      => 1499
  "1500"      => none
  "Page 2099" => none
  "- 2100 -"  => 2100
  "xii"       => 12
}

// The line's cuts, and then what's left of it as a heading and as a footer.
fn shapes(line: Str) -> Text {
  ways = cuts(line).map(cut => "{cut.number}={cut.title}").join(", ")
  "{ways} | {without_spaced_numbers(line)} | {without_figures(line)}"
}

test shapes {
  "xii PREFACE"     => "12=PREFACE | PREFACE | PREFACE"
  "The Season1"     => "1=The Season | The Season1 | The Season"
  "2 Season 1921"   => "2=Season 1921 | Season 1921 | Season"
  "4 CLUB 5"        => "4=CLUB 5, 5=4 CLUB | CLUB | CLUB"
  "Report for 1921" => " | Report for 1921 | Report for 1921"
  "Appendix"        => " | Appendix | Appendix"
}

test is_capitalized {
  "OUR CLUB."              => true
  "Ashby F.C."             => true
  "25 Years of Rowing"     => true
  "History of St. Mary's." => true
  "It won."                => false
  "Told by Mrs Hale."      => false
  "Minutes."               => false
  "One. Two."              => false
  "Mr Ames.3"              => false
  "History of"             => false
  "1921"                   => false
}
