import ./made_up { damaged_book }

fn summary(line: Str) -> Text {
  label = read(line) else return "none"
  "{label.scanned} {label.number?.text() else "?"} {label.opening.name}"
}

test summary {
  "3 The roof leaked."   => "3 3 sentence"
  "  12. Ibid."          => "12. 12 citation"
  "(3) ibid."            => "(3) 3 citation"
  "3Minutes, 1921."      => "3 3 citation"
  "3 1921 accounts."     => "3 3 sentence"
  "3 May Smith told me." => "3 3 sentence"
  "3 May 1921."          => "3 3 mid_prose"
  "3 minutes later"      => "3 3 mid_prose"
  "25 members came"      => "25 25 mid_prose"
  "¹² Ibid."             => "¹² 12 citation"
  "l. Ibid."             => "l. 1 citation"
  "1O The roof leaked."  => "1O 10 sentence"
  "® See above."         => "® ? citation"
  "I went home."         => "none"
  "* * *"                => "none"
  "1921 The club began"  => "none"
  "3A. Smith, Oars."     => "3 3 sentence"
  "³ibid."               => "³ 3 citation"
  "¹/₂ mile"             => "none"
  "3rd May"              => "none"
  "3.50 a year"          => "none"
  "3-1 at home"          => "none"
  "3."                   => "none"
  ""                     => "none"
}

test "a label is the same whatever kind of space parts the words" (seed: u32) {
  space = each("\u{a0}", "\u{2003}", "\u{2009}")
  for line in damaged_book(seed).lines() + ["3 May Smith told me.", "3 May 1921."] {
    expect summary(line.trim().replace(" ", space)) == summary(line)
  }
}
