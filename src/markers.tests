import ./made_up { damaged_book }
import ./scoring { Doubt }

// Lists every convincing reading, as its number and then its doubts.
fn readings(prose: Str) -> Text {
  var found = List<Text>(), open = OpenQuotes {}
  for place in find(prose, Vocabulary.of([prose]), edit open) {
    for reading in place.readings {
      found.push(
        (reading.number?.text() else "?")
          + reading.evidence.doubts.map(doubt => " {doubt.name}").join("")
      )
    }
  }

  found.join(", ")
}

test readings {
  "a new pavilion.3 The roof"  => "3"
  "a new pavilion,12 which"    => "12"
  "the pavilion3 was new"      => "3"
  "the pavilion3, which"       => "3"
  "the pavilion3—a shed"       => "3"
  "le café.104"                => "104"
  "he said \"never.\"3 Then"   => "3"
  "(in 1921)3 the club"        => "3"
  "in the 1920s.3 The"         => "3"
  "played at Lord's.3 The"     => "3"
  "rose by 10%.3 The"          => "3"
  "the pavilion.3,4 The"       => "3, 4"
  "founded in 1921.3 The"      => "3"
  "founded in 1921,3 and"      => "3"
  "the season 1921-22.3 The"   => "3"
  "opened in 19213 the club"   => "3 inside_year"
  "it cost £250.3 The"         => "3 after_number"
  "the pavilion. 3 The roof"   => "3 detached"
  "the pavilion.3The roof"     => "3 joined"
  "joined the MCC3 in time"    => "3 after_initials"
  "joined Ashby F.C.3 The"     => "3 after_initials"
  "the pavilion.3 May was wet" => "3 before_month"
}

test "years, quantities and references aren't markers" {
  expect readings(
    each(
      "founded in 1921 by 3 men",
      "founded.1921 was wet",
      "in1921 the club",
      "a crowd of 19213.",
      "it cost £3.50 a year",
      "it cost £1921.50 Sterling",
      "about 2.3 miles",
      "some 2,300 came",
      "it ran 1921.3 miles",
      "a 3.5 Litre Bentley",
      "at 7.30 Mr Ames spoke",
      "at 2:30 sharp",
      "they won 3-1 at home",
      "they won,3-1 at home",
      "on 3.5.21 they met",
      "the club's3rd team",
      "see p.3 and No.4 and vol.2",
      "see p. 3 The end",
      "under Rule3 he left",
      "about12 came",
      "on the A4 road",
      "the U12 side",
      "they walked on,3 miles",
      "they raised3 pounds",
      "they met on Saturday,3 May",
      "on June3 they met",
      "it closed. 3 members left",
      "it closed. 3 Members left",
      "it closed. 3 May was wet",
      "it rose,3% a year",
      "a c1ub tie",
      "the class of '21 met",
      "he was 6'3 tall",
      "the pavilion.03 The",
      "3",
      "",
    )
  ) == ""
}

type Year = Int where 1000 <= it <= 2099

test "a year is never a marker, whatever is around it" (year: Year) {
  before = each("in ", "in", "club.", "club. ", "club,", "(")
  expect readings("{before}{year}{each("", ".", " The", ", and")}") == ""
}

type Whole = Int where 0 <= it <= 99_999
type YearLike = Int where 1500 <= it <= 2099
type Fraction = Int where 1 <= it <= 999

const currencies: List<Text> = ["£", "$", "€", "¥", "₹", "£ ", "$ ", "US$", "Rs", "Rs.", "GBP "]

// What a marker could be followed by, short of a word that can only begin a sentence.
const sequels: List<Text> = [
  "", ".", ",", ")", " each", " Sterling", "\n\nPrices", " (net)", " \"net\"",
]

test "no part of a sum of money is a marker" (whole: Whole, year: YearLike, pence: Fraction) {
  for currency in currencies {
    for pounds in ["{whole}", whole.with_commas(), "{year}", "{year}-{year}"] {
      for sum in [pounds, "{pounds}.{pence}", "{pounds},{pence}"] {
        for sequel in sequels { expect unless_clear("It cost {currency}{sum}{sequel}") == "" }
      }
    }
  }
}

// The prose, if anything in it could be a marker, so that a failure shows which it was.
fn unless_clear(prose: Str) -> Str {
  if readings(prose).is_empty() { "" } else { prose }
}

test "a sum that ends a sentence may have a marker, but never a sure one" (
  year: YearLike,
  number: Fraction,
) {
  for currency in currencies {
    expect readings("It cost {currency}{year}.{number} The") == "{number} after_number"
  }
}

// # and % are numbers.
const quantities: List<Text> = [
  "#", "#.%", "#,%", "#:%", "#-%", "#–%", "#/%", "#.%.%", "#/%/%", "#x%", "# x %", "#'%\"", "#ft%",
  "#st%", "#lbs%", "#min%", "#hrs%", "#ft.%", "#hrs.%", "#th", "#°", "#½", "# m²", "# mm²", "#km²",
  "#.%m", "(#)", "No.#", "p.#", "pp.#-%", "vol.#", "c.#",
]

test "no part of a measure, a time, a score or a reference is a marker" (a: Fraction, b: Fraction) {
  for quantity in quantities {
    text = quantity.replace("#", "{a}").replace("%", "{b}")
    for lead in ["It was ", "It was\n", "It was ("] {
      for sequel in ["", ".", ", and", ")", " in all", " miles"] {
        expect unless_clear("{lead}{text}{sequel}") == ""
      }
    }
  }
}

test "a number before a unit isn't a marker, even if it has lost its space" (number: Fraction) {
  for lead in [
    "they raised", "they raised,", "it ended.", "in 1921,", "it ended. ", "it ran 1921.",
  ] {
    for unit in [
      "% more", " miles", " yards", " pounds", " guineas", " members", " runs", " years",
    ] {
      expect unless_clear("{lead}{number}{unit}") == ""
    }
  }
}

test "a marker may still follow a measure, or a year that's near a sum" {
  expect readings("it weighed 5 lbs3 and") == "3 after_number"
  expect readings("it weighed 5lbs.3 The") == "3 after_number"
  expect readings("on the 21st.3 Jones") == "3"
  expect readings("it cost £5 in 1921.3 The") == "3"
  expect readings("it had two tours 1921.3 The") == "3"
}

test "digits that are still raised" {
  expect readings("the pavilion¹² was") == "12"
  expect readings("in 1921³ it had 3 miles") == "3"
  expect readings("about 10² of them") == "2 after_number"
  expect readings("a 40 m² hall, 1¹/₂ miles off") == ""
}

test "markers that were scanned as letters" {
  expect readings("the pavilion.l The") == "1 misread, ? illegible"
  expect readings("the pavilion.I The") == "1 misread, ? illegible"
  expect readings("the pavilion,S which") == "5 misread"
  expect readings("the pavilion.1O The") == "10 misread"
  expect readings("the clubB was") == "8 misread"
  expect readings("the clubl was") == "1 misread"
  expect readings("the clubl2 was") == "12 misread, 2"
  expect readings("a committee, the committeel was") == "1 misread"
}

test "ordinary letters aren't markers" {
  prose = each(
    "the clubs and the club's ball",
    "he left.I stayed",
    "he left.I'm told",
    "he left.So did",
    "the Secretary,S. Jones",
    "a pear and a pearl",
    "an orchestra, orchestral",
    "Mr.S Jones",
    "e.g The",
    "it cost,3s a year",
  )
  expect readings(prose) == ""
}

test "letters that were scanned as digits" {
  expect readings("he wil1 go, and thi5 is the footbal1 ha11") == ""
  expect readings("the kennel and the kenne1 was") == ""
  expect readings("the kenne1 was") == "1 maybe_letter"
  expect readings("a boat, boats, the boat5 was") == "5 maybe_letter"
  expect readings("a race, the race1 was") == "1"
  expect readings("the football1 was") == "1"
}

test "markers that were scanned as quotation marks or symbols" {
  expect readings("the pavilion.' The") == "1 misread, ? illegible"
  expect readings("the pavilion.” The") == "11 misread, ? illegible"
  expect readings("the pavilion.'2 The") == "12 misread, 2"
  expect readings("the club\" was") == "11 misread, ? illegible"
  expect readings("he said \"never.\"' Then") == "1 misread, ? illegible"
  expect readings("the pavilion.{each("*", "®", "?", "t")} The") == "? illegible"
}

test "real quotation marks, apostrophes and symbols aren't markers" {
  prose = each(
    "he said \"never.\" Then",
    "he said ‘never.’ Then",
    "he said, \"a 'fine' day.\" Then",
    "he said,\"never.\" Then",
    "he said ``never.'' Then",
    "he said \"never.'' Then",
    "he said \" never. \" Then",
    "the members' room",
    "he said 'the members' room.' Then",
    "they were goin' home",
    "in '21 it was 6'2\" deep",
    "it was 20° there",
    "he made 45* that day",
    "Why? Why not?! Well...? No!",
  )
  expect readings(prose) == ""
}

test "asterisks around italics aren't markers" {
  expect readings("the *Ashby Mercury* and the **Times.** Then") == ""
  expect readings("the *Mercury* said so.* Then") == "? illegible"
}

test "a noun that often has a number may still have a marker" {
  expect readings("the tea room4 was") == "4 after_noun"
  expect readings("in Room4 it was") == ""
}

test "a number before a plural may be a quantity that lost its space" {
  expect readings("they bought3 oars") == "3 before_plural"
  expect readings("in all,3 ladies joined") == "3 before_plural"
  expect readings("the club3 was thus, the club4 unless") == "3, 4"
}

test "a no-break space doesn't hide a unit or a currency" {
  expect readings("they raised3\u{a0}pounds") == ""
  expect readings("it cost £\u{a0}1921.5 Sterling") == ""
  expect readings("in 1921.3\u{a0}The") == "3"
}

test "the markers are the same whatever kind of space parts the words" (seed: u32) {
  space = each("\u{a0}", "\u{2003}", "\u{2009}")
  scan = damaged_book(seed)
  expect readings(scan.replace(" ", space)) == readings(scan)
}

test "shillings, stones, areas and a table's figures aren't markers" {
  prose = each(
    "the fee was 2s.6 a week",
    "he weighed 12st.3 then",
    "he was 5 ft.3 tall",
    "it was 40 in² in all",
    "J. Smith..........3\nA. Jones",
    "see photo2.jpg for it",
  )
  expect readings(prose) == ""
}

test "figures that could as well be a quantity are never a sure marker" {
  expect readings("some 2000,500 came") == "500 after_number"
  expect readings("they drew 3;3 at home") == "3 after_number"
  expect readings("it was 1500.5 Metres long") == "5 after_number"
  expect readings("it was 40 metres² in all") == "2 after_number"
  expect readings("in 1921.5 Members left") == "5"
}

fn has_sure_reading(prose: Str) -> Bool {
  var open = OpenQuotes {}
  find(prose, Vocabulary.of([prose]), edit open)
    .any(place => place.readings.any(reading => reading.evidence.doubts.is_empty()))
}

type Small = Int where 2 <= it <= 20

test "no way of joining two figures makes a sure marker of the second" (a: Small, b: Fraction) {
  var joints: List<Text> = [".", ",", ":", ";", "'", "\"", "”", " not out........", " goals……"]
  for unit in ["s", "st", "lb", "lbs", "cwt", "ft", "in", "yds", "h", "hrs", "m", "min", "sec"] {
    for space in ["", " "] {
      for stop in ["", ".", ","] { joints.push("{space}{unit}{stop}") }
    }
  }

  for joint in joints {
    for sequel in ["", " in all", " The", " Metres", "\nJones"] {
      prose = "It was {a}{joint}{b}{sequel}"
      expect (prose, has_sure_reading(prose)) == (prose, false)
    }
  }
}

test "a quantity as large as a year has no sure marker" (whole: YearLike, rest: Fraction) {
  unit = each("Metres", "Yards", "Miles", "Pounds", "Points")
  expect not has_sure_reading("It was {whole}.{rest} {unit}")
  expect not has_sure_reading("Some {whole},{rest.zero_pad(3)} came")
}

test "an area or a volume has no sure marker" (size: Fraction) {
  unit = each("in", "ins", "inches", "ft", "feet", "yds", "yards", "miles", "m", "metres", "km")
  expect not has_sure_reading("It was {size}{each("", " ")}{unit}{each("2", "3", "²", "³")} in all")
}

test "a quotation keeps its closing mark, whatever it starts with or holds" {
  prose = each(
    "he said, “the “Swan” is ours.” Then",
    "he said, '3 cheers for the club.' Then",
    "he said—\"£5 is enough.\" Then",
    "he said, \"a 12\" gun is ours.\" Then",
  )
  expect readings(prose) == ""
}

table Marks     | opening: Str | closing: Str {
  double        | "\""         | "\""
  single        | "'"          | "'"
  curly_double  | "“"          | "”"
  curly_single  | "‘"          | "’"
  doubled_ticks | "``"         | "''"
}

const quoted_openings: List<Text> = [
  "never", "3 cheers", "21 men", "£5 is enough", "...and so", "a 12\" gun", "a 12' boat",
  "rock 'n' roll", "the members' room",
]

test "no mark of a well-formed quotation is a marker" (outer: Marks, inner: Marks) {
  for lead in ["he said, ", "he said:", "he said—", "he said\n\n", "he said ("] {
    for opening in quoted_openings {
      for middle in ["", " at the {inner.opening}Swan{inner.closing} today"] {
        expect unless_clear("{lead}{outer.opening}{opening}{middle}.{outer.closing} Then") == ""
      }
    }
  }
}

test "a quotation that's never closed only hides stray marks until the next paragraph's is" {
  expect readings("\"One \"two \"three.\n\nHe said \"no.\" It won.\" Then")
    == "11 misread, ? illegible"
}

// The doubts of the convincing reading of `number` that ends at `end`, if there is one.
fn doubts_at(prose: Str, number: Int, end: Int) -> List<Doubt>? {
  var open = OpenQuotes {}
  find(prose, Vocabulary.of([prose]), edit open)
    .flat_map(place => place.readings)
    .first_where(reading => reading.number == number and reading.end == end)?.evidence.doubts
}

const row_leads: List<Text> = [
  "the club.", "the club", "the club,", "the club. ", "he said \"no.\"", "Ashby F.C.",
  "the tea room", "in 1921.", "in 1921,", "in 1921", "it ran 1921.", "some 2000,", "£250.", "5 lbs",
  "5 ft.", "3;", "Boats ", "pp.", "£", "2.", "Rule",
]

const row_sequels: List<Text> = [
  "", " The", " Jones", " and", ", and", ".", ")", " oars", " miles", " Metres", " May was", "%",
]

type RowStart = Int where 1 <= it <= 994
type RowSize = Int where 2 <= it <= 6

test "a row is all markers just where one number would be, and as doubtful" (
  first: RowStart,
  size: RowSize,
  lead_index: u8,
) {
  lead = row_leads[Int(lead_index) % row_leads.size]
  numbers = List.filled_by(size, index => "{first + index}")
  for sequel in row_sequels {
    alone = doubts_at("{lead}{first}{sequel}", first, "{lead}{first}".size)
    prose = "{lead}{numbers.join(",")}{sequel}"
    for index in 0..size {
      doubts = doubts_at(prose, first + index, lead.size + numbers[..=index].join(",").size)

      // Only the first number touches the word, and so could be part of it.
      is_sure =
        alone.map(each => each.all(doubt => index > 0 and doubt is :after_initials | :maybe_letter))
      expect (prose, index, doubts?.is_empty()) == (prose, index, is_sure)
    }
  }
}

test "a row's numbers may be raised or misread" {
  expect readings("the club³,4,⁵ was") == "3, 4, 5"
  expect readings("about 10²,³ of them") == "2 after_number, 3 after_number"
  expect readings("in 1921.9,1O,11 The") == "9, 10 misread, 11"
  expect readings("the club.I,2,3 The") == "1 misread, 2, 3"
  expect readings("the club.1,2,3The") == "1, 2, 3 joined"
  expect readings("the club¹,2 miles off") == "1"
}

test "a row ends before a number that doesn't count on, or that's part of another" {
  expect readings("the club.1,2,{each("4", "300")} The") == "1"
  expect readings("the club.1,2,3{each("rd", ".5", "-6")} and") == "1, 2"
  expect readings("the club.998,999,1000 The") == "998, 999"
}
