// Follows numbers in a row, as in "club.3,4,5": each is one more than the last, and only a comma
// parts them. The first is judged as if it stood for them all, and the rest follow its lead.
import ./glyphs
import ./scoring { Doubt, Evidence, Spot }

// What's known of the rows on one page, as it's read from the top.
pub type Rows {
  end: Size = 0,  // Where the latest one ends.
  // The doubts that a number would take over, by that number and where it would start.
  awaited: Map<(Int, Int), List<Doubt>> = Map(),
}

pub fn Rows.new() -> Rows { Rows {} }

// Adds what its row says about `spot`, which reads as `number`.
pub fn Rows.place(edit self, spot: Spot, number: Int) -> Spot {
  from spot

  var placed = Spot { ..spot, row_doubts: @awaited.get((number, spot.before.size)) }
  if spot.after.starts_with(",") {
    // A row is measured just once, from its first number.
    if spot.end() >= @end { @end = spot.end() + row_size(spot.after, number) }
    placed.after_row = spot.after[@end - spot.end()..]
  }

  placed
}

// Records that `spot` is a convincing marker, so that the next number may follow it.
pub fn Rows.accept(edit self, spot: Spot, number: Int, evidence: Evidence) {
  if not spot.after.starts_with(",") { return }
  @awaited[(number + 1, spot.end() + 1)] = evidence.doubts.filter_map(doubt => passed_on(doubt))
}

// If a marker could be a quantity, so could the next in its row.
table passed_on(doubt: Doubt) -> Doubt? {
  :after_number or :after_noun or :before_month => doubt
  :detached or :inside_year                     => :after_number
  :before_plural                                => none  // Each of them sees that word for itself.
  :joined or :after_initials or :maybe_letter or :misread or :illegible or :wrong_digit => none
}

// How many bytes of `after` are taken up by the numbers that count on from `number`.
fn row_size(after: Str, number: Int) -> Size {
  var rest = after, next = number + 1
  while rest.strip_prefix(",") is some(item) and glyphs.strip_number(item, next) is some(later) {
    rest = later
    next += 1
  }

  after.size - rest.size
}
