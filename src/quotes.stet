// Finds the quotation marks that close nothing, since only those can be misread markers.
import unicode
import ./words { first_char, last_char }

// Which quotations are under way. One stays open until it's closed, even on a later page, because
// missing a marker does less harm than taking away a real quotation mark.
pub data OpenQuotes { single: Nesting = Nesting {}, double: Nesting = Nesting {} }

// The quotations of one kind. Those from earlier paragraphs count as one, which the next opening
// mark takes over: a long quotation opens each of its paragraphs, and a closing mark may have been
// lost.
pub data Nesting { depth: Size = 0, is_carried: Bool = false }

fn Nesting.open(edit self) {
  @depth = if @is_carried { 1 } else { @depth + 1 }
  @is_carried = false
}

// Returns false if none was open.
fn Nesting.close(edit self) -> Bool {
  if @depth == 0 { return false }
  @depth -= 1
  true
}

fn OpenQuotes.start_paragraph(edit self) {
  @single = Nesting { depth: min(@single.depth, 1), is_carried: true }
  @double = Nesting { depth: min(@double.depth, 1), is_carried: true }
}

pub fn is_mark(c: Char) -> Bool { is_single(c) or is_double(c) }
fn is_single(c: Char) -> Bool { c is '\'' | '‘' | '’' | '`' }
fn is_double(c: Char) -> Bool { c is '"' | '“' | '”' | '„' }

// Follows the quotations through `prose`, and returns the offsets of the marks that are left over.
pub fn OpenQuotes.strays(edit self, prose: Str) -> Set<Int> {
  var strays = Set<Int>(), lead: Str = ""  // `lead` is all that's before the latest run of marks.
  @start_paragraph()
  for (at, c) in unicode.char_indices(prose) {
    if c == '\n' and prose[at + 1..].cut('\n').0.is_blank() { @start_paragraph() }
    if not is_mark(c) {
      lead = prose[..at + c.utf8_size()]
      continue
    }

    (before, after) = (prose[..at], prose[at + c.utf8_size()..])

    // A double mark is often scanned as two single ones. Then the first stands for both.
    if is_single(c) and last_char(before) == c {
      if strays.has(at - c.utf8_size()) { strays.add(at) }
      continue
    }

    edit nesting = if is_double(c) or first_char(after) == c { @double } else { @single }
    match role(lead, before, c, after) {
      :opens => nesting.open()
      :closes => if not nesting.close() { strays.add(at) }
      :apostrophe => {}
    }
  }

  strays
}

type Role = opens | closes | apostrophe

// `lead` is `before` without the marks that it ends with.
fn role(lead: Str, before: Str, mark: Char, after: Str) -> Role {
  last = last_char(lead) else return :opens
  if last.is_space() or last is '(' | '[' { return :opens }
  if last is ':' | '—' | '–' and first_char(after) is some(next) and not next.is_space() {
    return :opens
  }

  if last.is_digit() and lead.size == before.size { return :apostrophe }  // Or feet, or inches.

  is_before_word = first_char(after) is some(next) and words.is_letter(next)
  if is_single(mark) and lead.size == before.size and first_char(after) != mark {
    // As in "club's", "members'" or "goin'".
    is_inside = is_before_word and words.is_letter(last)
    if is_inside or last is 's' | 'S' | 'o' or lead.ends_with("in") { return :apostrophe }
  }

  if is_before_word { :opens } else { :closes }
}
