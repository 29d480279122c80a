// Finds the quotation marks that close nothing, since only those can be misread markers.
import unicode
import ./words { first_char, last_char }

// Which quotations are under way. One stays open until it's closed, even on a later page, because
// missing a marker does less harm than taking away a real quotation mark.
pub data OpenQuotes { single: Bool = false, double: Bool = false }

pub fn is_mark(c: Char) -> Bool { is_single(c) or is_double(c) }
fn is_single(c: Char) -> Bool { c is '\'' | '‘' | '’' | '`' }
fn is_double(c: Char) -> Bool { c is '"' | '“' | '”' | '„' }

// Follows the quotations through `prose`, and returns the offsets of the marks that are left over.
pub fn OpenQuotes.strays(edit self, prose: Str) -> Set<Int> {
  var strays = Set<Int>()
  for (at, c) in unicode.char_indices(prose) {
    if not is_mark(c) { continue }
    (before, after) = (prose[..at], prose[at + c.utf8_size()..])

    // A double mark is often scanned as two single ones. Then the first stands for both.
    if is_single(c) and last_char(before) == c {
      if strays.has(at - c.utf8_size()) { strays.add(at) }
      continue
    }

    edit is_open = if is_double(c) or first_char(after) == c { @double } else { @single }
    match role(before, c, after) {
      :opens => is_open = true
      :closes => if not replace(edit is_open, false) { strays.add(at) }
      :apostrophe => {}
    }
  }

  strays
}

type Role = opens | closes | apostrophe

fn role(before: Str, mark: Char, after: Str) -> Role {
  lead = unicode.split_suffix_where(before, c => is_mark(c)).0
  last = last_char(lead) else return :opens
  if last.is_space() or last is '(' | '[' {
    return if is_single(mark) and words.starts_digit(after) { :apostrophe } else { :opens }
  }

  is_before_word = first_char(after) is some(next) and words.is_letter(next)
  if is_single(mark) and lead.size == before.size and first_char(after) != mark {
    // As in "club's", "members'" or "goin'".
    is_inside = is_before_word and (words.is_letter(last) or last.is_digit())
    if is_inside or last is 's' | 'S' | 'o' or lead.ends_with("in") { return :apostrophe }
  }

  if is_before_word { :opens } else { :closes }
}
