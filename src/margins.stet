// Drops the page numbers and running titles from the tops and the feet of the pages.
import ./book { Page }
import ./lines { Line }
import ./titles

// A page without its notes. The footer has no blank lines.
pub data Leaf { prose: List<Line>, footer: List<Line> }

pub fn Leaf.of(page: Page) -> Leaf {
  footer = lines.of_text(page.footer, page.number, page.footer_line)
  Leaf { prose: lines.of_prose(page), footer: footer.filter(line => not line.is_blank()) }
}

// `page` and `line` are where it was first dropped.
pub data Title { text: Text, page: Int, line: Int, dropped_from: Set<Int> = Set() }

// A line that's where a page number or a running title could be.
data Candidate { page: Int, line: Int, text: Text, is_at_top: Bool, has_marker: Bool }

// The same title with numbers that keep pace.
data Series { title: Text, lead: Int }

// The pages on which each thing was seen.
data Sightings {
  series: Map<Series, Set<Int>> = Map(),
  leads: Map<Int, Set<Int>> = Map(),  // Of the bare numbers, and of those in running titles.
  texts: Map<Text, Set<Int>> = Map(),
}

type Role = page_number | numbered_title(Text) | shared_title

const min_sharing_pages = 3

// Returns the titles in the order in which they were first dropped.
pub fn strip(edit leaves: [Leaf]) -> List<Title> {
  all_candidates = leaves.map(leaf => leaf.candidates())
  sightings = Sightings.of(all_candidates.flat_map(each => each))
  var found = Map<Text, Title>(), met = Set<Text>(), is_mid_sentence = false
  for position, candidates in all_candidates {
    var dropped = Set<Int>()
    for candidate in candidates {
      may_be_heading = candidate.is_at_top and not met.has(candidate.text) and not is_mid_sentence
      met.add(candidate.text)
      role = sightings.role(candidate) else continue
      if candidate.has_marker or role is :shared_title and may_be_heading { continue }

      dropped.add(candidate.line)
      text: Text = match role {
        :page_number => continue
        :numbered_title(title) => title
        :shared_title => candidate.text
      }

      first = Title { text, page: candidate.page, line: candidate.line }
      found.get_or_insert(text, first).dropped_from.add(candidate.page)
    }

    edit leaf = leaves[position]
    leaf.prose.retain(line => not dropped.has(line.number))
    leaf.footer.retain(line => not dropped.has(line.number))
    is_mid_sentence = lines.end_mid_sentence(leaf.prose) else is_mid_sentence
  }

  found.values()
}

fn Leaf.candidates(self) -> List<Candidate> {
  top = titles
    .top_lines(@prose, line => line.scanned())
    .map(at => Candidate.of(@prose[at], is_at_top: true))
  top + @footer.map(line => Candidate.of(line, is_at_top: false))
}

fn Candidate.of(line: Line, is_at_top: Bool) -> Candidate {
  has_marker = line.spans.any(span => span is :marker(_))
  Candidate { page: line.page, line: line.number, text: line.scanned(), is_at_top, has_marker }
}

// It's none unless the line is a bare page number.
fn Candidate.bare_lead(self) -> Int? { titles.lead(try titles.page_number(@text), @page) }

// The ways to read it as a title with a number at one end.
fn Candidate.series(self) -> List<Series> {
  if @bare_lead() is not none { return [] }
  titles.cuts(@text)
    .filter(cut => titles.has_letter(cut.title))
    .map(cut => Series { title: cut.title, lead: titles.lead(cut.number, @page) })
}

fn Sightings.of(candidates: [Candidate]) -> Sightings {
  var seen = Sightings {}
  for each in candidates {
    seen.texts.get_or_insert(each.text, Set()).add(each.page)
    if each.bare_lead() is some(lead) { seen.leads.get_or_insert(lead, Set()).add(each.page) }
    for series in each.series() { seen.series.get_or_insert(series, Set()).add(each.page) }
  }

  for series, pages in seen.series {
    if pages.size > 1 { seen.leads.get_or_insert(series.lead, Set()).add_all(pages) }
  }

  seen
}

// It's none if the line is part of the text.
fn Sightings.role(self, candidate: Candidate) -> Role? {
  if candidate.bare_lead() is some(lead) {
    return if @leads[lead].size > 1 { :page_number } else { none }
  }

  for series in candidate.series() {
    if @series[series].size > 1 { return :numbered_title(series.title) }
  }

  is_shared = @texts[candidate.text].size >= min_sharing_pages
  if is_shared and not titles.is_bare_year(candidate.text) { :shared_title } else { none }
}
