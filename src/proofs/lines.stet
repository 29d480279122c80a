// What moving lines about has to keep.
part of lines

// A marker is -1, which is no code point, and then its page and its note.
pub spec fn span_ink(span: Span) -> List<Int> {
  match span {
    :words(text) => text_ink(text)
    :marker(marker) => [-1, marker.page, marker.footnote]
  }
}

pub spec fn spans_ink(spans: [Span]) -> List<Int> { spans.flat_map(span => span_ink(span)) }

// The characters and markers of the lines, in order, apart from white space and hyphens.
pub spec fn ink(lines: [Line]) -> List<Int> { lines.flat_map(line => spans_ink(line.spans)) }
