// What the result says of a note that has no marker, in either format. The list's wording is in
// report.stet.

// Introduces such a note below its own page in Markdown.
pub const heading = "Note without a marker"

// Follows it below its own page on the web page.
pub const remark = "No marker was found."

// Introduces it after the joined text, where nothing else shows its page.
pub fn heading_with_page(page: Int) -> Text { "{heading} (page {page})" }

// Opens it if it has a stand-in, joined or not.
pub fn stand_in_warning(page: Int) -> Text { "Marker not found (page {page})" }
