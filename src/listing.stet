// Replies of several lines. The first is "LIST" and the number that follow, and ends with "more" if
// there's another page.

const lines_per_page = 100

pub type PageNumber = Int where it >= 1

// A page after the last is empty.
pub fn page<T>(items: [T], number: PageNumber, line_for: fn(T) -> Text) -> Text {
  page_count = items.size.ceil_div(lines_per_page)
  if number > page_count { return whole([]) }

  shown = items[(number - 1) * lines_per_page..].first_items(lines_per_page)
  write(shown.map(item => line_for(item)), has_more: number < page_count)
}

pub fn whole(lines: [Text]) -> Text { write(lines, has_more: false) }

fn write(lines: [Text], has_more: Bool) -> Text {
  var reply = "LIST {lines.size}"
  if has_more { reply.add(" more") }
  for line in lines { reply.add("\n{line}") }
  reply
}
