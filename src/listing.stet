// Replies of several lines. The first is "LIST" and the number that follow, and ends with "more" if
// there's another page.

const lines_per_page = 100

pub type PageNumber = Int where it >= 1

// A page after the last is empty.
pub fn page<T>(items: [T], number: PageNumber, line_for: fn(T) -> Text) -> Text {
  page_among(
    items.size,
    number,
    (skipped, limit) => items[skipped..].first_items(limit).map(item => line_for(item)),
  )
}

// The same, for `count` items that aren't in a list. `lines_at` is told how many to skip, and the
// most to return.
pub fn page_among(count: Size, number: PageNumber, lines_at: fn(Int, Int) -> List<Text>) -> Text {
  page_count = count.ceil_div(lines_per_page)
  if number > page_count { return whole([]) }

  write(lines_at((number - 1) * lines_per_page, lines_per_page), has_more: number < page_count)
}

pub fn whole(lines: [Text]) -> Text { write(lines, has_more: false) }

fn write(lines: [Text], has_more: Bool) -> Text {
  var reply = "LIST {lines.size}"
  if has_more { reply.add(" more") }
  for line in lines { reply.add("\n{line}") }
  reply
}
