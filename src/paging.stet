// Every list is sent a page at a time, in the same shape.
import json { Json }
import server/http

pub type PageSize = Int where 1 <= it <= 1_000

// Lists are in the order of some number, and `from` is the number to start at.
pub data Wanted is http.Query { from: Size = 0, limit: PageSize = 100 }

// `next` is the `from` of the following page.
pub data Page<T> { items: List<T>, next: Size? }
pub Page<T: Json> is Json { writes_null = true }

// One work's explanation can list thousands of decisions, so a page also ends at this size.
const full_page_bytes = 1 << 20

// Makes a page from numbered rows. Pass more than `limit` of them, unless there are no more.
pub fn page_of<Row, T: Json>(
  rows: [(Size, Row)],
  limit: PageSize,
  show: fn(Size, Row) -> T,
) -> Page<T> {
  var items = List<T>(), bytes = 0
  for (number, row) in rows {
    if items.size == limit or bytes >= full_page_bytes { return Page { items, next: number } }
    item = show(number, row)
    bytes += json.encode(item).size
    items.push(item)
  }

  Page { items, next: none }
}

test "a page ends at its limit, or once it's large" {
  rows: List<(Size, Size)> = [(3, 600_000), (5, 600_000), (8, 1)]
  expect page_of(rows, 3, (_, size) => size) == Page { items: [600_000, 600_000, 1], next: none }
  expect page_of(rows, 1, (_, size) => size).next == 5
  expect page_of(rows, 3, (_, size) => "a".repeat(size)).next == 8
}
