// Every list is sent a page at a time, in the same shape.
import json { Json }
import server/http

pub type PageSize = Int where 1 <= it <= 1_000

// Lists are in the order of some number, and `from` is the number to start at.
pub data Wanted is http.Query { from: Size = 0, limit: PageSize = 100 }

// `next` is the `from` of the following page. Only a Filling can make one, so each ends once it's
// large.
pub type Page<T> { pub readonly items: List<T>, pub readonly next: Size? }
pub Page<T: Json> is Json { writes_null = true }

// One work's explanation can list thousands of decisions, so a page also ends at this size.
const full_page_bytes = 1 << 20

// A page that's still taking items.
pub type Filling<T> { limit: PageSize, items: List<T>, bytes: Int }

pub fn Filling.new<T>(limit: PageSize) -> Filling<T> { Filling { limit, items: [], bytes: 0 } }

pub fn Filling.is_full(self) -> Bool { @items.size == @limit or @bytes >= full_page_bytes }

pub fn Filling.push<T: Json>(edit self, take item: T) {
  require not @is_full()

  @bytes += json.encode(item).size
  @items.push(item)
}

pub fn Filling.finish(take self, next: Size?) -> Page<T> { Page { items: take @items, next } }

// Makes a page from numbered rows. Pass more than `limit` of them, unless there are no more.
pub fn page_of<Row, T: Json>(
  rows: [(Size, Row)],
  limit: PageSize,
  show: fn(Size, Row) -> T,
) -> Page<T> {
  fill(rows, row => row.0, limit, ((number, row)) => show(number, row))
}

// The same, for items that are only loaded when they're shown.
pub fn page_of_numbers<T: Json>(numbers: [Size], limit: PageSize, show: fn(Size) -> T) -> Page<T> {
  fill(numbers, number => number, limit, number => show(number))
}

fn fill<Row, T: Json>(
  rows: [Row],
  number_of: fn(Row) -> Size,
  limit: PageSize,
  show: fn(Row) -> T,
) -> Page<T> {
  var page = Filling<T>(limit)
  for row in rows {
    if page.is_full() { return page.finish(next: number_of(row)) }
    page.push(show(row))
  }

  page.finish(next: none)
}

// Tries each position from `start` up to `end`, until it has found the rows of one page and the row
// after it. `row_at` returns none to skip a position.
pub fn find_rows<Row: Owned>(
  start: Size,
  end: Size,
  limit: PageSize,
  row_at: fn(Size) -> Row?,
) -> List<Row> {
  var rows = List<Row>()
  for at in start..end {
    rows.push(row_at(at) else continue)
    if rows.size > limit { break }
  }

  rows
}

test "a page ends at its limit, or once it's large" {
  rows: List<(Size, Size)> = [(3, 600_000), (5, 600_000), (8, 1)]
  expect page_of(rows, 3, (_, size) => size) == Page { items: [600_000, 600_000, 1], next: none }
  expect page_of(rows, 1, (_, size) => size).next == 5
  expect page_of(rows, 3, (_, size) => "a".repeat(size)).next == 8
}

test "no more rows are looked for than a page needs" {
  expect find_rows(3, 100, 2, at => if at % 2 == 0 { some(at) } else { none }) == [4, 6, 8]
  expect find_rows(3, each<Size>(0, 3), 2, at => some(at)).is_empty()
}
