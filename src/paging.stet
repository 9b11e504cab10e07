// Every list is sent a page at a time, in the same shape.
import json { Json }
import server/http

pub type PageSize = Int where 1 <= it <= 1_000

// Lists are in the order of some number, and `from` is the number to start at.
pub data Wanted is http.Query { from: Size = 0, limit: PageSize = 100 }

// `next` is the `from` of the following page.
pub data Page<T> { items: List<T>, next: Size? }
pub Page<T: Json> is Json { writes_null = true }

// Makes a page from numbered rows, of which there should be one more than `limit` unless they ran
// out.
pub fn page_of<Row, T>(rows: [(Size, Row)], limit: PageSize, show: fn(Size, Row) -> T) -> Page<T> {
  Page {
    items: rows.first_items(limit).map(((number, row)) => show(number, row)),
    next: if rows.size > limit { rows[limit].0 } else { none },
  }
}
