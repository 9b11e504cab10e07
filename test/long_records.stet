// Reads records that have the longest author lists through every route, on the built server.
// Together they're larger than a request's memory limit, so a route may only load what it shows.
import web
import ./client { NewRecord, add_records, call, decide, key, release }

const record_count = 1_000
const author_count = 10_000

fn read_all(api: web.Client, paths: [Url]) {
  for path in paths { _ = call(api, "GET", "{path}?limit=1000") }
}

fn main() {
  server = client.start()
  api = client.log_in()
  authors = List.filled_by(author_count, at => "A. Name{at}")
  add_records(
    api,
    0,
    record_count,
    id => NewRecord { key: key(id), title: "A new boson", authors },
    batch_size: 50,
  )

  // The last record cites the others, which are all one work.
  cites = List.filled_by(record_count, key)
  add_records(api, record_count, record_count + 1, id => NewRecord {
    key: key(id),
    title: "A review",
    cites,
  })

  decide(api, record_count - 1, at => ("merge", [0, at + 1]))
  read_all(api, ["/draft/records", "/draft/records/r0", "/draft/records/r1000", "/draft/decisions"])
  read_all(api, ["/draft/citations/r0", "/draft/citation-changes/r0"])
  release(api, 2)
  listed = call(api, "GET", "/works/W1").at("works").item(0).at("records")
  if listed.items().count() != record_count { panic("a record is missing") }

  // The second edition retires W1, by a decision that names nearly all of its records.
  decide(api, 1, _ => ("split", List.filled_by(record_count - 1, at => at + 1)))
  release(api, 3)
  read_all(api, ["/works", "/works/W1", "/works/W1/history", "/records/r0", "/records/r1000"])
  read_all(api, ["/works/W4/citations", "/works/W4/citation-changes"])
  for number in 1..=2 {
    read_all(api, ["/editions/{number}/changes", "/editions/{number}/decisions"])
  }

  client.stop(server)
}
