// Reads a full work whose records have the longest author lists, on the built server. Together
// they're larger than a request's memory limit.
import ./client { NewRecord, add_records, call, decide, key, release }

const record_count = 1_000
const author_count = 10_000

fn main() {
  server = client.start()
  api = client.log_in()
  authors = List.filled_by(author_count, at => "A. Name{at}")
  add_records(
    api,
    0,
    record_count,
    id => NewRecord { key: key(id), title: "A new boson", authors },
    batch_size: 50,
  )

  decide(api, record_count - 1, at => ("merge", [0, at + 1]))
  release(api, 1)
  listed = call(api, "GET", "/works/W1").at("works").item(0).at("records")
  if listed.items().count() != record_count { panic("a record is missing") }

  client.stop(server)
}
