// Times a reader's pages about a work that has 100 citing records, on the built server, where those
// are in works so large that they fill the index, and each cites all of the work's 1,000 records.
//
// Beside the scripts in test/ it takes two minutes, and its times are doubled. So run it alone, in
// an empty folder, after `stet build`:
//     PROGRAM=$project/tmp/main PORT=8091 URL=http://127.0.0.1:8091 stet run $project/slow/large_citers.stet
import /test/client { NewRecord, add_records, decide, expect_items, key, read_promptly, release }

const record_count = 100_000
const cited_size = 1_000
const citer_count = 100
const citer_size = (record_count - cited_size) / citer_count

// The cited work's records come first, and then each citing work's.
fn oldest_in_work(id: Int) -> Int {
  if id < cited_size { 0 } else { id - (id - cited_size) % citer_size }
}

// None is an article, so a work's title depends on all of its records.
fn record(id: Int) -> NewRecord {
  cites = List.filled_by(if id > 0 and oldest_in_work(id) == id { cited_size } else { 0 }, key)
  NewRecord { key: key(id), kind: "reference", title: "Paper {id}", cites }
}

fn main() {
  server = client.start()
  api = client.log_in()
  add_records(api, 0, record_count, record)

  // A draft holds 10,000 merges, so this takes ten editions.
  merged = List.filled_by(record_count, id => Int(id)).filter(id => oldest_in_work(id) != id)
  var works = record_count
  for batch in merged.chunks(10_000) {
    decide(api, batch.size, at => ("merge", [oldest_in_work(batch[at]), batch[at]]))
    works -= batch.size
    release(api, works)
  }

  expect_items(read_promptly(api, "/works/W1/citations"), citer_count)

  // Every citing work is split, and so is lost, and one of its parts is gained.
  decide(api, citer_count, at => ("split", [cited_size + at * citer_size + 1]))
  release(api, works + citer_count)
  page = read_promptly(api, "/works/W1/citation-changes")
  expect_items(page, citer_count)
  if page.at("items").item(0).at("leads_to").items().count() != 2 { panic("a part is missing") }

  client.stop(server)
}
