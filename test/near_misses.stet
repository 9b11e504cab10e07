// Asks the built server for suggestions among records that are slow to tell apart. None is a
// duplicate, so nothing but the work that it has done can end a page.
import random
import web
import ./client { NewRecord, add_records, call, key }

const record_count = 2_000

// The route's CPU limit. A busy server stops a page that needs more.
const longest_page = 30s

fn letters(count: Int, edit rng: random.Rng) -> Text {
  List.filled_by(count, _ => (10 + rng.below(26)).to_radix(36, 1)).join("")
}

// Adds the records from `first` on, and asks for a page from the middle of them.
fn suggest_promptly(api: web.Client, first: Int, record: fn(Int) -> NewRecord) {
  add_records(api, first, first + record_count, record, batch_size: 1_000)
  from = first + record_count / 2
  began = Clock.monotonic()
  page = call(api, "GET", "/draft/suggestions?from={from}")
  if Clock.monotonic() - began > longest_page { panic("the page took too long") }
  if page.at("items").items().count() > 0 { panic("different papers were suggested") }
  if page.at("next").opt_int() == from { panic("the page got nowhere") }
}

fn main() {
  server = client.start()
  api = client.log_in()
  var rng = random.new(1)

  // The authors' names are one long word, a few or many, which only differ near their ends.
  for at, word_count in [1, 9, 30] {
    start = "x".repeat(300 / word_count - 9)
    suggest_promptly(api, at * record_count, id => NewRecord {
      key: key(id),
      title: "Team{at} {letters(20, edit rng)}",
      authors: List.filled_by(10, _ => {
        List.filled_by(word_count, _ => start + letters(8, edit rng)).join(" ")
      }),
    })
  }

  // So do the titles of a series.
  series = "Report of the panel ".repeat(10)
  suggest_promptly(api, 3 * record_count, id => NewRecord {
    key: key(id),
    title: series + letters(100, edit rng),
  })

  client.stop(server)
}
