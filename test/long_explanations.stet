// Gives one work the longest explanation that a draft can hold, on the built server. Whatever can
// be released has to be readable afterward.
import web
import ./client { NewDecision, NewRecord, add_records, call, release, try_decide }

const work_size = 1_000
const decision_count = 10_000

// Fills the draft with decisions that split `part` off and merge it back with `other`. Returns how
// many it took.
fn fill_draft(api: web.Client, part: [Text], other: Str, reason: Str) -> Int {
  batch_size = if part.size == 1 { 500 } else { 50 }  // to fit in a request
  split = NewDecision { action: "split", records: part, reason }
  merge = NewDecision { action: "merge", records: [part[0], other], reason }
  batch = List.filled_by(batch_size, at => if at % 2 == 0 { split } else { merge })
  var taken = 0
  while try_decide(api, batch) { taken += batch_size }
  taken
}

// Releases the draft as the edition `number`, and reads the explanation of W1.
fn release_and_read(api: web.Client, number: Int) {
  release(api, 1)
  _ = call(api, "GET", "/works/W1/history?from={number}")
  _ = call(api, "GET", "/editions/{number}/changes")
}

fn main() {
  server = client.start()
  api = client.log_in()

  // Long keys that JSON has to escape make the largest reply. Short ones cost more memory than
  // text.
  short = List.filled_by(work_size / 2, at => "{at}")
  long = short.map(key => key.pad_end(200, '"'))
  keys = short + long
  add_records(api, 0, work_size, at => NewRecord { key: keys[at], title: "A paper" })
  merges =
    keys[1..].map(key => NewDecision { action: "merge", records: [keys[0], key], reason: "Same" })
  if not try_decide(api, merges) { panic("the merges were refused") }
  release_and_read(api, 1)

  _ = fill_draft(api, long, short[0], "Second thoughts")
  release_and_read(api, 2)
  _ = fill_draft(api, short, long[0], "Second thoughts")
  release_and_read(api, 3)

  // However long their keys and reasons are, decisions about one or two records all fit.
  taken = fill_draft(api, long[..1], long[1], "\u{1}".repeat(2_000))
  if taken != decision_count { panic("an ordinary draft was refused") }
  release_and_read(api, 4)

  // Only retitles can fill all of the 32 MB with text that JSON makes six times as long.
  text = "\u{1}".repeat(2_000)
  retitle = NewDecision { action: "retitle", records: [short[0]], title: text, reason: text }
  var retitles = 0
  while try_decide(api, List.filled(100, retitle)) { retitles += 100 }
  if retitles != 7_900 { panic("the draft didn't take 32 MB of retitles") }
  release_and_read(api, 5)

  client.stop(server)
}
