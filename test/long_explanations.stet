// Gives one work the longest explanation that a draft can hold, on the built server. Whatever can
// be released has to be readable afterward.
import web
import ./client { NewDecision, NewRecord, add_records, call, release, try_decide }

const work_size = 1_000

fn decision(action: Str, records: [Text]) -> NewDecision {
  NewDecision { action, records, reason: "Second thoughts" }
}

// Releases the draft as the edition `number`, and reads the explanation of W1.
fn release_and_read(api: web.Client, number: Int) {
  release(api, 1)
  _ = call(api, "GET", "/works/W1/history?from={number}")
  _ = call(api, "GET", "/editions/{number}/changes")
}

fn main() {
  server = client.start()
  api = client.log_in()
  keys = List.filled_by(work_size, at => "r{at}".pad_end(200, 'k'))
  add_records(api, 0, work_size, at => NewRecord { key: keys[at], title: "A paper" })
  merges = keys[1..].map(key => decision("merge", [keys[0], key]))
  if not try_decide(api, merges) { panic("the merges were refused") }
  release_and_read(api, 1)

  // Nearly all of the work is split off and put back, again and again.
  round = [decision("split", keys[1..]), decision("merge", keys[..2])]
  for _ in 0..30 {
    if not try_decide(api, List.filled_by(60, at => round[at % 2])) { break }
  }

  release_and_read(api, 2)
  client.stop(server)
}
