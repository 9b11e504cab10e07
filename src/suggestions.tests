import json
import ./record { Author }

test "pages that end early still reach every suggestion once" {
  var state = State {}
  for id in 0..6 {
    record = Record {
      key: "k{id}",
      kind: :article,
      title: "Terns",
      authors: [],
      year: none,
      cites: [],
    }

    state.records.insert(id, record)
  }

  (limit, max_steps) = (each(1, 2, 100), each(1, 500, steps_per_page))
  var keys = List<Text>(), next: Size? = 0
  while next is some(from) {
    page = find(state, Wanted { from, limit }, max_steps)
    expect page.items.size <= limit
    keys += page.items.map(it => copy it.record.key)
    next = page.next
  }

  expect keys == ["k1", "k2", "k3", "k4", "k5"]
}

// A large collaboration's papers have the same authors, and titles that differ by a word.
test "a page of suggestions ends once it's large" {
  var state = State {}
  authors = List.filled_by(1_000, at => Author("A. Name{at}"))
  for id in 0..30 {
    title = "A search for particle {id} in proton collisions"
    state.records.insert(id, Record {
      key: "k{id}",
      kind: :article,
      title,
      authors,
      year: none,
      cites: [],
    })
  }

  var found = 0, next: Size? = 0
  while next is some(from) {
    page = find(state, Wanted { from }, steps_per_page)
    expect json.encode(page).size < 2 << 20
    found += page.items.size
    next = page.next
  }

  expect found == 29
}
