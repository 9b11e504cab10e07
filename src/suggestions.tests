import ./record { Record }

test "pages that end early still reach every suggestion once" {
  var state = State {}
  for id in 0..6 {
    record = Record {
      key: "k{id}",
      kind: :article,
      title: "Terns",
      authors: [],
      year: none,
      cites: [],
    }

    state.records.insert(id, record)
  }

  (limit, max_comparisons) = (each(1, 2, 100), each(1, 4, 100))
  var keys = List<Text>(), next: Size? = 0
  while next is some(from) {
    page = find(state, Wanted { from, limit }, max_comparisons)
    expect page.items.size <= limit
    keys += page.items.map(it => copy it.record.key)
    next = page.next
  }

  expect keys == ["k1", "k2", "k3", "k4", "k5"]
}
