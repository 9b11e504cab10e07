import random
import ./record { Title }

fn titled(title: Title) -> Record {
  Record { key: "k", kind: :article, title, authors: [], year: none, cites: [] }
}

test "a duplicate is found among many records that share its common words" {
  var finder = Finder()
  finder.add(0, titled("A study of the migration of Arctic terns"))
  for id in 1..1_000 { finder.add(id, titled("A study of the number {id}")) }

  typo = titled("A study of the migraton of Artic terns")
  expect finder.matches(1_000, typo, Grouping(1_001)).map(it => it.record) == [0]
  expect finder.candidates(typo).size == max_candidates
}

test "a copy is found though each of its words is common" {
  var finder = Finder()
  finder.add(0, titled("Deep learning"))
  for id in 1..=200 { finder.add(id, titled("Learning about deep lake {id}")) }

  expect finder.matches(201, titled("Deep learning"), Grouping(202)).map(it => it.record) == [0]
}

test "among titles of only common words, each is found from a copy with a typo" (seed: u32) {
  words = ["arctic", "terns", "gulls", "nest", "migrate", "winter", "coast", "study"]
  var rng = random.new(seed), finder = Finder()
  titles = List.filled_by(500, _ => {
    List.filled_by(3 + rng.below(6), _ => words[rng.below(words.size)]).join(" ")
  })

  for id, title in titles { finder.add(id, titled(title)) }

  // The oldest are the hardest to find.
  for id, title in titles[..10] {
    at = rng.below(title.size)
    typo = if title[at] == ' ' { title } else { "{title[..at]}q{title[at + 1..]}" }
    expect finder.matches(500, titled(typo), Grouping(501)).any(it => it.record == id)
  }
}

test "each work is suggested once, and only if it could be merged" {
  var finder = Finder(), grouping = Grouping(5)
  for id, title in ["Arctic turns", "Arctic terns", "Arctic tern", "Arctic terns"] {
    finder.add(id, titled(title))
  }

  record = titled("Arctic terns")
  expect finder.matches(4, record, grouping).map(it => it.record) == [1, 3, 0, 2]
  grouping.merge(0, 1)
  grouping.merge(3, 4)
  grouping.declare_distinct(2, 3)
  expect finder.matches(4, record, grouping).map(it => it.record) == [1]
}
