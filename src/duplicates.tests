import random
import ./record { Title }
import ./samples { article }

test "a duplicate is found among many records that share its common words" {
  var finder = Finder()
  finder.add(0, article("A study of the migration of Arctic terns"))
  for id in 1..1_000 { finder.add(id, article("A study of the number {id}")) }

  typo = article("A study of the migraton of Artic terns")
  expect finder.matches(1_000, typo, Grouping(1_001)).map(it => it.record) == [0]
  expect finder.candidates(terms.to_file(Wording(typo))).size == max_candidates
}

test "a copy is found though each of its words is common" {
  var finder = Finder()
  finder.add(0, article("Deep learning"))
  for id in 1..=200 { finder.add(id, article("Learning about deep lake {id}")) }

  expect finder.matches(201, article("Deep learning"), Grouping(202)).map(it => it.record) == [0]
}

test "among titles of only common words, each is found from a copy with a typo" (seed: u32) {
  words = ["arctic", "terns", "gulls", "nest", "migrate", "winter", "coast", "study"]
  var rng = random.new(seed), finder = Finder()
  titles = List.filled_by(500, _ => {
    List.filled_by(3 + rng.below(6), _ => words[rng.below(words.size)]).join(" ")
  })

  for id, title in titles { finder.add(id, article(title)) }

  // The oldest are the hardest to find.
  for id, title in titles[..10] {
    at = rng.below(title.size)
    typo = if title[at] == ' ' { title } else { "{title[..at]}q{title[at + 1..]}" }
    expect finder.matches(500, article(typo), Grouping(501)).any(it => it.record == id)
  }
}

// Each is some of a script's letters, and what else its titles have between them.
const scripts: List<(Text, Text)> = [
  ("北极燕鸥的迁徙路线与越冬地研究海洋调查报告", "，：《》。"),
  ("キョクアジサシの渡り経路について", "・「」、"),
  ("การอพยของนกวลโ", "\u{e48}\u{e31}"),
  ("Straßenverkhodugäö", ""),
]

fn drawn_from(chars: Str, count: Int, edit rng: random.Rng) -> List<Char> {
  all = chars.char_list()
  List.filled_by(count, _ => all[rng.below(all.size)])
}

fn written(chars: [Char]) -> Record { article(Title(chars.map(char => "{char}").join(""))) }

// The title with each of its characters in turn wrong, missing or added.
fn typos_of(title: [Char], strays: Str, edit rng: random.Rng) -> List<List<Char>> {
  var typos = List<List<Char>>()
  for at in 0..=title.size {
    (start, stray) = (copy title[..at], drawn_from(strays, 1, edit rng))
    typos.push(start + stray + copy title[at..])
    if at == title.size { break }
    typos.push(start + stray + copy title[at + 1..])
    typos.push(start + copy title[at + 1..])
  }

  typos
}

test "a title without spaces is found with any one typo, among thousands" (seed: u32) {
  set_time_limit(5m)
  var rng = random.new(seed), finder = Finder()
  (letters, marks) = scripts[rng.below(scripts.size)]
  size = 10 + rng.below(1 + rng.below(20))
  var title = drawn_from(letters, size, edit rng)
  if not marks.is_empty() {
    for mark in drawn_from(marks, rng.below(5), edit rng) { title[rng.below(size)] = mark }
  }

  // Either the title or its typo may be the earlier one.
  typos = typos_of(title, "{letters}{marks}   ", edit rng)
  finder.add(0, written(title))
  for id in 1..10 { finder.add(id, written(typos[rng.below(typos.size)])) }

  // Half of each of the others is the same as the title, as a field's stock phrases are.
  for id in 10..2_000 {
    (at, unlike) = (rng.below(size / 2 + 1), drawn_from("甲乙丙丁戊己庚辛", size / 2, edit rng))
    finder.add(id, written((copy title[..at]) + unlike + copy title[at + size / 2..]))
  }

  works = Grouping(2_001)
  expect finder.matches(2_000, written(title), works).count(it => it.record < 10) == 10
  for typo in typos {
    expect finder.matches(2_000, written(typo), works).any(it => it.record == 0)
  }
}

test "each work is suggested once, and only if it could be merged" {
  var finder = Finder(), grouping = Grouping(5)
  for id, title in ["Arctic turns", "Arctic terns", "Arctic tern", "Arctic terns"] {
    finder.add(id, article(title))
  }

  record = article("Arctic terns")
  expect finder.matches(4, record, grouping).map(it => it.record) == [1, 3, 0, 2]
  grouping.merge(0, 1)
  grouping.merge(3, 4)
  grouping.declare_distinct(2, 3)
  expect finder.matches(4, record, grouping).map(it => it.record) == [1]
}
