import json
import ./record { Author, Title }
import ./samples { article }

test "pages that end early still reach every suggestion once" {
  var state = State {}
  for id in 0..6 { state.records.insert(id, article("Terns", key: "k{id}")) }

  (limit, max_steps) = (each(1, 2, 100), each(1, 500, steps_per_page))
  var keys = List<Text>(), next: Size? = 0
  while next is some(from) {
    page = find(state, Wanted { from, limit }, max_steps)
    expect page.items.size <= limit
    keys += page.items.map(it => copy it.record.key)
    next = page.next
  }

  expect keys == ["k1", "k2", "k3", "k4", "k5"]
}

// A large collaboration's papers have the same authors, and titles that differ by a word.
test "a page of suggestions ends once it's large" {
  var state = State {}
  authors = List.filled_by(1_000, at => Author("A. Name{at}"))
  for id in 0..30 {
    title = "A search for particle {id} in proton collisions"
    state.records.insert(id, article(title, authors, key: "k{id}"))
  }

  var found = 0, next: Size? = 0
  while next is some(from) {
    page = find(state, Wanted { from }, steps_per_page)
    expect json.encode(page).size < 2 << 20
    found += page.items.size
    next = page.next
  }

  expect found == 29
}

// The key and the likeness of each match for the last of these records.
fn matches_of_last(records: [Record]) -> List<(Text, Likeness)> {
  var state = State {}
  for id, record in records { state.records.insert(id, record) }
  page = find(state, Wanted { from: records.size - 1 }, steps_per_page)
  page.items.flat_map(item => item.matches.map(it => (copy it.record.key, it.likeness.value)))
}

test "a Chinese or Japanese title with one typo is suggested, whatever comes between" {
  terns = "北极燕鸥的迁徙路线与越冬地研究"
  (title, typo, percent) = each<(Title, Title, Int)>(
    (terns, "北极燕鸥的迁徙路线与越冬地研宄", 93),
    (terns, "北及燕鸥的迁徙路线与越冬地研究", 93),
    (terns, "北极燕鸥的迁路线与越冬地研究", 93),
    (terns, "北极燕鸥的迁徙的路线与越冬地研究", 93),
    ("キョクアジサシの渡りの経路について", "キョクアジサシの渡りの経路につい", 94),
  )

  reports = List.filled_by(2_000, at => article("第{at + 1}号海洋调查报告", [], 2020, "f{at + 1}"))
  reference = Record { ..article(typo, [], 2020, "b"), kind: :reference }
  found = matches_of_last([article(title, ["王小明"], 2020, "a")] + reports + [reference])
  expect found.map(it => (copy it.0, it.1.title_percent)) == [("a", percent)]
}

test "two titles of one word are compared, though they share no part" {
  (title, typo, percent) = each<(Title, Title, Int)>(
    ("Seabirds", "Seabrids", 87),
    ("北极燕鸥的迁徙路线与越冬地研究", "北及燕鸥的迁徒路线与越冬地研宄", 80),
  )

  found = matches_of_last([article(title, [], 2020, "a"), article(typo, [], 2020, "b")])
  expect found.map(it => it.1.title_percent) == [percent]
}

// The score and the shared authors of one title and year by each of these, whichever comes first.
fn suggested_for(a: List<Author>, b: List<Author>) -> List<(Int, Int?)> {
  records = [article("How terns migrate", a, 2020, "a"), article("How terns migrate", b, 2020, "b")]
  found = matches_of_last(records).map(it => it.1)
  expect matches_of_last(records.reversed()).map(it => it.1) == found
  found.map(it => (it.score, it.shared_authors))
}

test "a surname that lost a hyphen or a space doesn't hide a duplicate" {
  (a, b) = each<(Author, Author)>(
    ("El-Sayed, M.", "Elsayed, M."),
    ("Mona El Sayed", "Elsayed M"),
    ("De Silva, A.", "DeSilva, A."),
    ("van der Berg, J.", "Vanderberg, J."),
    ("山田 太郎", "山田太郎"),
  )

  expect suggested_for([a], [b]) == [(100, 1)]
}

test "names aren't taken for each other by their start, an initial or what follows a comma" {
  (a, b) = each<(Author, Author)>(
    ("De Silva, A.", "De Souza, A."),
    ("El-Sayed, M.", "El-Masri, M."),
    ("Wei Li", "Wei Lu"),
    ("Z. Hu", "Y. Zhu"),
    ("Li N", "Lin Y"),
    ("John, Son", "Johnson, A."),
  )

  expect suggested_for([a], [b]).is_empty()
}

test "a short surname in capitals doesn't hide a duplicate" {
  (a, b) = each<(Author, Author)>(
    ("Xiaoming LI", "Xiao-Ming LI"),
    ("Xiaoming LI", "XM LI"),
    ("Jaeho KIM", "Jae-Ho KIM"),
    ("Smith JA", "Stone JA"),
  )

  expect suggested_for([a], [b]) == [(100, 1)]
}

test "names that end in the same capitals have to begin alike too" {
  expect suggested_for(["Smith JA"], ["Jones JA"]).is_empty()
  expect suggested_for(["Robert LEE"], ["Bob LEE"]).is_empty()
}

test "a last word in capitals counts even after a comma" {
  expect suggested_for(["Ann Lee, MD"], ["Adam Smith, MD"]) == [(100, 1)]
  expect suggested_for(["Ann Lee, MD"], ["Bob Smith, MD"]).is_empty()
}

test "only the first ten authors are compared" {
  (lee, turing) = (Author("Ann Lee"), Author("Bob Turing"))
  expect suggested_for(["B. Turing"], List.filled(9, lee) + [turing]) == [(100, 1)]
  expect suggested_for(["B. Turing"], List.filled(10, lee) + [turing]).is_empty()
}

// The title's percent and the score of two records that have no authors or years.
fn suggested_by_title(a: Title, b: Title) -> List<(Int, Int)> {
  found = matches_of_last([article(a, key: "a"), article(b, key: "b")])
  found.map(it => (it.1.title_percent, it.1.score))
}

test "only the first 300 characters of a title are compared" {
  start = "terns ".repeat(50)
  expect suggested_by_title(start + "north ".repeat(50), start + "gulls ".repeat(50)) == [(100, 70)]
}

test "titles that punctuation leaves short are compared by their letters" {
  expect suggested_by_title("《北极》·鸥·《研究》", "《北极》··《研究》") == [(80, 56)]
}
