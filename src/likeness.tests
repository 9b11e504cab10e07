import ./record { Author, Title, Year }
import ./samples

fn profile(title: Title, authors: List<Author>, year: Year?) -> Profile {
  Profile(samples.article(title, authors, year))
}

fn compared(a: Profile, b: Profile) -> Likeness? {
  var steps = 0
  compare(a, b, edit steps)
}

fn article() -> Profile {
  profile("On Formally Undecidable Propositions", ["Kurt Gödel", "Jane A. Smith"], 1931)
}

test "case, accents, punctuation and the form of a name make no difference" {
  other = profile("on formally-undecidable propositions.", ["Smith JA", "GODEL, K."], 1931)
  expect compared(article(), other)
    == Likeness { score: 100, title_percent: 100, shared_authors: 2, years_apart: 0 }
}

test "an early manuscript and a misspelled reference look like the article" {
  manuscript = profile("Formally Undecidable Propositions", ["K. Gödel"], 1928)
  expect compared(article(), manuscript)
    == Likeness { score: 87, title_percent: 91, shared_authors: 1, years_apart: 3 }
  expect compared(article(), profile("On formaly undecidible propostions", ["Goedel"], none))?.score
    == 83
  expect compared(article(), profile("On Formally Undecidable Propositions", [], none))?.score == 70
}

test "another title, other authors or a distant year is another paper" {
  title = "On Formally Undecidable Propositions"
  expect compared(article(), profile("On Computable Numbers", ["Kurt Gödel"], 1931)) is none
  expect compared(article(), profile(title, ["Kurt Turing", "Jane Doe"], 1931)) is none
  expect compared(article(), profile(title, ["Kurt Gödel"], each(1927, 1935))) is none
  expect compared(profile("?", [], none), profile("!", [], none)) is none
}

fn is_same_author(a: Author, b: Author) -> Bool {
  compared(profile("Terns", [a], none), profile("Terns", [b], none)) is not none
}

test "a short surname in capitals isn't mistaken for initials, nor a suffix for a surname" {
  expect is_same_author("Ann Lee", each<Author>("A. LEE", "ANN LEE", "Ann LEE", "Ann Lee Jr."))
}

// One person's name in each of the ways that a reference list might have it.
fn spellings(given: Str, family: Str) -> List<Author> {
  initial = given.first_bytes(1)
  forms: List<Text> = [
    "{given} {family}",
    "{given} {unicode.upper(family)}",
    "{family} {given}",
    "{family}, {given}",
    "{initial}. {family}",
    "{initial}.{family}",
    "{family} {initial}",
    "{family} {initial}.B.C.D.",
    "{family}\u{a0}{initial}{initial}",
  ]

  forms
    .flat_map(form => ["", " Jr.", " et al."].map(ending => "{form}{ending}"))
    .flat_map(name => [Author(name), Author(unicode.upper(name)), Author(unicode.lower(name))])
}

test "an author is recognized however the name is written, and isn't taken for another" {
  (given, family) = (each("Ann", "Amélie"), each("Li", "Lee", "Gödel", "Smith-Jones"))
  for name in spellings(given, family) {
    expect is_same_author(name, Author("{given} {family}"))
    expect not is_same_author(name, "A. Turing Jr.")
    expect not is_same_author(name, "TURING A. ET AL.")
  }
}

test "a surname of several words is recognized when they're run together" {
  words = each<List<Text>>(
    ["El", "Sayed"],
    ["García", "López"],
    ["St", "John"],
    ["O", "Day"],
    ["Mac", "An", "Ri"],
    ["Ortega", "y", "Gasset"],
  )

  apart = words.join(each(" ", "-", "\u{2010}", "'", "\u{a0}"))
  for name in spellings("Mona", apart) {
    expect is_same_author(name, Author("{words.join("")}, M."))
    expect is_same_author(Author("M. {words.join("")}"), name)

    // "MAC AN RI" reads as initials throughout, so its first word is taken for the surname.
    if words[0] == "Mac" and name == unicode.upper(name) { continue }
    expect not is_same_author(name, Author("{words[0]} Turing, A."))
  }
}

test "a surname in capitals is recognized whatever form the given names take" {
  family = each("LI", "KIM", "LÜ", "GO\u{308}Z", "ЦОЙ", "WANG")
  forms = ["Éunjeong", "Eun-Jeong", "eun jeong", "EUN JEONG", "EJ", "E.-J.", "E"]
  names = forms.flat_map(given => ["", ".", " Jr.", " et al.", ", et al."].map(ending => {
    Author("{given} {family}{ending}")
  }))

  for a in names {
    for b in names { expect is_same_author(a, b) }
    expect not is_same_author(a, "Emma XU")
  }
}

test "two surnames are only taken for one by a last word of two or three capitals" {
  for ending in [" JA", " JAB", " JA.", ", JA"] {
    expect is_same_author(Author("Smith{ending}"), Author("Stone{ending}"))
    expect not is_same_author(Author("Smith{ending}"), Author("Jones{ending}"))
  }

  for ending in [" J", " J.A.", ", Ja", ", JABC", " JA, Ph.D.", " JR.", " ET AL."] {
    expect not is_same_author(Author("Smith{ending}"), Author("Stone{ending}"))
  }
}

expect surname(each("Wei Li", "Li, Wei", "Li W", "LI W.", "W. Li", "Li et al.")) == "li"
expect surname(each("...", ", Wei")) is none

type Letter = a | b | c

fn plain_distance(a: [Char], b: [Char]) -> Int {
  if a.is_empty() or b.is_empty() { return a.size + b.size }
  replaced = plain_distance(a[1..], b[1..]) + if a[0] == b[0] { 0 } else { 1 }
  best = min(replaced, 1 + min(plain_distance(a[1..], b), plain_distance(a, b[1..])))
  can_swap = a.size > 1 and b.size > 1 and a[0] == b[1] and a[1] == b[0]
  if can_swap { min(best, 1 + plain_distance(a[2..], b[2..])) } else { best }
}

type Word = List<Letter> where it.size <= 6
type Most = Int where 0 <= it <= 6

test "the edit distance agrees with its definition" (first: Word, second: Word, most: Most) {
  (a, b) = (first.flat_map(it => it.name.char_list()), second.flat_map(it => it.name.char_list()))
  distance = plain_distance(a, b)
  var steps = 0
  expect edit_distance(a, b, most, edit steps)
    == if distance <= most { some(distance) } else { none }
}
