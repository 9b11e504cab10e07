import ./likeness { compared, profile }
import ./record { Author }

fn is_same_author(a: Author, b: Author) -> Bool {
  compared(profile("Terns", [a], none), profile("Terns", [b], none)) is not none
}

test "a short surname in capitals isn't mistaken for initials, nor a suffix for a surname" {
  expect is_same_author("Ann Lee", each<Author>("A. LEE", "ANN LEE", "Ann LEE", "Ann Lee Jr."))
}

// One person's name in each of the ways that a reference list might have it.
fn spellings(given: Str, family: Str) -> List<Author> {
  initial = given.first_bytes(1)
  forms: List<Text> = [
    "{given} {family}",
    "{given} {unicode.upper(family)}",
    "{family} {given}",
    "{family}, {given}",
    "{initial}. {family}",
    "{initial}.{family}",
    "{family} {initial}",
    "{family} {initial}.B.C.D.",
    "{family}\u{a0}{initial}{initial}",
  ]

  forms
    .flat_map(form => ["", " Jr.", " et al."].map(ending => "{form}{ending}"))
    .flat_map(name => [Author(name), Author(unicode.upper(name)), Author(unicode.lower(name))])
}

test "an author is recognized however the name is written, and isn't taken for another" {
  (given, family) = (each("Ann", "Amélie"), each("Li", "Lee", "Gödel", "Smith-Jones"))
  for name in spellings(given, family) {
    expect is_same_author(name, Author("{given} {family}"))
    expect not is_same_author(name, "A. Turing Jr.")
    expect not is_same_author(name, "TURING A. ET AL.")
  }
}

test "a surname of several words is recognized when they're run together" {
  words = each<List<Text>>(
    ["El", "Sayed"],
    ["García", "López"],
    ["St", "John"],
    ["O", "Day"],
    ["Mac", "An", "Ri"],
    ["Ortega", "y", "Gasset"],
  )

  apart = words.join(each(" ", "-", "\u{2010}", "'", "\u{a0}"))
  for name in spellings("Mona", apart) {
    expect is_same_author(name, Author("{words.join("")}, M."))
    expect is_same_author(Author("M. {words.join("")}"), name)

    // "MAC AN RI" reads as initials throughout, so its first word is taken for the surname.
    if words[0] == "Mac" and name == unicode.upper(name) { continue }
    expect not is_same_author(name, Author("{words[0]} Turing, A."))
  }
}

test "a surname in capitals is recognized whatever form the given names take" {
  family = each("LI", "KIM", "LÜ", "GO\u{308}Z", "ЦОЙ", "WANG")
  forms = ["Éunjeong", "Eun-Jeong", "eun jeong", "EUN JEONG", "EJ", "E.-J.", "E"]
  names = forms.flat_map(given => ["", ".", " Jr.", " et al.", ", et al."].map(ending => {
    Author("{given} {family}{ending}")
  }))

  for a in names {
    for b in names { expect is_same_author(a, b) }
    expect not is_same_author(a, "Emma XU")
  }
}

test "two surnames are only taken for one by a last word of two or three capitals" {
  for ending in [" JA", " JAB", " JA.", ", JA"] {
    expect is_same_author(Author("Smith{ending}"), Author("Stone{ending}"))
    expect not is_same_author(Author("Smith{ending}"), Author("Jones{ending}"))
  }

  for ending in [" J", " J.A.", ", Ja", ", JABC", " JA, Ph.D.", " JR.", " ET AL."] {
    expect not is_same_author(Author("Smith{ending}"), Author("Stone{ending}"))
  }
}

expect guess_surname(each("Wei Li", "Li, Wei", "Li W", "LI W.", "W. Li", "Li et al.")) == "li"
expect guess_surname(each("...", ", Wei")) is none
expect guess_surname(each("J.-A. Smith-Jones", "Smith-Jones J.-A.")) == "jones"
expect guess_surname("小明 王") == "王"

expect joinable_words("Z. Hu") == ["hu"] and joinable_words("O'Day, Z.") == ["o", "day"]

expect outline_of(each("Xiaoming LI", "XM LI Jr.", "Xu, LI et al.")) == "x li"
expect outline_of("Xiaoming Li") is none
