import ./record { Author, Title, Year }
import ./samples

pub fn profile(title: Title, authors: List<Author>, year: Year?) -> Profile {
  Profile(Wording(samples.article(title, authors)), year)
}

pub fn compared(a: Profile, b: Profile) -> Likeness? {
  var steps = 0
  compare(a, b, edit steps)
}

fn article() -> Profile {
  profile("On Formally Undecidable Propositions", ["Kurt Gödel", "Jane A. Smith"], 1931)
}

test "case, accents, punctuation and the form of a name make no difference" {
  other = profile("on formally-undecidable propositions.", ["Smith JA", "GODEL, K."], 1931)
  expect compared(article(), other)
    == Likeness { score: 100, title_percent: 100, shared_authors: 2, years_apart: 0 }
}

test "an early manuscript and a misspelled reference look like the article" {
  manuscript = profile("Formally Undecidable Propositions", ["K. Gödel"], 1928)
  expect compared(article(), manuscript)
    == Likeness { score: 87, title_percent: 91, shared_authors: 1, years_apart: 3 }
  expect compared(article(), profile("On formaly undecidible propostions", ["Goedel"], none))?.score
    == 83
  expect compared(article(), profile("On Formally Undecidable Propositions", [], none))?.score == 70
}

test "another title, other authors or a distant year is another paper" {
  title = "On Formally Undecidable Propositions"
  expect compared(article(), profile("On Computable Numbers", ["Kurt Gödel"], 1931)) is none
  expect compared(article(), profile(title, ["Kurt Turing", "Jane Doe"], 1931)) is none
  expect compared(article(), profile(title, ["Kurt Gödel"], each(1927, 1935))) is none
  expect compared(profile("?", [], none), profile("!", [], none)) is none
}
