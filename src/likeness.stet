// Judges from titles, authors and years whether two records look like the same paper.
import json { Json }
import unicode
import xxh
import ./names { Name }
import ./record { Record }
import ./spelling { edit_distance, folded_words, is_in_word }

// These bound the work of one comparison. A difference past them is left for a curator to notice.
const compared_chars = 300
const compared_authors = 10

const least_title_percent = 80
const most_years_apart = 3  // A manuscript often comes a few years before its article.

// A title without spaces is found despite any one typo, if it has this many characters.
const least_unspaced_chars = 10
const title_parts = 5  // Two titles that differ in only one of these are about 80% alike.

// A record without its case, accents and punctuation.
pub type Profile {
  title: List<Char>,
  short_letters: List<Char>,  // Its unspaced_letters, if the title is too short for two edits.
  authors: List<Name>,
  year: Int?,
  pub readonly terms: List<Term>,
}

// The hash of something that a record can be looked up by. A clash only costs a comparison.
pub type Term = u64

pub fn Profile.new(record: Record) -> Profile {
  var authors = List<Name>(), surnames = List<Text>()
  for author in record.authors.first_items(compared_authors) {
    found = names.guess_surname(author) else continue
    authors.push(Name(author, found))
    surnames.push(found)
  }

  (words, letters) = (folded_words(record.title), unspaced_letters(record.title))
  title = copy words.join(" ").char_list().first_items(compared_chars)
  Profile {
    terms: Set.of(gapped_terms(letters, letters.size) + word_terms(words, surnames)).keys(),
    short_letters: if most_edits(title.size) < 2 { letters } else { [] },
    title,
    authors,
    year: record.year,
  }
}

// The terms of titles that have a letter more or less than this one. They're only looked up.
pub fn near_terms(title: Str) -> List<Term> {
  letters = unspaced_letters(title)
  [-1, 1].flat_map(more => gapped_terms(letters, letters.size + more))
}

// Common words can make a rare title, so that's a term too, and so is each of its halves, one of
// which a typo leaves whole.
fn word_terms(words: List<Text>, surnames: List<Text>) -> List<Term> {
  half = words.size / 2
  phrases: List<Text> = [
    "title: {words.join(" ")}",
    "start: {words[..half].join(" ")}",
    "end: {words[half..].join(" ")}",
  ]

  (phrases + words + surnames).map(text => xxh.xxh64(text))
}

// A title of `size` letters with each of its parts left out in turn, so that one term has no typo.
// What follows the gap is counted from the end, which a missing or added letter doesn't shift.
fn gapped_terms(letters: [Char], size: Int) -> List<Term> {
  if letters.is_empty() { return [] }
  used = min(size, compared_chars)
  List.filled_by(title_parts, part => {
    var kept = List<u8>()
    kept.reserve(4 * used)
    for letter in letters.first_items(used * part / title_parts) { kept.put_le32(u32(Int(letter))) }
    for letter in letters.last_items(used - used * (part + 1) / title_parts) {
      kept.put_le32(u32(Int(letter)))
    }

    xxh.xxh64(kept, seed: u64(used * title_parts + part))
  })
}

// The letters and digits of a title without spaces, as in Chinese, and none of any other title. A
// typo may have added a space, or dropped a character. Only the case is folded, since
// `folded_words` would turn a mistaken "ß" into two mistakes.
fn unspaced_letters(title: Str) -> List<Char> {
  if unicode.words(title).size > 2 or title.char_count() < least_unspaced_chars - 1 { return [] }
  title.char_list().filter(is_in_word).map(unicode.fold_char)
}

// Why two records look alike. The authors or the years are left out if either record has none.
pub data Likeness is Json {
  score: Int,
  title_percent: Int,
  shared_authors: Int?,
  years_apart: Int?,
}

// Returns none unless the titles are close, and neither the authors nor the years disagree. The
// score is out of 100: 70 for the title, 20 for the authors and 10 for the year. It adds the work
// that it does to `steps`.
pub fn compare(a: Profile, b: Profile, edit steps: Int) -> Likeness? {
  years_apart: Int? = if a.year is some(first) and b.year is some(second) {
    (first - second).abs()
  } else {
    none
  }

  if years_apart is some(years) and years > most_years_apart { return none }

  fewer_authors = min(a.authors.size, b.authors.size)
  shared = min(shared_surnames(a, b, edit steps), shared_surnames(b, a, edit steps))
  if fewer_authors > 0 and shared == 0 { return none }

  // A letter lost between two marks of punctuation takes a space with it, and so is two edits.
  title_percent = percent_alike(a.title, b.title, edit steps)
    else try percent_alike(a.short_letters, b.short_letters, edit steps)

  author_points = if fewer_authors > 0 { 20 * shared / fewer_authors } else { 0 }
  year_points = years_apart.map(years => 10 - 2 * years) else 0
  Likeness {
    score: 70 * title_percent / 100 + author_points + year_points,
    title_percent,
    shared_authors: if fewer_authors > 0 { shared } else { none },
    years_apart,
  }
}

fn most_edits(size: Int) -> Int { size * (100 - least_title_percent) / 100 }

// Returns none unless the two are close.
fn percent_alike(a: [Char], b: [Char], edit steps: Int) -> Int? {
  longer = max(a.size, b.size)
  if longer == 0 { return none }
  edits = try edit_distance(a, b, most_edits(longer), edit steps)
  100 * (longer - edits) / longer
}

fn shared_surnames(a: Profile, b: Profile, edit steps: Int) -> Int {
  a.authors.count(name => b.authors.any(other => name.shares_surname(other, edit steps)))
}
