// Judges from titles, authors and years whether two records look like the same paper.
import json { Json }
import text_search
import unicode
import ./record { Record }

// These bound the work of one comparison. A difference past them is left for a curator to notice.
const compared_chars = 300
const compared_authors = 10
const compared_letters = 30  // of each word in a name

const least_title_percent = 80
const most_years_apart = 3  // A manuscript often comes a few years before its article.

// A record without its case, accents and punctuation.
pub type Profile { title: List<Char>, authors: List<Name>, year: Int? }

// The surname is only a guess, as in "ANN LEE" or "Li Wei", so the other words are kept too.
data Name { surname: List<Char>, words: List<List<Char>> }

pub fn Profile.new(record: Record) -> Profile {
  Profile {
    title: copy words_of(record.title).join(" ").char_list().first_items(compared_chars),
    authors: record.authors.first_items(compared_authors).filter_map(author => name_of(author)),
    year: record.year,
  }
}

// What a record can be looked up by. Common words can make a rare title, so that's a term too, and
// so is each of its halves, one of which a typo leaves whole.
pub fn terms(record: Record) -> Set<Text> {
  surnames = record.authors.first_items(compared_authors).filter_map(author => surname(author))
  words = words_of(record.title)
  half = words.size / 2
  phrases: List<Text> = [
    "title: {words.join(" ")}",
    "start: {words[..half].join(" ")}",
    "end: {words[half..].join(" ")}",
  ]

  Set.of(phrases + words + surnames)
}

fn words_of(text: Str) -> List<Text> {
  folded = text_search.fold(text)
  parts =
    unicode.split_where(folded, char => not (unicode.is_letter(char) or unicode.is_digit(char)))
  parts.filter_map(part => if part.is_empty() { none } else { copy part })
}

fn name_of(author: Str) -> Name? {
  Name {
    surname: letters_of(try surname(author)),
    words: name_words(with_surname(author)).map(word => letters_of(word)),
  }
}

fn letters_of(word: Str) -> List<Char> { copy word.char_list().first_items(compared_letters) }

// Finds "Smith" in "Jane A. Smith", "Smith, Jane", "Smith JA" or "Smith et al."
fn surname(author: Str) -> Text? {
  parts = unicode.words(with_surname(author)).filter(part => not name_words(part).is_empty())
  part = parts.last_where(it => not is_initials(it)) else try parts.first()
  name_words(part).pop()
}

// The start of a name, up to any comma or "et al."
fn with_surname(author: Str) -> Str {
  name = author.cut(',').0
  name[..name.lower_ascii().cut_text(" et al").0.size]
}

// Leaves out what's never a surname.
fn name_words(text: Str) -> List<Text> {
  words_of(text).filter(word => word.size > 1 and word is not "jr" | "sr")
}

fn is_initials(word: Str) -> Bool {
  letters = word.char_list().filter(char => unicode.is_letter(char))
  letters.size <= 3 and letters.all(letter => unicode.is_upper(letter))
}

// Why two records look alike. The authors or the years are left out if either record has none.
pub data Likeness is Json {
  score: Int,
  title_percent: Int,
  shared_authors: Int?,
  years_apart: Int?,
}

// Returns none unless the titles are close, and neither the authors nor the years disagree. The
// score is out of 100: 70 for the title, 20 for the authors and 10 for the year. It adds the work
// that it does to `steps`.
pub fn compare(a: Profile, b: Profile, edit steps: Int) -> Likeness? {
  years_apart: Int? = if a.year is some(first) and b.year is some(second) {
    (first - second).abs()
  } else {
    none
  }

  if years_apart is some(years) and years > most_years_apart { return none }

  fewer_authors = min(a.authors.size, b.authors.size)
  shared = min(shared_surnames(a, b, edit steps), shared_surnames(b, a, edit steps))
  if fewer_authors > 0 and shared == 0 { return none }

  longer = max(a.title.size, b.title.size)
  if longer == 0 { return none }
  most_edits = longer * (100 - least_title_percent) / 100
  edits = try edit_distance(a.title, b.title, most_edits, edit steps)
  title_percent = 100 * (longer - edits) / longer

  author_points = if fewer_authors > 0 { 20 * shared / fewer_authors } else { 0 }
  year_points = years_apart.map(years => 10 - 2 * years) else 0
  Likeness {
    score: 70 * title_percent / 100 + author_points + year_points,
    title_percent,
    shared_authors: if fewer_authors > 0 { shared } else { none },
    years_apart,
  }
}

fn shared_surnames(a: Profile, b: Profile, edit steps: Int) -> Int {
  a.authors.count(
    name => b.authors.any(
      other => name.has(other.surname, edit steps) or other.has(name.surname, edit steps)
    )
  )
}

// A word of five letters or more may have one typo.
fn Name.has(self, surname: [Char], edit steps: Int) -> Bool {
  @words.any(word => {
    typos = if max(word.size, surname.size) >= 5 { 1 } else { 0 }
    edit_distance(word, surname, typos, edit steps) is not none
  })
}

// How many characters have to be added, dropped, replaced or swapped with the next to turn one text
// into the other. Returns none if that's over `most`.
fn edit_distance(a: [Char], b: [Char], most: Int, edit steps: Int) -> Int? {
  steps += 1
  if (a.size - b.size).abs() > most { return none }
  if most == 0 {
    return if a == b { 0 } else { none }
  }

  // Each row has the distances from a prefix of a to every prefix of b.
  var row = List.filled_by(b.size + 1, at => Int(at)), above = copy row, two_above = copy row
  for i in 1..=a.size {
    swap(edit two_above, edit above)
    swap(edit above, edit row)
    steps += row.size
    row[0] = i
    for j in 1..=b.size {
      replaced = above[j - 1] + if a[i - 1] == b[j - 1] { 0 } else { 1 }
      row[j] = min(replaced, min(above[j], row[j - 1]) + 1)
      if i > 1 and j > 1 and a[i - 1] == b[j - 2] and a[i - 2] == b[j - 1] {
        row[j] = min(row[j], two_above[j - 2] + 1)
      }
    }

    if row.all(distance => distance > most) { return none }
  }

  if row[b.size] <= most { row[b.size] } else { none }
}
