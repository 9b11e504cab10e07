// Judges from titles, authors and years whether two records look like the same paper.
import json { Json }
import text_search
import unicode
import xxh
import ./record { Record }

// These bound the work of one comparison. A difference past them is left for a curator to notice.
const compared_chars = 300
const compared_authors = 10
const compared_letters = 30  // of each word in a name

const most_joined_words = 3  // as in "Vanderberg"
const least_title_percent = 80
const most_years_apart = 3  // A manuscript often comes a few years before its article.

// A title without spaces is found despite any one typo, if it has this many characters.
const least_unspaced_chars = 10
const title_parts = 5  // Two titles that differ in only one of these are about 80% alike.

// A record without its case, accents and punctuation.
pub type Profile {
  title: List<Char>,
  short_letters: List<Char>,  // Its unspaced_letters, if the title is too short for two edits.
  authors: List<Name>,
  year: Int?,
  pub readonly terms: List<Term>,
}

// The hash of something that a record can be looked up by. A clash only costs a comparison.
pub type Term = u64

// The surname is only a guess, as in "ANN LEE" or "Li Wei", so the other words are kept too.
data Name {
  surname: List<Char>,
  letters: List<Char>,  // of all its words, run together
  bounds: List<Size>,   // where each word starts in those, and where the last one ends
  outline: Text?,
}

pub fn Profile.new(record: Record) -> Profile {
  var authors = List<Name>(), surnames = List<Text>()
  for author in record.authors.first_items(compared_authors) {
    found = surname(author) else continue
    authors.push(Name(author, found))
    surnames.push(found)
  }

  (words, letters) = (words_of(record.title), unspaced_letters(record.title))
  title = copy words.join(" ").char_list().first_items(compared_chars)
  Profile {
    terms: Set.of(gapped_terms(letters, letters.size) + word_terms(words, surnames)).keys(),
    short_letters: if most_edits(title.size) < 2 { letters } else { [] },
    title,
    authors,
    year: record.year,
  }
}

// The terms of titles that have a letter more or less than this one. They're only looked up.
pub fn near_terms(title: Str) -> List<Term> {
  letters = unspaced_letters(title)
  [-1, 1].flat_map(more => gapped_terms(letters, letters.size + more))
}

// Common words can make a rare title, so that's a term too, and so is each of its halves, one of
// which a typo leaves whole.
fn word_terms(words: List<Text>, surnames: List<Text>) -> List<Term> {
  half = words.size / 2
  phrases: List<Text> = [
    "title: {words.join(" ")}",
    "start: {words[..half].join(" ")}",
    "end: {words[half..].join(" ")}",
  ]

  (phrases + words + surnames).map(text => xxh.xxh64(text))
}

// A title of `size` letters with each of its parts left out in turn, so that one term has no typo.
// What follows the gap is counted from the end, which a missing or added letter doesn't shift.
fn gapped_terms(letters: [Char], size: Int) -> List<Term> {
  if letters.is_empty() { return [] }
  used = min(size, compared_chars)
  List.filled_by(title_parts, part => {
    var kept = List<u8>()
    kept.reserve(4 * used)
    for letter in letters.first_items(used * part / title_parts) { kept.put_le32(u32(Int(letter))) }
    for letter in letters.last_items(used - used * (part + 1) / title_parts) {
      kept.put_le32(u32(Int(letter)))
    }

    xxh.xxh64(kept, seed: u64(used * title_parts + part))
  })
}

// The letters and digits of a title without spaces, as in Chinese, and none of any other title. A
// typo may have added a space, or dropped a character. Only the case is folded, since `words_of`
// would turn a mistaken "ß" into two mistakes.
fn unspaced_letters(title: Str) -> List<Char> {
  if unicode.words(title).size > 2 or title.char_count() < least_unspaced_chars - 1 { return [] }
  title.char_list().filter(is_in_word).map(unicode.fold_char)
}

fn is_in_word(char: Char) -> Bool { unicode.is_letter(char) or unicode.is_digit(char) }

fn words_of(text: Str) -> List<Text> {
  folded = text_search.fold(text)
  parts = unicode.split_where(folded, char => not is_in_word(char))
  parts.filter_map(part => if part.is_empty() { none } else { copy part })
}

fn Name.new(author: Str, surname: Str) -> Name {
  var letters = List<Char>(), bounds: List<Size> = [0]
  for word in joinable_words(author) {
    letters.append(letters_of(word))
    bounds.push(letters.size)
  }

  Name { surname: letters_of(surname), letters, bounds, outline: outline_of(author) }
}

// A last word of two or three capitals may be a surname or initials, so it only counts together
// with the name's first letter. This is "x li" for both "Xiaoming LI" and "XM LI".
fn outline_of(author: Str) -> Text? {
  name = unicode.nfc(before_et_al(author))
  words = unicode.split_where(name, char => not is_in_word(char))
  last = try words.last_where(word => not word.is_empty() and not is_suffix(word.lower_ascii()))
  if not (2 <= last.char_count() <= 3 and last.char_list().all(unicode.is_upper)) { return none }
  "{try words_of(name).join("").char_list().first()} {text_search.fold(last)}"
}

// Keeps the O of "O'Day", but no initial at the end or before a full stop: "Z. Hu" isn't Zhu.
fn joinable_words(author: Str) -> List<Text> {
  var words = List<Text>()
  for piece in with_surname(author).split('.') {
    words.append(words_of(piece).filter(word => not is_suffix(word)))
    while words.last()?.size == 1 { _ = words.pop() }
  }

  words
}

fn letters_of(word: Str) -> List<Char> { copy word.char_list().first_items(compared_letters) }

// Finds "Smith" in "Jane A. Smith", "Smith, Jane", "Smith JA" or "Smith et al."
fn surname(author: Str) -> Text? {
  parts = unicode.words(with_surname(author)).filter(part => not name_words(part).is_empty())
  part = parts.last_where(it => not is_initials(it)) else try parts.first()
  name_words(part).pop()
}

// The start of a name, up to any comma or "et al."
fn with_surname(author: Str) -> Str { before_et_al(author.cut(',').0) }

fn before_et_al(name: Str) -> Str { name[..name.lower_ascii().cut_text(" et al").0.size] }

// Leaves out what's never a surname.
fn name_words(text: Str) -> List<Text> {
  words_of(text).filter(word => word.size > 1 and not is_suffix(word))
}

fn is_suffix(word: Str) -> Bool { word is "jr" | "sr" }

fn is_initials(word: Str) -> Bool {
  letters = word.char_list().filter(char => unicode.is_letter(char))
  letters.size <= 3 and letters.all(letter => unicode.is_upper(letter))
}

// Why two records look alike. The authors or the years are left out if either record has none.
pub data Likeness is Json {
  score: Int,
  title_percent: Int,
  shared_authors: Int?,
  years_apart: Int?,
}

// Returns none unless the titles are close, and neither the authors nor the years disagree. The
// score is out of 100: 70 for the title, 20 for the authors and 10 for the year. It adds the work
// that it does to `steps`.
pub fn compare(a: Profile, b: Profile, edit steps: Int) -> Likeness? {
  years_apart: Int? = if a.year is some(first) and b.year is some(second) {
    (first - second).abs()
  } else {
    none
  }

  if years_apart is some(years) and years > most_years_apart { return none }

  fewer_authors = min(a.authors.size, b.authors.size)
  shared = min(shared_surnames(a, b, edit steps), shared_surnames(b, a, edit steps))
  if fewer_authors > 0 and shared == 0 { return none }

  // A letter lost between two marks of punctuation takes a space with it, and so is two edits.
  title_percent = percent_alike(a.title, b.title, edit steps)
    else try percent_alike(a.short_letters, b.short_letters, edit steps)

  author_points = if fewer_authors > 0 { 20 * shared / fewer_authors } else { 0 }
  year_points = years_apart.map(years => 10 - 2 * years) else 0
  Likeness {
    score: 70 * title_percent / 100 + author_points + year_points,
    title_percent,
    shared_authors: if fewer_authors > 0 { shared } else { none },
    years_apart,
  }
}

fn most_edits(size: Int) -> Int { size * (100 - least_title_percent) / 100 }

// Returns none unless the two are close.
fn percent_alike(a: [Char], b: [Char], edit steps: Int) -> Int? {
  longer = max(a.size, b.size)
  if longer == 0 { return none }
  edits = try edit_distance(a, b, most_edits(longer), edit steps)
  100 * (longer - edits) / longer
}

fn shared_surnames(a: Profile, b: Profile, edit steps: Int) -> Int {
  a.authors.count(name => b.authors.any(other => name.shares_surname(other, edit steps)))
}

fn Name.shares_surname(self, other: Name, edit steps: Int) -> Bool {
  (@outline is not none and @outline == other.outline)
    or @has(other.surname, edit steps)
    or other.has(@surname, edit steps)
}

// Whether a word is this surname, or a few neighbouring ones are when they're run together. Five
// letters or more may have one typo.
fn Name.has(self, surname: [Char], edit steps: Int) -> Bool {
  for at, start in @bounds {
    for end in @bounds[at + 1..].first_items(most_joined_words) {
      word = @letters[start..end].first_items(compared_letters)
      typos = if max(word.size, surname.size) >= 5 { 1 } else { 0 }
      if edit_distance(word, surname, typos, edit steps) is not none { return true }
    }
  }

  false
}

// How many characters have to be added, dropped, replaced or swapped with the next to turn one text
// into the other. Returns none if that's over `most`.
fn edit_distance(a: [Char], b: [Char], most: Int, edit steps: Int) -> Int? {
  steps += 1
  if (a.size - b.size).abs() > most { return none }
  if most == 0 {
    return if a == b { 0 } else { none }
  }

  // Each row has the distances from a prefix of a to every prefix of b.
  var row = List.filled_by(b.size + 1, at => Int(at)), above = copy row, two_above = copy row
  for i in 1..=a.size {
    swap(edit two_above, edit above)
    swap(edit above, edit row)
    steps += row.size
    row[0] = i
    for j in 1..=b.size {
      replaced = above[j - 1] + if a[i - 1] == b[j - 1] { 0 } else { 1 }
      row[j] = min(replaced, min(above[j], row[j - 1]) + 1)
      if i > 1 and j > 1 and a[i - 1] == b[j - 2] and a[i - 2] == b[j - 1] {
        row[j] = min(row[j], two_above[j - 2] + 1)
      }
    }

    if row.all(distance => distance > most) { return none }
  }

  if row[b.size] <= most { row[b.size] } else { none }
}
