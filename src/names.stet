// Reads an author's name, and judges whether two names share a surname.
//
// Nothing says which word is the surname, so a name is read in three ways, which need different
// things from how it's written. All three cut it into words as spelling.stet does.
// - `guess_surname` needs its spaces, to tell the initials "J.-A." from the surname "Smith-Jones".
// - `joinable_words` needs its full stops, to tell the initial in "Z. Hu" from the O of "O'Day".
// - `outline_of` needs its capitals, and is the only one that reads past a comma.
import text_search
import unicode
import ./spelling { edit_distance, folded_words, written_words }

const compared_letters = 30  // of each word, which bounds the work of one comparison
const most_joined_words = 3  // as in "Vanderberg"

// The surname is only a guess, as in "ANN LEE" or "Li Wei", so the other words are kept too.
pub type Name {
  surname: List<Char>,
  letters: List<Char>,  // of all its joinable words, run together
  bounds: List<Size>,   // where each word starts in those, and where the last one ends
  outline: Text?,
}

// `surname` is what `guess_surname` found in this name.
pub fn Name.new(author: Str, surname: Str) -> Name {
  var letters = List<Char>(), bounds: List<Size> = [0]
  for word in joinable_words(author) {
    letters.append(letters_of(word))
    bounds.push(letters.size)
  }

  Name { surname: letters_of(surname), letters, bounds, outline: outline_of(author) }
}

fn letters_of(word: Str) -> List<Char> { copy word.char_list().first_items(compared_letters) }

// Adds the work that it does to `steps`.
pub fn Name.shares_surname(self, other: Name, edit steps: Int) -> Bool {
  (@outline is not none and @outline == other.outline)
    or @has_word_like(other.surname, edit steps)
    or other.has_word_like(@surname, edit steps)
}

// Whether a word is this surname, or a few neighbouring ones are when they're run together. Five
// letters or more may have one typo.
fn Name.has_word_like(self, surname: [Char], edit steps: Int) -> Bool {
  for at, start in @bounds {
    for end in @bounds[at + 1..].first_items(most_joined_words) {
      word = @letters[start..end].first_items(compared_letters)
      typos = if max(word.size, surname.size) >= 5 { 1 } else { 0 }
      if edit_distance(word, surname, typos, edit steps) is not none { return true }
    }
  }

  false
}

// Finds "smith" in "Jane A. Smith", "Smith, Jane", "Smith JA" or "Smith et al."
pub fn guess_surname(author: Str) -> Text? {
  parts = unicode.words(before_comma_or_et_al(author)).filter(it => surname_in(it) is not none)
  surname_in(parts.last_where(it => not looks_like_initials(it)) else try parts.first())
}

// The last word that could be a surname, in a part of a name that has no spaces.
fn surname_in(part: Str) -> Text? {
  var words = name_words(part)
  words.retain(word => not is_initial(word))
  words.pop()
}

fn looks_like_initials(part: Str) -> Bool {
  letters = part.char_list().filter(char => unicode.is_letter(char))
  letters.size <= 3 and letters.all(letter => unicode.is_upper(letter))
}

// The words that may be run together, which leaves out an initial at the end or before a full stop.
fn joinable_words(author: Str) -> List<Text> {
  var words = List<Text>()
  for piece in before_comma_or_et_al(author).split('.') {
    words.append(name_words(piece))
    while words.last() is some(last) and is_initial(last) { _ = words.pop() }
  }

  words
}

// A last word of two or three capitals may be a surname or initials, so it only counts together
// with the name's first letter. This is "x li" for both "Xiaoming LI" and "XM LI".
fn outline_of(author: Str) -> Text? {
  name = unicode.nfc(before_et_al(author))  // so that an accent doesn't cut a written word in two
  last = try written_words(name).last_where(word => not is_suffix(word.lower_ascii()))
  if not (2 <= last.char_count() <= 3 and last.char_list().all(unicode.is_upper)) { return none }
  "{try folded_words(name).join("").char_list().first()} {text_search.fold(last)}"
}

fn name_words(text: Str) -> List<Text> {
  var words = folded_words(text)
  words.retain(word => not is_suffix(word))
  words
}

fn is_suffix(word: Str) -> Bool { word is "jr" | "sr" }

// This counts bytes, since one character of another script, such as "王", can be a whole surname.
fn is_initial(word: Str) -> Bool { word.size == 1 }

// What follows a comma is given names or a degree, and never the surname.
fn before_comma_or_et_al(author: Str) -> Str { before_et_al(author.cut(',').0) }

fn before_et_al(name: Str) -> Str { name[..name.lower_ascii().cut_text(" et al").0.size] }
