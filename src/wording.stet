// Reads a record's title and authors without their case, accents and punctuation. terms.stet looks
// a record up by that wording, and likeness.stet compares it.
import unicode
import ./names { Name }
import ./record { Record }
import ./spelling

// These bound the work of one comparison. A difference past them is left for a curator to notice.
pub const compared_chars = 300
const compared_authors = 10

// A title without spaces is found despite any one typo, if it has this many characters.
const least_unspaced_chars = 10

pub data Wording {
  title_words: List<Text>,
  title_letters: List<Char>,  // Empty unless the title `may_be_unspaced`.
  authors: List<Name>,        // Just those in which a surname was found.
  surnames: List<Text>,
}

pub fn Wording.new(record: Record) -> Wording {
  var authors = List<Name>(), surnames = List<Text>()
  for author in record.authors.first_items(compared_authors) {
    surname = names.guess_surname(author) else continue
    authors.push(Name(author, surname))
    surnames.push(surname)
  }

  Wording {
    title_words: spelling.folded_words(record.title),
    title_letters: if may_be_unspaced(record.title) { letters_of(record.title) } else { [] },
    authors,
    surnames,
  }
}

// Whether this is a title without spaces, as in Chinese, or could be one with a typo. That may have
// added a space, and so made two words of it, or dropped a character.
fn may_be_unspaced(title: Str) -> Bool {
  unicode.words(title).size <= 2 and title.char_count() >= least_unspaced_chars - 1
}

// Its letters and digits. Only the case is folded, since `folded_words` would turn a mistaken "ß"
// into two mistakes.
fn letters_of(title: Str) -> List<Char> {
  title.char_list().filter(spelling.is_in_word).map(unicode.fold_char)
}
