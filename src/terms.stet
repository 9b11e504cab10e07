// The terms by which duplicates.stet finds the records that are worth comparing with one another.
import xxh
import ./wording { compared_chars, Wording }

const title_parts = 5  // Two titles that differ in only one of these are about 80% alike.

// The hash of something that a record can be looked up by. A clash only costs a comparison.
pub type Term = u64

// The terms that a record is filed under.
pub fn to_file(wording: Wording) -> List<Term> {
  letters = wording.title_letters
  Set.of(gapped_terms(letters, letters.size) + word_terms(wording.title_words, wording.surnames))
    .keys()
}

// The terms that its duplicates may be filed under. Those are its own, and those of a title that
// has a letter more or less.
pub fn to_look_up(wording: Wording) -> List<Term> {
  letters = wording.title_letters
  [-1, 1].flat_map(more => gapped_terms(letters, letters.size + more)) + to_file(wording)
}

// Common words can make a rare title, so that's a term too, and so is each of its halves, one of
// which a typo leaves whole.
fn word_terms(words: List<Text>, surnames: List<Text>) -> List<Term> {
  half = words.size / 2
  phrases: List<Text> = [
    "title: {words.join(" ")}",
    "start: {words[..half].join(" ")}",
    "end: {words[half..].join(" ")}",
  ]

  (phrases + words + surnames).map(text => xxh.xxh64(text))
}

// A title of `size` letters with each of its parts left out in turn, so that one term has no typo.
// What follows the gap is counted from the end, which a missing or added letter doesn't shift.
fn gapped_terms(letters: [Char], size: Int) -> List<Term> {
  if letters.is_empty() { return [] }
  used = min(size, compared_chars)
  List.filled_by(title_parts, part => {
    var kept = List<u8>()
    kept.reserve(4 * used)
    for letter in letters.first_items(used * part / title_parts) { kept.put_le32(u32(Int(letter))) }
    for letter in letters.last_items(used - used * (part + 1) / title_parts) {
      kept.put_le32(u32(Int(letter)))
    }

    xxh.xxh64(kept, seed: u64(used * title_parts + part))
  })
}
