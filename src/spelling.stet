// Cuts a text into words, and counts the typos between two texts. Titles and names both need that.
import text_search
import unicode

pub fn is_in_word(char: Char) -> Bool { unicode.is_letter(char) or unicode.is_digit(char) }

// The runs of letters and digits, as they're written.
pub fn written_words(text: Str) -> List<Str> {
  var words = unicode.split_where(text, char => not is_in_word(char))
  words.retain(word => not word.is_empty())
  words
}

// The same, without case or accents.
pub fn folded_words(text: Str) -> List<Text> {
  written_words(text_search.fold(text)).map(word => copy word)
}

// How many characters have to be added, dropped, replaced or swapped with the next to turn one text
// into the other. Returns none if that's over `most`. It adds the work that it does to `steps`.
pub fn edit_distance(a: [Char], b: [Char], most: Int, edit steps: Int) -> Int? {
  steps += 1
  if (a.size - b.size).abs() > most { return none }
  if most == 0 {
    return if a == b { 0 } else { none }
  }

  // Each row has the distances from a prefix of a to every prefix of b.
  var row = List.filled_by(b.size + 1, at => Int(at)), above = copy row, two_above = copy row
  for i in 1..=a.size {
    swap(edit two_above, edit above)
    swap(edit above, edit row)
    steps += row.size
    row[0] = i
    for j in 1..=b.size {
      replaced = above[j - 1] + if a[i - 1] == b[j - 1] { 0 } else { 1 }
      row[j] = min(replaced, min(above[j], row[j - 1]) + 1)
      if i > 1 and j > 1 and a[i - 1] == b[j - 2] and a[i - 2] == b[j - 1] {
        row[j] = min(row[j], two_above[j - 2] + 1)
      }
    }

    if row.all(distance => distance > most) { return none }
  }

  if row[b.size] <= most { row[b.size] } else { none }
}
