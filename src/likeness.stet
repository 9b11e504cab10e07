// Scores how much two records look like the same paper, from their titles, authors and years.
import json { Json }
import ./names { Name }
import ./spelling { edit_distance }
import ./wording { compared_chars, Wording }

const least_title_percent = 80
const most_years_apart = 3  // A manuscript often comes a few years before its article.

// As much of a record as is compared. One is kept for every record in the index.
pub type Profile { title: ComparedTitle, authors: List<Name>, year: Int? }

pub fn Profile.new(take wording: Wording, year: Int?) -> Profile {
  Profile { title: ComparedTitle(wording), authors: take wording.authors, year }
}

// Why two records look alike. The authors or the years are left out if either record has none.
pub data Likeness is Json {
  score: Int,
  title_percent: Int,
  shared_authors: Int?,
  years_apart: Int?,
}

// Returns none unless the titles are close, and neither the authors nor the years disagree. The
// score is out of 100: 70 for the title, 20 for the authors and 10 for the year. It adds the work
// that it does to `steps`.
pub fn compare(a: Profile, b: Profile, edit steps: Int) -> Likeness? {
  years_apart: Int? = if a.year is some(first) and b.year is some(second) {
    (first - second).abs()
  } else {
    none
  }

  if years_apart is some(years) and years > most_years_apart { return none }

  fewer_authors = min(a.authors.size, b.authors.size)
  shared = min(shared_surnames(a, b, edit steps), shared_surnames(b, a, edit steps))
  if fewer_authors > 0 and shared == 0 { return none }

  title_percent = try a.title.percent_alike(b.title, edit steps)
  author_points = if fewer_authors > 0 { 20 * shared / fewer_authors } else { 0 }
  year_points = years_apart.map(years => 10 - 2 * years) else 0
  Likeness {
    score: 70 * title_percent / 100 + author_points + year_points,
    title_percent,
    shared_authors: if fewer_authors > 0 { shared } else { none },
    years_apart,
  }
}

fn shared_surnames(a: Profile, b: Profile, edit steps: Int) -> Int {
  a.authors.count(name => b.authors.any(other => name.shares_surname(other, edit steps)))
}

// A title is compared by its words, with a space between each two. But a letter that's lost between
// two marks of punctuation takes a space with it, and so is two edits. A title that's too short to
// be allowed two has a second try, by its letters alone, if it may be one without spaces.
type ComparedTitle { words: List<Char>, letters: List<Char> }

fn ComparedTitle.new(wording: Wording) -> ComparedTitle {
  words = copy wording.title_words.join(" ").char_list().first_items(compared_chars)
  is_short = most_edits(words.size) < 2
  ComparedTitle { words, letters: if is_short { wording.title_letters } else { [] } }
}

fn ComparedTitle.percent_alike(self, other: ComparedTitle, edit steps: Int) -> Int? {
  percent_alike(@words, other.words, edit steps)
    else percent_alike(@letters, other.letters, edit steps)
}

fn most_edits(size: Int) -> Int { size * (100 - least_title_percent) / 100 }

// Returns none unless the two are close.
fn percent_alike(a: [Char], b: [Char], edit steps: Int) -> Int? {
  longer = max(a.size, b.size)
  if longer == 0 { return none }
  edits = try edit_distance(a, b, most_edits(longer), edit steps)
  100 * (longer - edits) / longer
}
