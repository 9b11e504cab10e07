// Finds the earlier records that a record may duplicate, without comparing it with all of them.
import ./grouping { Group, Grouping }
import ./likeness { Likeness, Profile }
import ./record { Record, RecordId }
import ./terms { Term }
import ./wording { Wording }

const max_candidates = 100
const steps_per_candidate = 100  // to find and load it

// The records so far, by the words and phrases of their titles and their authors' surnames.
pub type Finder {
  by_term: Map<Term, List<RecordId>>,
  profiles: Map<RecordId, Profile>,
  // The work done so far. A step takes about as long as a pair of letters.
  pub readonly steps: Int,
}

pub data Match { record: RecordId, likeness: Likeness }

pub fn Finder.new() -> Finder { Finder { by_term: Map(), profiles: Map(), steps: 0 } }

pub fn Finder.add(edit self, id: RecordId, record: Record) {
  wording = Wording(record)
  for term in terms.to_file(wording) { @by_term.get_or_insert(term, []).push(id) }
  @profiles[id] = Profile(wording, record.year)
}

// The closest record of each work that `record` looks like and could be merged with, best first.
pub fn Finder.matches(edit self, id: RecordId, record: Record, grouping: Grouping) -> List<Match> {
  wording = Wording(record)
  candidates = @candidates(terms.to_look_up(wording))
  profile = Profile(wording, record.year)
  var best = Map<Group, Match>()
  for candidate in candidates {
    @steps += steps_per_candidate
    found = likeness.compare(profile, @profiles[candidate], edit @steps) else continue
    work = grouping.group_of[candidate]
    if best.get(work) is some(other) and other.likeness.score >= found.score { continue }
    best[work] = Match { record: candidate, likeness: found }
  }

  best.values()
    .filter(it => grouping.merge_refusal(it.record, id) is none)
    .sorted_by(it => (-it.likeness.score, it.record))
}

// A rare term says more than a common one, so the records that share one come first.
fn Finder.candidates(self, sought: [Term]) -> List<RecordId> {
  known = sought.filter(term => @by_term.has(term))
  var found = Set<RecordId>()
  for term in known.sorted_by(term => @by_term[term].size) {
    for id in reverse @by_term[term] {
      if found.size == max_candidates { break }
      found.add(id)
    }
  }

  found.keys().sorted()
}
