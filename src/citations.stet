// Counts citations. A work's count is the number of other works that refer to it.
import ./grouping { Group, Grouping }
import ./record { RecordId }

// Which records refer to which, in both directions.
pub type References {
  pub readonly cites: List<List<RecordId>>,
  pub readonly cited_by: List<List<RecordId>>,
}
  claim @cited_by.size == @cites.size
  claim every citing, targets in @cites {
    every cited in targets { cited < @cited_by.size and @cited_by[cited].has(citing) }
  }
  claim every cited, sources in @cited_by {
    every citing in sources { citing < @cites.size and @cites[citing].has(cited) }
  }

pub fn References.new(record_count: Size) -> References {
  References { cites: List.filled(record_count, []), cited_by: List.filled(record_count, []) }
}

// Makes room for more records, which cite nothing yet.
pub fn References.grow_to(edit self, record_count: Size) {
  require @cites.size <= record_count
  claim @cites.size == record_count
  claim every record, targets in @cites { targets == ((old @cites).get(record) else []) }

  @cites.grow_to(record_count, [])
  @cited_by.grow_to(record_count, [])
}

pub fn References.add(edit self, citing: RecordId, cited: RecordId) {
  claim @cites.size == (old @cites).size
  claim every record, targets in old @cites {
    @cites[record] == if record == citing { targets + [cited] } else { targets }
  }

  @cites[citing].push(cited)
  @cited_by[cited].push(citing)
}

pub fn References.add_all(edit self, citing: RecordId, cited: [RecordId]) {
  claim @cites.size == (old @cites).size
  claim every record, targets in old @cites {
    @cites[record] == if record == citing { targets + cited } else { targets }
  }

  for target in cited { @add(citing, target) }
}

// Whether some record of the work `from` refers to some record of the work `to`.
spec fn refers(references: References, grouping: Grouping, from: Int, to: Int) -> Bool {
  any citing, targets in references.cites {
    grouping.group_of[citing] == from and any cited in targets { grouping.group_of[cited] == to }
  }
}

// The works that count toward `work`. They're a set, so none counts twice.
pub fn References.citing_works(self, grouping: Grouping, work: Group) -> Set<Group> {
  require grouping.group_of.size == @cites.size
  claim not result.has(work)
  claim every other: Group {
    result.has(other) == (other != work and refers(self, grouping, other, work))
  }

  var works = Set<Group>()
  for done, cited in grouping.members[work] {
    invariant every other in works { other != work and refers(self, grouping, other, work) }
    invariant every at in 0..done {
      every citing in @cited_by[grouping.members[work][at]] {
        grouping.group_of[citing] == work or works.has(grouping.group_of[citing])
      }
    }

    for citing in @cited_by[cited] {
      if grouping.group_of[citing] != work { works.add(grouping.group_of[citing]) }
    }
  }

  works
}

// The records before `end` that refer to any of these, oldest first.
pub fn References.citing_records(self, records: [RecordId], end: RecordId) -> List<RecordId> {
  require end <= @cites.size
  claim result.strictly_sorted((a, b) => a < b)
  claim every citing: RecordId {
    result.has(citing) == (citing < end and any cited in records { @cites[citing].has(cited) })
  }

  var is_citing = List.filled(@cites.size, false)
  for done, cited in records {
    invariant every citing, marked in is_citing {
      marked == any at in 0..done { @cites[citing].has(records[at]) }
    }

    spec before = is_citing
    for seen, citing in @cited_by[cited] {
      invariant every other, marked in is_citing {
        marked == (before[other] or any at in 0..seen { @cited_by[cited][at] == other })
      }

      is_citing[citing] = true
    }
  }

  var found = List<RecordId>()
  for citing in 0..end {
    invariant every other: RecordId { found.has(other) == (other < citing and is_citing[other]) }

    if is_citing[citing] { found.push(citing) }
  }

  found
}

// The works that any of these records refer to, which may include their own.
pub fn References.cited_works(self, grouping: Grouping, records: [RecordId]) -> Set<Group> {
  var works = Set<Group>()
  for citing in records {
    for cited in @cites[citing] { works.add(grouping.group_of[cited]) }
  }

  works
}
