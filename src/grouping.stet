// Which records are the same work, which must be kept apart, and which are marked as retracted.
import ./record { RecordId }

pub const max_work_size = 1_000

// Stands for a work within one Grouping. It isn't the identifier that readers see.
pub type Group = Size

pub type Grouping {
  pub readonly group_of: List<Group>,                // by record
  pub readonly members: List<List<RecordId>>,        // by group, and empty once it's merged away
  pub readonly distinct_from: List<List<RecordId>>,  // by record
  pub readonly retracted: Set<RecordId>,
}
  claim @distinct_from.size == @group_of.size
  // `group_of` and `members` agree.
  claim every record, group in @group_of { group < @members.size and @members[group].has(record) }
  claim every group, records in @members {
    every record in records { record < @group_of.size and @group_of[record] == group }
  }
  // No work lists a record twice, so the size of a list is the size of its work.
  claim every records in @members { records.all_distinct(record => record) }
  // A declaration is listed under both of its records.
  claim every record, others in @distinct_from {
    every other in others {
      other < @distinct_from.size and @distinct_from[other].has(record)
    }
  }
  // Records declared distinct are never in one work.
  claim every record, others in @distinct_from {
    every other in others { @group_of[other] != @group_of[record] }
  }

pub type Refusal =
  | same_work
  | declared_distinct(RecordId, RecordId)
  | work_too_large
  | not_one_work
  | nothing_left
  | already_distinct
  | already_retracted
  | not_retracted

// Each record starts as a work of its own.
pub fn Grouping.new(record_count: Size) -> Grouping {
  Grouping {
    group_of: List.filled_by(record_count, record => record),
    members: List.filled_by(record_count, record => [record]),
    distinct_from: List.filled(record_count, []),
    retracted: Set(),
  }
}

// The records of the work that `record` is in.
pub fn Grouping.work_of(self, record: RecordId) -> [RecordId] { @members[@group_of[record]] }

// The works that have a record which is marked as retracted.
pub fn Grouping.retracted_works(self) -> Set<Group> {
  claim every group: Group {
    result.has(group) == any record in @retracted { @group_of.get(record) == group }
  }

  Set.of(@retracted.keys().map(record => @group_of[record]))
}

// Finds two records that were declared distinct, one in each group.
fn Grouping.distinct_pair(self, first: Group, second: Group) -> (RecordId, RecordId)? {
  claim match result {
    some((a, b)) => @group_of[a] == first and @group_of[b] == second and @distinct_from[b].has(a)
    none => every b in @members[second] {
      every a in @distinct_from[b] { @group_of[a] != first }
    }
  }

  for b in @members[second] {
    for a in @distinct_from[b] {
      if @group_of[a] == first { return (a, b) }
    }
  }

  none
}

pub spec fn Grouping.may_merge(self, a: RecordId, b: RecordId) -> Bool {
  @group_of[a] != @group_of[b]
    and @work_of(a).size + @work_of(b).size <= max_work_size
    and every x in @work_of(a) {
      every y in @work_of(b) { not @distinct_from[y].has(x) }
    }
}

// Says why the works of these two records can't be merged, or returns none if they can.
pub fn Grouping.merge_refusal(self, a: RecordId, b: RecordId) -> Refusal? {
  claim (result is none) == @may_merge(a, b)

  (first, second) = (@group_of[a], @group_of[b])
  if first == second { return :same_work }
  if @distinct_pair(first, second) is some((x, y)) { return :declared_distinct(x, y) }
  if @members[first].size + @members[second].size > max_work_size { return :work_too_large }
  none
}

// Joins the whole of a's work with the whole of b's.
pub fn Grouping.merge(edit self, a: RecordId, b: RecordId) {
  claim succeeds == (old self).may_merge(a, b)
  claim if fails { identical(self, old self) }
  claim @distinct_from == old @distinct_from and @retracted == old @retracted
  claim if succeeds {
    every record, group in old @group_of {
      @group_of[record] == if group == (old @group_of)[b] { (old @group_of)[a] } else { group }
    }
  }

  if @merge_refusal(a, b) is some(refusal) { fail refusal }
  (kept, emptied) = (@group_of[a], @group_of[b])
  moved = replace(edit @members[emptied], [])
  relabel(edit @group_of, moved, kept)
  @members[kept].append(moved)
}

// The records are all in one work, which has some other record too.
pub spec fn Grouping.may_split(self, records: [RecordId]) -> Bool {
  records.size > 0
    and (every record in records { @work_of(records[0]).has(record) })
    and any other in @work_of(records[0]) { not records.has(other) }
}

// Moves some of one work's records into a work of their own.
pub fn Grouping.split(edit self, records: [RecordId]) {
  claim succeeds == (old self).may_split(records)
  claim if fails { identical(self, old self) }
  claim @distinct_from == old @distinct_from and @retracted == old @retracted
  claim if succeeds {
    every record, group in old @group_of {
      @group_of[record] == if records.has(record) { (old @members).size } else { group }
    }
  }

  group = @group_of[records.first() else fail Refusal.not_one_work]
  if records.any(record => @group_of[record] != group) { fail Refusal.not_one_work }
  leaving = Set.of(records)
  moved = @members[group].filter(record => leaving.has(record))
  staying = @members[group].filter(record => not leaving.has(record))
  if staying.is_empty() { fail Refusal.nothing_left }

  relabel(edit @group_of, moved, @members.size)
  @members[group] = staying
  @members.push(moved)
}

fn relabel(edit group_of: List<Group>, records: [RecordId], group: Group) {
  claim group_of.size == (old group_of).size
  claim every record, now in group_of {
    now == if records.has(record) { group } else { (old group_of)[record] }
  }

  for record in records { group_of[record] = group }
}

pub spec fn Grouping.may_declare_distinct(self, a: RecordId, b: RecordId) -> Bool {
  not @work_of(a).has(b) and not @distinct_from[b].has(a)
}

pub fn Grouping.declare_distinct(edit self, a: RecordId, b: RecordId) {
  claim succeeds == (old self).may_declare_distinct(a, b)
  claim if fails { identical(self, old self) } else { @distinct_from[a].has(b) }
  claim @group_of == old @group_of and @members == old @members and @retracted == old @retracted
  claim every record, others in old @distinct_from {
    every other in others { @distinct_from[record].has(other) }
  }

  // No other pair is declared distinct.
  claim every record, others in @distinct_from {
    every other in others {
      (old @distinct_from)[record].has(other)
        or (record == a and other == b)
        or (record == b and other == a)
    }
  }

  if @group_of[a] == @group_of[b] { fail Refusal.same_work }
  if @distinct_from[a].has(b) { fail Refusal.already_distinct }
  @distinct_from[a].push(b)
  @distinct_from[b].push(a)
}

// The mark is on a record, so after a split it only stays on the work that has that record.
pub fn Grouping.retract(edit self, record: RecordId) {
  claim succeeds == not (old @retracted).has(record)
  claim every other: RecordId {
    @retracted.has(other) == (other == record or (old @retracted).has(other))
  }

  claim @group_of == old @group_of and @members == old @members
  claim @distinct_from == old @distinct_from

  if @retracted.has(record) { fail Refusal.already_retracted }
  @retracted.add(record)
}

pub fn Grouping.reinstate(edit self, record: RecordId) {
  claim succeeds == (old @retracted).has(record)
  claim every other: RecordId {
    @retracted.has(other) == (other != record and (old @retracted).has(other))
  }

  claim @group_of == old @group_of and @members == old @members
  claim @distinct_from == old @distinct_from

  if not @retracted.has(record) { fail Refusal.not_retracted }
  _ = @retracted.swap_remove(record)
}
