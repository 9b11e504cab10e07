// Keeps count of the works that refer to each work, while records move from one to another. A move
// only goes through the references of the records that move, however large their works are.
import ./citations { References }
import ./grouping { Group, Grouping }
import ./record { RecordId }

// Stands for a work here. It starts as the work's Group, and stays with the records that don't
// move.
pub type TallyId = Size

pub type Tallies {
  pub readonly tally_of: List<TallyId>,  // by record
  pub readonly counts: List<Int>,        // by tally
  links: Map<(TallyId, TallyId), Int>,   // How many references go from one work to another.
}

// Only the records of the `moving` works may move, and references that touch none of those are left
// out. So another work's count may start too low, but it changes by the right amounts.
pub fn Tallies.new(grouping: Grouping, references: References, moving: Set<Group>) -> Tallies {
  var tallies = Tallies {
    tally_of: grouping.group_of,
    counts: List.filled(grouping.members.size, 0),
    links: Map(),
  }

  may_move = grouping.group_of.map(work => moving.has(work))
  for citing, targets in references.cites {
    for cited in targets {
      if may_move[citing] or may_move[cited] { _ = tallies.link(citing, cited, 1) }
    }
  }

  tallies
}

// Adds a work that has no records yet.
pub fn Tallies.add(edit self) -> TallyId {
  @counts.push(0)
  @counts.size - 1
}

// Moves the records into the work `to`, and returns what that added to the counts that it changed.
pub fn Tallies.move(
  edit self,
  references: References,
  records: [RecordId],
  to: TallyId,
) -> Map<TallyId, Int> {
  var deltas = Map<TallyId, Int>()
  for record in records {
    @link_all(references, record, -1, edit deltas)
    @tally_of[record] = to
    @link_all(references, record, 1, edit deltas)
  }

  deltas.retain((_, delta) => delta != 0)
  deltas
}

fn Tallies.link_all(
  edit self,
  references: References,
  record: RecordId,
  step: Int,
  edit deltas: Map<TallyId, Int>,
) {
  for cited in references.cites[record] {
    if @link(record, cited, step) { deltas.get_or_insert(@tally_of[cited], 0) += step }
  }

  for citing in references.cited_by[record] {
    if @link(citing, record, step) { deltas.get_or_insert(@tally_of[record], 0) += step }
  }
}

// Adds one reference if `step` is 1, or takes it away if it's -1. Returns whether that changed the
// cited work's count, as the first and the last reference between two works do.
fn Tallies.link(edit self, citing: RecordId, cited: RecordId, step: Int) -> Bool {
  (from, to) = (@tally_of[citing], @tally_of[cited])
  if from == to { return false }

  before = @links.get((from, to)) else 0
  after = before + step
  if after == 0 { _ = @links.swap_remove((from, to)) } else { @links[(from, to)] = after }
  if before > 0 and after > 0 { return false }

  @counts[to] += step
  true
}
