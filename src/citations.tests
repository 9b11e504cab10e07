fn references_of(record_count: Size, pairs: [(RecordId, RecordId)]) -> References {
  var references = References(record_count)
  for (citing, cited) in pairs { references.add(citing, cited) }
  references
}

fn count(references: References, grouping: Grouping, record: RecordId) -> Int {
  references.citing_works(grouping, grouping.group_of[record]).size
}

test "a work that refers to another in several ways counts once" {
  references = references_of(4, [(0, 2), (0, 3), (1, 2), (1, 3)])
  var grouping = Grouping(4)
  expect count(references, grouping, 2) == 2
  grouping.merge(2, 3)
  expect count(references, grouping, 2) == 2
  grouping.merge(0, 1)
  expect count(references, grouping, 2) == 1
  expect references.cited_works(grouping, [0, 1]).keys() == [grouping.group_of[2]]
}

test "a work never counts toward itself" {
  references = references_of(2, [(0, 0), (1, 0)])
  var grouping = Grouping(2)
  expect count(references, grouping, 0) == 1
  grouping.merge(0, 1)
  expect count(references, grouping, 0) == 0
}
