test "a chain of merges can't join records that were declared distinct" {
  var grouping = Grouping(4)
  grouping.declare_distinct(0, 3)
  grouping.merge(0, 1)
  grouping.merge(3, 2)
  expect grouping.merge(1, 2) fails :declared_distinct(0, 3)
  expect grouping.merge(2, 1) fails :declared_distinct(3, 0)

  // Once 0 has left, nothing keeps the rest apart.
  grouping.split([0])
  grouping.merge(1, 2)
  expect grouping.work_of(3).sorted() == [1, 2, 3] and grouping.work_of(0) == [0]
}

test "a split takes some of one work's records, and leaves some" {
  var grouping = Grouping(4)
  grouping.merge(0, 1)
  grouping.merge(0, 2)
  expect grouping.split([]) fails :not_one_work
  expect grouping.split([0, 3]) fails :not_one_work
  expect grouping.split([2, 1, 0]) fails :nothing_left
  expect grouping.split([3]) fails :nothing_left

  grouping.split([2, 0, 2])
  expect grouping.work_of(0) == [0, 2] and grouping.work_of(1) == [1]
}

test "one work can't be merged with itself, or be distinct from itself" {
  var grouping = Grouping(3)
  grouping.merge(0, 1)
  expect grouping.merge(each(0, 1), 0) fails :same_work
  expect grouping.declare_distinct(each(0, 1), 0) fails :same_work
  grouping.declare_distinct(0, 2)
  expect grouping.declare_distinct(2, 0) fails :already_distinct
}

test "a retraction mark follows its record" {
  var grouping = Grouping(2)
  grouping.retract(1)
  expect grouping.retract(1) fails :already_retracted
  grouping.merge(0, 1)
  expect grouping.retracted_works().keys() == [grouping.group_of[0]]
  expect grouping.reinstate(0) fails :not_retracted

  grouping.split([0])
  expect grouping.retracted_works().keys() == [grouping.group_of[1]]
  grouping.reinstate(1)
  expect grouping.retracted_works().is_empty()
}

test "a work has at most 1,000 records" {
  var grouping = Grouping(1_001)
  for record in 1..1_000 { grouping.merge(0, record) }
  expect grouping.merge(0, 1_000) fails :work_too_large
}
