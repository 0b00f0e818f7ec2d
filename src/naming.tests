// The previous groups are #1, #2 and so on, each with its (patch, weight) pairs. Every patch is a
// group, and new names start at 10.
fn named(patch_count: Size, groups: [List<(Size, F64)>]) -> (List<Name?>, List<Event>) {
  previous = List.filled_by(groups.size, at => {
    Predecessor.new(at + 1, groups[at].map(((patch, weight)) => Share { patch, weight }))
  })

  var register = Register.new()
  for _ in 1..10 { _ = register.give() }
  naming = name_groups(previous, List.filled(patch_count, true), edit register)
  (naming.names, naming.events)
}

test "a group that goes on keeps its name, with no event" {
  expect named(2, [[(1, 5.0)], [(0, 5.0)]]) == ([2, 1], [])
}

test "a patch that shares nothing is born, and a group that shares nothing ends" {
  expect named(2, [[]]) == ([10, 11], [:ending(1), :birth(10), :birth(11)])
}

test "the part that shares the most weight keeps the name" {
  expect named(3, [[(0, 2.0), (1, 5.0), (2, 4.0)]]) == ([10, 1, 11], [:split(1, [10, 11])])
}

test "the group that brings the most weight names a merger" {
  expect named(1, [[(0, 2.0)], [(0, 5.0)], [(0, 4.0)]]) == ([2], [:merger(2, [1, 3])])
}

test "a tie goes to the first part, or the older group" {
  expect named(2, [[(0, 3.0), (1, 3.0)]]) == ([1, 10], [:split(1, [10])])
  expect named(1, [[(0, 3.0)], [(0, 3.0)]]) == ([1], [:merger(1, [2])])
}

test "a heavier part that has just split off has no say in a tie between older names" {
  expect named(2, [[(1, 1.0)], [(1, 1.0 + 6e-10)], [(0, 9.0), (1, each(1.0 + 12e-10, 8.0))]])
    == ([3, 1], [:split(3, [10]), :merger(1, [2, 10])])
}

test "a tie between parts that have all just split off goes to the older group's" {
  expect named(3, [[(0, 9.0), (1, 1.0)], [(1, 1.0 + 6e-10), (2, 9.0)]])
    == ([1, 10, 2], [:split(1, [10]), :split(2, [11]), :merger(10, [11])])
}

test "a part that changes sides doesn't rename the group that it joins, even if it's heavier" {
  expect named(2, [[(0, 9.0), (1, 8.0)], [(1, 1.0)]])
    == ([1, 2], [:split(1, [10]), :merger(2, [10])])
}

test "a smaller part doesn't inherit the name when the largest is absorbed" {
  expect named(2, [[(0, 3.0), (1, 4.0)], [(1, 9.0)]])
    == ([10, 2], [:split(1, [10]), :merger(2, [1])])
}

test "parts that leave two groups can form a third" {
  expect named(3, [[(0, 9.0), (1, 1.0)], [(1, 2.0), (2, 9.0)]])
    == ([1, 11, 2], [:split(1, [10]), :split(2, [11]), :merger(11, [10])])
}

test "a patch that isn't a group gets no name, and a share in it causes no event" {
  var register = Register.new()
  shares = List.filled_by(3, patch => Share { patch, weight: [1.0, 3.0, 2.0][patch] })
  previous: List<Predecessor> = [Predecessor.new(register.give(), shares)]
  expect name_groups(previous, [false, true, true, false], edit register)
    == Naming { names: [none, 1, 2, none], events: [:split(1, [2])] }
}
