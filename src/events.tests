test apply {
  [], []                                    => []
  [2, 1], []                                => [1, 2]
  [1], [:birth(2)]                          => [1, 2]
  [1, 2], [:split(1, [3, 4])]               => [1, 2, 3, 4]
  [1, 2, 3, 4], [:merger(2, [1, 3])]        => [2, 4]
  [1, 2, 3], [:ending(1)]                   => [2, 3]
  [1, 2], [:split(1, [3]), :merger(2, [3])] => [1, 2]
}

test "an event that doesn't fit the list is refused" {
  event = each(
    Event.birth(1),
    Event.split(3, [4]),
    Event.split(1, [2]),
    Event.split(1, [3, 3]),
    Event.merger(3, [1]),
    Event.merger(1, [3]),
    Event.merger(1, [1]),
    Event.merger(1, [2, 2]),
    Event.ending(3),
  )

  expect apply([1, 2], [:birth(9), event]) fails Mismatch { .. }
}

expect "{Event.birth(1)}" == "#1 appeared"
expect "{Event.split(1, [3, 4])}" == "#3, #4 split from #1"
expect "{Event.merger(2, [1])}" == "#1 merged into #2"
expect "{Event.ending(1)}" == "#1 faded away"

expect "{Mismatch { event: :birth(1) }}"
  == "the event \"#1 appeared\" doesn't fit the list of groups"
