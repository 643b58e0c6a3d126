expect needed_to_pass(35, 74) == 26
expect needed_to_pass(50, 74) == 37
expect needed_to_pass(4, 75) == 3
expect needed_to_pass(4, 76) == 4

test "a part-mastered group counts toward the highest score alone, and an empty one toward nothing" {
  groups: List<List<Standing>> = [
    [:mastered, :mastered],
    [:mastered, :halfway],
    [],
    [:halfway, :changed],
    [:mastered],
  ]
  expect score(groups, 74)
    == Score { lowest: 2, highest: 3, size: 4, needed: 3, outlook: :possible }
  expect score(groups, 50).outlook == :certain
  expect score(groups, 76).outlook == :out_of_reach
}

test "nobody passes an exam that has no questions" {
  expect score([], 1).outlook == :out_of_reach
  expect score([[]], 1).outlook == :out_of_reach
}

type SmallGroup = List<Bool> where it.size <= 4
type SmallPool = List<SmallGroup> where it.size <= 6

test "the scores are the worst and the best of every exam that could be drawn" (pool: SmallPool) {
  var totals: List<Int> = [0]
  for group in pool {
    if group.is_empty() { continue }
    totals =
      totals.flat_map(total => group.map(is_known => if is_known { total + 1 } else { total }))
  }

  groups = pool.map(group => group.map(is_known => if is_known {
    Standing.mastered
  } else {
    Standing.halfway
  }))

  shown = score(groups, 74)
  expect totals.min() == shown.lowest and totals.max() == shown.highest
}

test "the nearest group has the fewest questions left, and not the most mastered" {
  expect nearest_completion([[:mastered, :mastered, :halfway, :halfway], [:missed]]) == 1
  expect nearest_completion([[:mastered], [], [:unseen, :unseen]]) == 2
  expect nearest_completion([[:mastered], []]) is none
}

test "a tie goes to the group that needs fewer right answers, and then to the first" {
  expect nearest_completion([[:unseen], [:mastered, :halfway], [:halfway]]) == 1
}
