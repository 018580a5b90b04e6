test "a dog that loses the scent casts to alternate sides, wider each time" {
  var mind = Mind(:steady, :left, 500)
  mind.tick(:right, false)
  for _ in 0..36 {
    expect mind.is_on_scent()
    mind.tick(none, false)
  }

  for (side, length) in [(Side.right, 30), (Side.left, 55), (Side.right, 92)] {
    for _ in 0..length {
      expect not mind.is_on_scent() and mind.side == side
      mind.tick(none, false)
    }
  }
}

test "only a musical dog sings at a turn, and a whiff cuts the song short" {
  habit = each(Habit.all)
  var mind = Mind(habit, :left, 100)
  mind.tick(none, true)
  expect mind.is_singing() == (habit == :musical)
  mind.tick(:left, false)
  expect not mind.is_singing()
}
