test "a turn's steps are counted, whether it finishes or gives up" {
  steps = each(4, 5)
  var effort = Effort(10)
  is_finished = effort.give_turn(4, (edit turn) => {
    turn.spend(steps)
    true
  }) catch _ {
    false
  }

  expect is_finished == (steps == 4) and effort.spent == steps
}

test "a turn gets no more than is left" {
  var effort = Effort(10)
  effort.spend(7)
  expect effort.give_turn(5, (edit turn) => turn.left()) == 3
}
