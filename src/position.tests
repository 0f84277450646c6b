test "what was taken is known again, even where the numbers wrap" {
  start = Position { epoch: true, urgent: u8(each(0, 250, 255)), routine: 247 }
  taken = Portion { urgent: each(0, 1, 10), routine: each(0, 9, 10) }
  expect start.repeats(start.after(taken)) == taken
}

test "nothing is a repeat from a stranger, or in another epoch" (start: Position, end: Position) {
  expect start.repeats(none) == nothing
  expect start.repeats(Position { ..end, epoch: not start.epoch }) == nothing
}

test "nothing is a repeat from a sender that has skipped ahead" {
  reached = Position { epoch: true, urgent: u8(each(0, 250, 255)), routine: 247 }
  start = reached.after(Portion { urgent: each(1, 10, 245), routine: each(0, 1, 245) })
  expect start.repeats(reached) == nothing
}
