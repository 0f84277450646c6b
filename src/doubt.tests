fn both(urgent: Size, routine: Size) -> Portion { Portion { urgent, routine } }

test "a move only skips the numbers of readings that the neighbor may have" {
  expect Doubt.new().after_move(both(5, 5)) == Doubt.new()

  doubt = Doubt.new().after_batch(both(0, 10)).after_batch(both(3, 7))
  expect doubt.skips(both(5, 4)) == both(3, 4)
  expect doubt.after_move(both(5, 4)).free_numbers() == both(242, 241)
}

test "a new epoch waits until no reading that was sent is left" {
  doubt = Doubt.new().after_batch(both(1, 4))
  expect not Doubt.new().calls_for_new_epoch()
  expect not doubt.after_move(each(both(1, 3), both(0, 4))).calls_for_new_epoch()
  expect doubt.after_move(both(1, 4)).calls_for_new_epoch()
}

test "a receipt drops only what stayed, and shows how far behind the neighbor is" {
  batch = both(4, 6)
  doubt = Doubt.new().after_batch(batch).after_move(both(3, 3))
  expect doubt.drops(both(1, 6)) == both(0, 3)
  expect doubt.after_receipt(batch, both(1, 6)) == Doubt { skipped: both(2, 0) }
  expect doubt.after_receipt(batch, batch) == Doubt.new()
}

test "a receipt leaves in doubt what only an earlier batch had, unless it refuses that kind" {
  batch = both(3, 7)
  doubt = Doubt.new().after_batch(both(0, 10)).after_batch(batch)
  expect doubt.after_receipt(batch, batch).sent == both(0, 3)
  expect doubt.after_receipt(batch, both(3, 6)).sent == nothing
}
