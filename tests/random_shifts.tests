// Runs random shifts, in which the library has to agree with the model after every action.

import ./checks/agreement { expect_agreement }
import ./checks/routing { expect_no_silent_stall }
import ./model/order_progress { progress_for }
import ./model/state { part_count }
import ./shifts/actions { do_something }
import ./shifts/driver { Shift, skill_count }

test "the floor agrees with the model, and never jams" (seed: u64) {
  set_time_limit(120s)
  var shift = Shift(seed)
  for _ in 0..200 {
    do_something(edit shift)
    expect_agreement(shift.floor, shift.model)
  }

  // If the breaks ended and nobody moved, all work would be done but what's listed as stalled.
  var settled = copy shift
  for operator, presence in shift.model.absent {
    if presence is :on_break { settled.set_presence(operator, :working) }
  }

  while settled.follow_advice() {}
  expect_no_silent_stall(settled.model, settled.floor.stalled())

  // However the shift went, one able operator can clear the floor. The others stay as they are.
  shift.set_station(9, 3, [0, 1, 2])
  for skill in 0..skill_count { shift.set_skill(9, u32(skill), 100) }
  while shift.follow_advice() or shift.follow_suggestions() {
    expect_agreement(shift.floor, shift.model)
  }

  // Every garment that had all of its parts is finished, and the spare parts are out of the way.
  for (batch, _) in shift.model.good.keys() {
    pieces = List.filled_by(part_count, part => shift.model.good.get((batch, u32(part))) else 0)
    expect (shift.model.garments.get(batch) else 0) == pieces.min()
  }

  expect shift.model.piles.all((_, pile) => pile.place is :on_loop)

  // Once the recuts are sewn too, each order has had all that it wants.
  for order in shift.model.orders.keys() { shift.recut(order) }
  while shift.follow_advice() or shift.follow_suggestions() {}
  expect_agreement(shift.floor, shift.model)
  for order, _ in shift.model.orders {
    expect progress_for(shift.model, order).all(line => line.finished >= line.wanted)
  }
}
