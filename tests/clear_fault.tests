// Repairs that are called off.

import ../sewing { Floor, Tally }
import ../src/bundle { Fault }
import ../src/samples { body, hemming }
import ../src/style { Operation }
import ./helpers/floors { floor_with_one_bundle }
import ./helpers/shorthand { deliver, in_hand }

test "the good items go on once the faulty ones are scrapped and their fault is cleared" {
  var floor = floor_with_one_bundle()
  _ = floor.finish(1, [7])
  floor.fail_inspection(7, [Fault { step: 0, count: 2 }])
  floor.scrap(7, 2)
  expect floor.status(7)?.is_repair == true

  floor.clear_fault(7, 0)
  expect floor.clear_fault(7, 0) fails :no_such_fault
  expect deliver(edit floor) == [(7, 3)]
  _ = floor.finish(3, [7])
  expect floor.tally() == Tally { cut: 20, in_progress: 0, finished: 18, scrapped: 2 }
}

// Bundle 7 has had two of its three operations, and is in hand at station 1 for the first of two
// repairs.
fn floor_with_two_faults() -> Floor {
  var floor = floor_with_one_bundle([Operation { skill: hemming, seconds: 10, parts: [body] }])
  _ = floor.finish(1, [7])
  _ = deliver(edit floor)
  _ = floor.finish(3, [7])
  floor.fail_inspection(7, [Fault { step: 0, count: 1 }, Fault { step: 1, count: 1 }])
  expect deliver(edit floor) == [(7, 1)]
  floor.start(1, [7])
  floor
}

test "clearing either fault puts the bundle on the loop, due for the other repair" {
  var floor = floor_with_two_faults()
  (cleared, left, station) = each<(u32, Int, u32)>((0, 1, 3), (1, 0, 1))
  floor.clear_fault(7, cleared)
  expect floor.status(7)?.place == :on_loop and in_hand(floor) == []
  expect floor.finish(1, [7]) fails :not_at_station
  expect deliver(edit floor) == [(7, station)]
  expect floor.status(7) is some(status) and status.is_repair and status.step == left
}

test "only a fault that's outstanding can be cleared" {
  var floor = floor_with_two_faults()
  expect floor.clear_fault(9, 0) fails :unknown_bundle
  expect floor.clear_fault(7, each(u32(2), 99)) fails :no_such_fault
  expect in_hand(floor) == [7]
  _ = floor.finish(1, [7])
  expect floor.clear_fault(7, 0) fails :no_such_fault
}
