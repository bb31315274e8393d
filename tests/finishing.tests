// Finishing an operation or a join.

import ../sewing { Tally }
import ../src/finishing { Sewn }
import ../src/samples { body, collar, sleeves }
import ./helpers/floors { floor_at_join }
import ./helpers/shorthand { cut, deliver, dispatch }

test "three bundles become ten shirts" {
  var floor = floor_at_join()
  expect floor.finish(1, [3, 2, 1]) == Sewn { tag: 1, count: 10, is_finished: false }
  expect floor.tags() == [1] and floor.tally().in_progress == 30
  _ = deliver(edit floor)
  expect floor.finish(1, [1]) == Sewn { tag: 1, count: 10, is_finished: true }
  expect floor.tally() == Tally { cut: 30, in_progress: 0, finished: 30, scrapped: 0 }
}

test "after an uneven join, the rest wait on the loop for a recut" {
  var floor = floor_at_join(10, 8, 10)
  expect floor.finish(1, [1, 2, 3]) == Sewn { tag: 2, count: 8, is_finished: false }
  expect floor.status(2)?.ticket.part == body and floor.status(1)?.ticket.count == 2
  expect dispatch(edit floor) == [(2, 1)]

  cut(edit floor, 4, collar, 2)
  _ = deliver(edit floor)
  _ = floor.finish(1, [4])
  expect dispatch(edit floor) == [(1, 1), (4, 1), (3, 1)]
}

test "an operator who picks up a collar from another lot is stopped" {
  var floor = floor_at_join()
  for part in [body, collar, sleeves] { cut(edit floor, 10 + part, part, lot: 8) }
  _ = deliver(edit floor)
  for tag in [u64(11), 12, 13] { _ = floor.finish(1, [tag]) }
  _ = deliver(edit floor)
  expect floor.finish(1, [1, 12, 3]) fails :mismatched
  expect floor.finish(1, [11, 12, 13]).count == 10
}

test "work is only accepted from the station that has it and can do it, and only once" {
  var floor = floor_at_join()
  expect floor.finish(1, []) fails :wrong_parts
  expect floor.finish(1, [1, 2, 2]) fails :wrong_parts
  expect floor.finish(1, [1, 2, 9]) fails :unknown_bundle
  expect floor.finish(2, [1, 2, 3]) fails :not_at_station
  floor.set_presence(1, :on_break)
  expect floor.finish(1, [1, 2, 3]) fails :cannot_sew
  floor.set_presence(1, :working)

  _ = floor.finish(1, [1, 2, 3])
  expect floor.finish(1, [1]) fails :not_at_station
  _ = floor.dispatch()
  expect floor.finish(1, [1]) fails :not_at_station
}
