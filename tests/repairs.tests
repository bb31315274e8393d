// Failed inspections, their repairs, and repairs that are called off.

import ../sewing { Floor, Tally }
import ../src/bundle { Fault }
import ../src/samples { body, hemming, stitching }
import ../src/style { Operation }
import ./helpers/floors { floor_at_join, floor_with_one_bundle }
import ./helpers/shorthand { deliver, dispatch, in_hand, staff }

test "faulty shirts go back for each repair, earliest first, and then to inspection again" {
  var floor = floor_at_join()
  _ = floor.finish(1, [1, 2, 3])
  _ = deliver(edit floor)
  floor.fail_inspection(1, [Fault { step: 3, count: 1 }, Fault { step: 0, count: 2 }])
  expect floor.finish(1, [1]) fails :not_at_station

  for (step, is_repair) in [(0, true), (3, true), (4, false)] {
    expect floor.status(1) is some(status) and status.step == step and status.is_repair == is_repair
    _ = deliver(edit floor)
    expect floor.finish(1, [1]).is_finished == not is_repair
  }

  expect floor.tally() == Tally { cut: 30, in_progress: 0, finished: 30, scrapped: 0 }
}

test "a repair goes to whoever did the work, or to someone else if they're away" {
  var floor = floor_at_join()
  staff(edit floor, 2, [stitching], capacity: 9, pace: 500)
  floor.fail_inspection(2, [Fault { step: 0, count: 10 }])
  is_away = each(false, true)
  if is_away { floor.set_presence(1, :on_break) }
  expect dispatch(edit floor) == [(2, if is_away { 2 } else { 1 })]
}

test "a repair that fails goes back to whoever made the repair" {
  var floor = floor_at_join()
  staff(edit floor, 2, [stitching], capacity: 9, pace: 50)
  floor.set_presence(1, :on_break)
  floor.fail_inspection(2, [Fault { step: 0, count: 1 }])
  _ = deliver(edit floor)
  _ = floor.finish(2, [2])

  floor.set_presence(1, :working)
  floor.fail_inspection(2, [Fault { step: 0, count: 1 }])
  expect dispatch(edit floor) == [(2, 2)]
}

// Unseats operator 1, and returns how long the stitching would take if they sat down again.
fn stitching_seconds(edit floor: Floor) -> F64? {
  floor.unseat(1)
  floor.suggest_move(0)?.seconds_after
}

test "a repair takes the time of the faulty items, by the last report, that are still there" {
  var floor = floor_at_join()
  floor.scrap(1, 10)
  floor.fail_inspection(2, [Fault { step: 0, count: 3 }])
  expect stitching_seconds(edit floor) == 90.0
  floor.fail_inspection(2, [Fault { step: 0, count: 2 }])
  expect stitching_seconds(edit floor) == 60.0
  floor.fail_inspection(2, [Fault { step: 0, count: 9 }, Fault { step: 0, count: 5 }])
  expect stitching_seconds(edit floor) == 150.0
  floor.scrap(2, 6)
  expect stitching_seconds(edit floor) == 120.0
}

test "a faulty part isn't joined until it's repaired" {
  var floor = floor_at_join()
  floor.fail_inspection(2, [Fault { step: 0, count: 1 }])
  _ = deliver(edit floor)
  expect floor.finish(1, each([u64(1), 2, 3], [u64(2), 1, 3])) fails :wrong_parts
  _ = floor.finish(1, [2])
  expect floor.status(2)?.step == 3
}

test "a fault has to be in work that the bundle has had" {
  var floor = floor_at_join()
  good = Fault { step: 0, count: 1 }
  expect floor.fail_inspection(9, [good]) fails :unknown_bundle
  expect floor.fail_inspection(2, []) fails :no_faults
  expect floor.fail_inspection(2, [
    good,
    Fault { step: each(u32(1), 3, 99), count: 1 },
  ]) fails :not_sewn_yet
  expect floor.fail_inspection(2, [Fault { step: 0, count: 0 }]) fails :no_pieces
  expect floor.fail_inspection(2, [Fault { step: 0, count: 11 }]) fails :too_many_pieces
  expect floor.finish(1, [1, 2, 3]).count == 10
}

test "the good items go on once the faulty ones are scrapped and their fault is cleared" {
  var floor = floor_with_one_bundle()
  _ = floor.finish(1, [7])
  floor.fail_inspection(7, [Fault { step: 0, count: 2 }])
  floor.scrap(7, 2)
  expect floor.status(7)?.is_repair == true

  floor.clear_fault(7, 0)
  expect floor.clear_fault(7, 0) fails :no_such_fault
  expect deliver(edit floor) == [(7, 3)]
  _ = floor.finish(3, [7])
  expect floor.tally() == Tally { cut: 20, in_progress: 0, finished: 18, scrapped: 2 }
}

// Bundle 7 has had two of its three operations, and is in hand at station 1 for the first of two
// repairs.
fn floor_with_two_faults() -> Floor {
  var floor = floor_with_one_bundle([Operation { skill: hemming, seconds: 10, parts: [body] }])
  _ = floor.finish(1, [7])
  _ = deliver(edit floor)
  _ = floor.finish(3, [7])
  floor.fail_inspection(7, [Fault { step: 0, count: 1 }, Fault { step: 1, count: 1 }])
  expect deliver(edit floor) == [(7, 1)]
  floor.start(1, [7])
  floor
}

test "clearing either fault puts the bundle on the loop, due for the other repair" {
  var floor = floor_with_two_faults()
  (cleared, left, station) = each<(u32, Int, u32)>((0, 1, 3), (1, 0, 1))
  floor.clear_fault(7, cleared)
  expect floor.status(7)?.place == :on_loop and in_hand(floor) == []
  expect floor.finish(1, [7]) fails :not_at_station
  expect deliver(edit floor) == [(7, station)]
  expect floor.status(7) is some(status) and status.is_repair and status.step == left
}

test "only a fault that's outstanding can be cleared" {
  var floor = floor_with_two_faults()
  expect floor.clear_fault(9, 0) fails :unknown_bundle
  expect floor.clear_fault(7, each(u32(2), 99)) fails :no_such_fault
  expect in_hand(floor) == [7]
  _ = floor.finish(1, [7])
  expect floor.clear_fault(7, 0) fails :no_such_fault
}
