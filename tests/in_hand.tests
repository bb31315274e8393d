// Jobs that a station has reported starting.

import ../sewing { Sewn }
import ../src/bundle { Fault }
import ./floors { deliver, floor_a, floor_b, in_hand }

test "a job in hand is finished, whatever has since been reported about the crew or the machine" {
  var floor = floor_a()
  floor.start(1, [7])
  match each(0..5) {
    0 => floor.set_presence(1, :on_break)
    1 => floor.set_presence(1, :off_shift)
    2 => floor.unseat(1)
    3 => floor.set_skill(1, 1, 0)
    else => floor.set_station(1, 4, [])
  }

  expect in_hand(floor) == [7] and floor.status(7)?.place == :waiting(1)
  expect floor.finish(1, [7]) == Sewn { tag: 7, count: 20, is_finished: false }
  expect in_hand(floor) == [] and deliver(edit floor) == [(7, 3)]
}

test "a job can't be started after the operator's break was reported" {
  var floor = floor_a()
  floor.set_presence(1, :on_break)
  expect floor.start(1, [7]) fails :cannot_sew
  expect floor.finish(1, [7]) fails :cannot_sew
  expect floor.recalls() == [7]
}

test "a start is refused for the reasons that finishing would be" {
  var floor = floor_b()
  expect floor.start(1, [1, 9]) fails :unknown_bundle
  expect floor.start(2, [1, 2]) fails :not_at_station
  expect floor.start(1, each<List<u64>>([], [1], [1, 1], [1, 3], [1, 2, 4])) fails :wrong_parts
  expect in_hand(floor) == []
}

test "the work is on record as that of the operator who started it" {
  var floor = floor_a()
  floor.start(1, [7])
  floor.set_station(4, 4, [1])
  floor.seat(1, 4)
  floor.seat(2, 1)
  _ = floor.finish(1, [7])
  floor.fail_inspection(7, [Fault { step: 0, count: 2 }])
  expect deliver(edit floor) == [(7, 4)]
}

test "a station has one job in hand, whose bundles are only finished together" {
  var floor = floor_b()
  floor.start(1, [2, 1])
  expect floor.start(1, each([u64(3), 4], [u64(1), 2])) fails :job_in_hand
  expect floor.finish(1, each<List<u64>>([1, 4], [3, 2], [1], [1, 2, 3])) fails :job_in_hand
  expect floor.finish(1, [1, 1]) fails :wrong_parts
  expect floor.finish(1, [1, 2]) == Sewn { tag: 1, count: 8, is_finished: true }
  floor.start(1, [3, 4])
}

test "other work at the station is finished as usual, and leaves the job in hand" {
  var floor = floor_b()
  floor.start(1, [1, 2])
  floor.set_presence(1, :on_break)
  expect floor.finish(1, [3, 4]) fails :cannot_sew
  floor.set_presence(1, :working)
  expect floor.finish(1, [3, 4]).count == 10 and in_hand(floor) == [1, 2]
}

test "a job stops being in hand when one of its bundles leaves or is wholly scrapped" {
  var floor = floor_b()
  floor.start(1, [1, 2])
  if each(false, true) { floor.withdraw(2) } else { floor.scrap(2, 8) }
  expect in_hand(floor) == [] and floor.recalls() == [1]
  floor.start(1, [3, 4])
}

test "a job stays in hand when part of a bundle is scrapped, or one is scanned again" {
  var floor = floor_b()
  floor.start(1, [1, 2])
  floor.withdraw(2)
  floor.start(1, [3, 4])
  floor.scrap(4, 1)
  floor.arrive(3, 1)
  expect in_hand(floor) == [3, 4]
  expect floor.finish(1, [3, 4]) == Sewn { tag: 4, count: 9, is_finished: true }
  expect floor.status(3) is some(rest) and rest.ticket.count == 1 and rest.place is :on_loop
}

test "a bundle in hand that fails an inspection has to be started again" {
  var floor = floor_a()
  _ = floor.finish(1, [7])
  _ = deliver(edit floor)
  floor.start(3, [7])
  floor.fail_inspection(7, [Fault { step: 0, count: 2 }])
  expect floor.finish(3, [7]) fails :not_at_station
  expect deliver(edit floor) == [(7, 1)]
  _ = floor.finish(1, [7])
  expect deliver(edit floor) == [(7, 3)] and in_hand(floor) == []
}
