// Jobs that a station has reported starting.

import ../src/bundle { Fault }
import ../src/finishing { Sewn }
import ../src/samples { body, collar, hemming, joining, stitching }
import ../src/style { Operation, Skill }
import ./helpers/floors { floor_for, floor_with_one_bundle, floor_with_two_sets }
import ./helpers/shorthand { cut, deliver, in_hand, staff }

test "a job in hand stays and is finished, whatever is reported about the crew or the machine" {
  var floor = floor_with_one_bundle()
  floor.start(1, [7])
  match each(0..5) {
    0 => floor.set_presence(1, :on_break)
    1 => floor.set_presence(1, :off_shift)
    2 => floor.unseat(1)
    3 => floor.set_skill(1, stitching, 0)
    else => floor.set_station(1, 4, [])
  }

  expect floor.recalls() == []
  expect in_hand(floor) == [7] and floor.status(7)?.place == :waiting(1)
  expect floor.finish(1, [7]) == Sewn { tag: 7, count: 20, is_finished: false }
  expect in_hand(floor) == [] and deliver(edit floor) == [(7, 3)]
}

test "a job can't be started after the operator's break was reported" {
  var floor = floor_with_one_bundle()
  floor.set_presence(1, :on_break)
  expect floor.start(1, [7]) fails :cannot_sew
  expect floor.finish(1, [7]) fails :cannot_sew
  expect floor.recalls() == [7]
}

test "a start is refused for the reasons that finishing would be" {
  var floor = floor_with_two_sets()
  expect floor.start(1, [1, 9]) fails :unknown_bundle
  expect floor.start(2, [1, 2]) fails :not_at_station
  expect floor.start(1, each<List<u64>>([], [1], [1, 1], [1, 3], [1, 2, 4])) fails :wrong_parts
  expect in_hand(floor) == []
}

test "the work is on record as that of the operator who started it" {
  var floor = floor_with_one_bundle()
  floor.start(1, [7])
  floor.set_station(4, 4, [stitching])
  floor.seat(1, 4)
  floor.seat(2, 1)
  _ = floor.finish(1, [7])
  floor.fail_inspection(7, [Fault { step: 0, count: 2 }])
  expect deliver(edit floor) == [(7, 4)]
}

test "a station has one job in hand, whose bundles are only finished together" {
  var floor = floor_with_two_sets()
  floor.start(1, [2, 1])
  expect floor.start(1, each([u64(3), 4], [u64(1), 2])) fails :job_in_hand
  expect floor.finish(1, each<List<u64>>([1, 4], [3, 2], [1], [1, 2, 3])) fails :job_in_hand
  expect floor.finish(1, [1, 1]) fails :wrong_parts
  expect floor.finish(1, [1, 2]) == Sewn { tag: 1, count: 8, is_finished: true }
  floor.start(1, [3, 4])
}

test "other work at the station is finished as usual, and leaves the job in hand" {
  var floor = floor_with_two_sets()
  floor.start(1, [1, 2])
  floor.set_presence(1, :on_break)
  expect floor.finish(1, [3, 4]) fails :cannot_sew
  floor.set_presence(1, :working)
  expect floor.finish(1, [3, 4]).count == 10 and in_hand(floor) == [1, 2]
}

test "a job stops being in hand when one of its bundles leaves or is wholly scrapped" {
  var floor = floor_with_two_sets()
  floor.start(1, [1, 2])
  if each(false, true) { floor.withdraw(2) } else { floor.scrap(2, 8) }
  expect in_hand(floor) == [] and floor.recalls() == [1]
  floor.start(1, [3, 4])
}

test "a job stays in hand when part of a bundle is scrapped, or one is scanned again" {
  var floor = floor_with_two_sets()
  floor.start(1, [1, 2])
  floor.withdraw(2)
  floor.start(1, [3, 4])
  floor.scrap(4, 1)
  floor.arrive(3, 1)
  expect in_hand(floor) == [3, 4]
  expect floor.finish(1, [3, 4]) == Sewn { tag: 4, count: 9, is_finished: true }
  expect floor.status(3) is some(rest) and rest.ticket.count == 1 and rest.place is :on_loop
}

test "a bundle in hand that fails an inspection has to be started again" {
  var floor = floor_with_one_bundle()
  _ = floor.finish(1, [7])
  _ = deliver(edit floor)
  floor.start(3, [7])
  floor.fail_inspection(7, [Fault { step: 0, count: 2 }])
  expect floor.finish(3, [7]) fails :not_at_station
  expect deliver(edit floor) == [(7, 1)]
  _ = floor.finish(1, [7])
  expect deliver(edit floor) == [(7, 3)] and in_hand(floor) == []
}

test "bundles in hand match no others, and aren't offered or recalled" {
  var floor = floor_with_two_sets()
  floor.start(1, [2, 1])
  expect floor.next_job(1) == [3, 4]
  floor.scrap(3, 10)
  expect floor.recalls() == [4] and floor.next_job(1) == []
  expect floor.finish(1, [1, 2]) == Sewn { tag: 1, count: 8, is_finished: true }
}

test "a job in hand counts in its station's backlog, even once the station couldn't start it" {
  var floor = floor_with_one_bundle()
  _ = floor.finish(1, [7])
  cut(edit floor, 8, body, 20)
  floor.set_station(2, 4, [])
  expect deliver(edit floor) == [(7, 3), (8, 1)]
  floor.start(1, [8])

  // Station 1 has 600 seconds in hand, so it would be done with bundle 7 after station 3.
  floor.withdraw(7)
  staff(edit floor, 1, each<List<Skill>>([stitching, hemming], [hemming]))
  floor.set_skill(1, hemming, 200)
  expect deliver(edit floor) == [(7, 3)]
}

test "a job in hand counts in its skill's queue, as it was matched, while its station can sew it" {
  var floor = floor_with_two_sets()
  floor.start(1, [1, 4])
  cut(edit floor, 5, body, 1)
  cut(edit floor, 6, collar, 1)
  floor.set_station(2, 4, [joining])
  floor.set_skill(2, joining, 100)

  // They're joined as 8, 8 and 1, where largest first would make 10, 8 and 1.
  expect floor.suggest_move(0)?.seconds_before == 170.0
  floor.set_presence(1, :on_break)
  expect floor.suggest_move(0)?.seconds_after == 90.0
}

test "parts in hand are still ready, when working out what a garment lacks" {
  var floor = floor_for([
    Operation { skill: stitching, seconds: 10, parts: [collar] },
    Operation { skill: hemming, seconds: 10, parts: [body] },
    Operation { skill: joining, seconds: 10, parts: [body, collar] },
  ])

  staff(edit floor, 1, [joining, stitching, hemming])
  cut(edit floor, 1, body)
  cut(edit floor, 2, collar, 8)
  _ = deliver(edit floor)
  for tag in [u64(1), 2] { _ = floor.finish(1, [tag]) }
  _ = deliver(edit floor)
  floor.start(1, [1, 2])

  // Two bodies will be left over, so the collars go first.
  cut(edit floor, 3, body)
  cut(edit floor, 4, collar)
  expect deliver(edit floor) == [(4, 1), (3, 1)]
}
