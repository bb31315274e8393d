// Work that's listed as stalled.

import ../sewing { Floor }
import ../src/bundle { Fault }
import ../src/samples { body, collar, hemming, joining, sleeves, stitching }
import ../src/stalls { Stall }
import ../src/style { Operation }
import ./helpers/floors { floor_for, floor_with_one_bundle, floor_with_two_sets }
import ./helpers/shorthand { cut, deliver, staff }

// Bundle 10 is the only one there is for a join of three parts. Other operations may follow.
fn floor_with_lone_part(more_operations: List<Operation> = []) -> Floor {
  join: List<Operation> = [
    Operation { skill: joining, seconds: 10, parts: [body, collar, sleeves] },
  ]
  var floor = floor_for(join + more_operations)
  cut(edit floor, 10, body, 5)
  floor
}

test "a part that has no match is stalled for a machine, then for room, and then for an operator" {
  var floor = floor_with_lone_part()
  floor.set_station(1, 2, [hemming])
  expect floor.stalled() == [Stall { tag: 10, skill: joining, reason: :no_machine }]
  floor.set_station(1, 2, [joining])
  expect floor.stalled() == [Stall { tag: 10, skill: joining, reason: :too_small }]
  floor.set_station(1, 3, [joining])
  expect floor.stalled() == [Stall { tag: 10, skill: joining, reason: :no_operator }]

  floor.set_skill(1, joining, 100)
  floor.set_presence(1, :on_break)
  floor.seat(1, 1)
  expect floor.stalled() == []
}

test "the machine, the room and the operator have to be at one station" {
  var floor = floor_with_lone_part()
  (small, large) = each<(u32, u32)>((1, 2), (2, 1))
  for station in [u32(1), 2] { staff(edit floor, station, [joining]) }
  floor.set_station(small, 2, [joining])
  floor.set_skill(large, joining, 0)
  expect floor.stalled() == [Stall { tag: 10, skill: joining, reason: :no_operator }]
  staff(edit floor, large, [joining])
  floor.set_station(large, 3, [hemming])
  expect floor.stalled() == [Stall { tag: 10, skill: joining, reason: :too_small }]
}

test "the repair of a join needs that join's skill, and room for just one bundle" {
  var floor = floor_with_lone_part([Operation { skill: hemming, seconds: 10, parts: [body] }])
  cut(edit floor, 11, collar, 5)
  cut(edit floor, 12, sleeves, 5)
  staff(edit floor, 1, [joining])
  _ = deliver(edit floor)
  _ = floor.finish(1, [10, 11, 12])
  expect floor.stalled() == [Stall { tag: 10, skill: hemming, reason: :no_machine }]

  floor.fail_inspection(10, [Fault { step: 0, count: 1 }])
  floor.set_station(1, 1, [joining])
  expect floor.stalled() == []
  floor.set_station(1, 0, [joining])
  expect floor.stalled() == [Stall { tag: 10, skill: joining, reason: :too_small }]
}

test "work that only waits for a free place isn't stalled, and nor is work that's to be recalled" {
  var floor = floor_with_two_sets()
  cut(edit floor, 9, body, 5)
  cut(edit floor, 5, collar, 5)
  expect floor.stalled() == []
  floor.unseat(1)
  expect floor.stalled().map(stall => stall.tag) == [5, 9]
}

test "a job in hand isn't stalled by its starter's break" {
  var floor = floor_with_one_bundle()
  floor.start(1, [7])
  floor.set_presence(1, :on_break)
  expect floor.stalled() == []
}

test "a job is left unfinished when its starter moves, even if someone else takes the seat" {
  var floor = floor_with_one_bundle()
  floor.start(1, [7])
  floor.set_station(4, 4, [stitching])
  floor.seat(1, 4)
  floor.seat(2, 1)
  expect floor.stalled() == [Stall { tag: 7, skill: stitching, reason: :left_unfinished }]
  _ = floor.finish(1, [7])
  expect floor.stalled() == []
}

test "each bundle of a job is left unfinished, until its starter is back" {
  var floor = floor_with_two_sets()
  floor.start(1, [4, 3])
  floor.set_presence(1, :off_shift)
  floor.withdraw(1)
  expect floor.stalled().map(stall => (stall.tag, stall.reason))
    == [(1, :no_operator), (3, :left_unfinished), (4, :left_unfinished)]

  floor.set_presence(1, :working)
  floor.seat(1, 1)
  expect floor.stalled() == []
}
