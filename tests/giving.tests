// Giving a bundle to another order, or to none.

import ../sewing { Floor, Tally }
import ../src/bundle { Fault }
import ../src/samples { blouse, body, collar, sleeves }
import ./helpers/floors { blouse_line, cut_sewn_collars, sew_all }
import ./helpers/shorthand {
  cut, cut_several, deliver, in_hand, orders_of, progress_of, recuts_of, wanting,
}

fn give_all(edit floor: Floor, order: u64?) {
  for tag in floor.tags() { floor.give_bundle(tag, order) }
}

test "a closed order's work is passed on to another, which needs no recuts" {
  var floor = blouse_line()
  cut_several(edit floor, 1, 3, [body, collar, sleeves], order: 1)
  floor.close_order(1)
  expect progress_of(floor, 2) == [(10, 0, 0, 10)]
  give_all(edit floor, 2)
  expect progress_of(floor, 2) == [(10, 0, 10, 0)] and floor.recuts(2) == []
  sew_all(edit floor)
  expect progress_of(floor, 2) == [(10, 10, 0, 0)]
  expect floor.tally() == Tally { cut: 30, in_progress: 0, finished: 30, scrapped: 0 }
}

test "one order's collars fill another's shortage" {
  var floor = blouse_line()
  cut(edit floor, 1, body, order: 1)
  cut(edit floor, 2, sleeves, order: 1)
  cut(edit floor, 3, collar, order: 2)
  expect recuts_of(floor, 1) == [(40, 7, collar, 10)]
  floor.give_bundle(3, 1)
  expect progress_of(floor, 1) == [(10, 0, 10, 0)] and floor.recuts(1) == []
  expect recuts_of(floor, 2)
    == [(40, none, body, 10), (40, none, collar, 10), (40, none, sleeves, 10)]
}

test "a bundle at a station keeps its place and its age, and goes by its new order's due time" {
  var floor = blouse_line()
  cut(edit floor, 1, collar, order: 1)
  cut(edit floor, 2, collar)
  _ = deliver(edit floor)
  expect floor.next_job(1) == [1]
  floor.give_bundle(2, 2)
  expect floor.status(1)?.place == :waiting(1) and floor.status(2)?.place == :waiting(1)
  expect floor.recalls() == [] and floor.next_job(1) == [2]
  floor.give_bundle(1, 2)
  expect floor.next_job(1) == [1]
  floor.give_bundle(1, none)
  expect orders_of(floor) == [none, 2] and floor.next_job(1) == [2]
}

// Bodies 1 and sewn collars 2, both of order 1, have arrived at station 2.
fn line_at_join() -> Floor {
  var floor = blouse_line()
  cut(edit floor, 1, body, order: 1)
  cut_sewn_collars(edit floor, 2, order: 1)
  expect deliver(edit floor) == [(1, 2), (2, 2)]
  floor
}

test "joined work is given with all of its parts, and is still due for its repair" {
  var floor = line_at_join()
  expect floor.finish(2, [1, 2]).tag == 1
  floor.fail_inspection(1, [Fault { step: 1, count: 2 }])
  floor.give_bundle(1, 2)
  expect floor.status(1) is some(it) and it.place is :on_loop and it.is_repair and it.step == 1
  expect recuts_of(floor, 2) == [(40, 7, sleeves, 10)]
  cut(edit floor, 3, sleeves, order: 2)
  sew_all(edit floor)
  expect progress_of(floor, 2) == [(10, 10, 0, 0)] and progress_of(floor, 1) == [(10, 0, 0, 10)]
}

test "finished garments stay with their order, and the new one may get more than it wants" {
  var floor = blouse_line()
  cut_several(edit floor, 1, 3, [body, collar, sleeves], order: 1)
  sew_all(edit floor)
  cut_several(edit floor, 4, 6, [body, collar, sleeves], 15, order: 1)
  expect progress_of(floor, 1) == [(10, 10, 15, 0)]
  give_all(edit floor, 2)
  expect progress_of(floor, 1) == [(10, 10, 0, 0)] and progress_of(floor, 2) == [(10, 0, 15, 0)]
  expect floor.tally() == Tally { cut: 75, in_progress: 45, finished: 30, scrapped: 0 }
}

test "a bundle isn't given to an order that it couldn't be cut for, and nothing changes" {
  var floor = blouse_line()
  floor.add_style(2, blouse)
  floor.set_order(3, 2, 500, wanting(10, size: 42))
  floor.set_order(4, 1, 500, wanting(10, size: 42))
  cut(edit floor, 1, body, order: 1)
  before = copy floor
  expect floor.give_bundle(9, each<u64?>(9, 1, none)) fails :unknown_bundle
  expect floor.give_bundle(1, 9) fails :unknown_order
  expect floor.give_bundle(1, 3) fails :wrong_style
  expect floor.give_bundle(1, 4) fails :unknown_size
  expect floor == before
}

test "giving a bundle the order that it has, or none when it has none, changes nothing" {
  var floor = blouse_line()
  cut(edit floor, 1, body, order: 1)
  cut(edit floor, 2, body)
  before = copy floor
  floor.give_bundle(1, 1)
  floor.give_bundle(2, none)
  expect floor == before
}

test "a half-given set at a station is recalled, and giving the rest doesn't call that off" {
  var floor = line_at_join()
  floor.give_bundle(1, 2)
  expect floor.recalls() == [1, 2] and floor.next_job(2) == []
  expect floor.finish(2, [1, 2]) fails :mismatched
  floor.give_bundle(2, 2)
  expect floor.recalls() == [1, 2] and floor.next_job(2) == []
}

test "a set stays at its station if it's all given before recalls are asked for" {
  var floor = line_at_join()
  give_all(edit floor, 2)
  expect floor.recalls() == [] and floor.next_job(2) == [1, 2]
}

test "a bundle that's in hand by itself is given, and stays in hand" {
  var floor = blouse_line()
  cut(edit floor, 1, collar, order: 1)
  _ = deliver(edit floor)
  floor.start(1, [1])
  floor.give_bundle(1, 2)
  expect in_hand(floor) == [1] and floor.recalls() == []
  expect floor.finish(1, [1]).tag == 1 and orders_of(floor) == [2]
}

test "the repair of a join is in hand by itself, so it can be given" {
  var floor = line_at_join()
  _ = floor.finish(2, [1, 2])
  floor.fail_inspection(1, [Fault { step: 1, count: 2 }])
  _ = deliver(edit floor)
  floor.start(2, [1])
  floor.give_bundle(1, 2)
  expect in_hand(floor) == [1] and orders_of(floor) == [2]
}

test "a bundle of a join in hand keeps its order until that's finished or withdrawn" {
  var floor = line_at_join()
  floor.start(2, [1, 2])
  before = copy floor
  tag = each(u64(1), 2)
  expect floor.give_bundle(tag, each<u64?>(2, none)) fails :job_in_hand
  expect floor.give_bundle(tag, 9) fails :unknown_order
  floor.give_bundle(tag, 1)
  expect floor == before

  if each(true, false) { _ = floor.finish(2, [1, 2]) } else { floor.withdraw(tag) }
  give_all(edit floor, 2)
  expect recuts_of(floor, 2) == [(40, 7, sleeves, 10)]
}

test "a join in hand doesn't keep the other bundles at its station from being given" {
  var floor = line_at_join()
  floor.start(2, [1, 2])
  cut_sewn_collars(edit floor, 3, order: 1)
  cut(edit floor, 4, body, order: 1)
  expect deliver(edit floor) == [(4, 2), (3, 2)]
  floor.give_bundle(3, 2)
  expect orders_of(floor) == [1, 1, 2, 1]
  expect in_hand(floor) == [1, 2] and floor.recalls() == [3, 4]
}
