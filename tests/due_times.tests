// Which order's work goes first.

import ../src/bundle { Fault }
import ../src/samples { body, collar, stitching }
import ./helpers/floors { blouse_line, cut_sewn_collars }
import ./helpers/shorthand { cut, deliver, wanting }

test "the sooner order goes first, on the loop and at a station, and nothing is recalled for it" {
  var floor = blouse_line()
  floor.set_station(1, 2, [stitching])
  cut(edit floor, 1, collar)
  cut(edit floor, 2, collar, order: 1)
  cut(edit floor, 3, collar, order: 2)
  expect deliver(edit floor) == [(3, 1), (2, 1)]
  expect floor.next_job(1) == [3]
  floor.set_order(1, 1, 100, [])
  expect floor.next_job(1) == [2] and floor.recalls() == []
  expect floor.progress(1)[0].wanted == 10
}

test "a rush waits for room at a station that's full of other work" {
  var floor = blouse_line()
  floor.set_station(1, 1, [stitching])
  cut(edit floor, 1, collar)
  _ = deliver(edit floor)
  cut(edit floor, 2, collar, order: 2)
  expect floor.recalls() == [] and deliver(edit floor) == []
}

test "a repair goes before a sooner order, and within an order what's lacked goes first" {
  var floor = blouse_line()
  cut_sewn_collars(edit floor, 1, order: 1)
  floor.fail_inspection(1, [Fault { step: 0, count: 1 }])
  cut(edit floor, 2, collar)
  cut(edit floor, 3, collar, order: 1, lot: 8)
  cut(edit floor, 4, collar, order: 1, lot: 9)
  cut(edit floor, 5, collar, order: 2)
  cut(edit floor, 6, body, order: 1, lot: 9)
  cut(edit floor, 7, body, order: 2, lot: 8)
  expect deliver(edit floor) == [(1, 1), (5, 1), (4, 1), (3, 1)]
  expect floor.status(2)?.place == :on_loop
}

test "repairs go by due time too" {
  var floor = blouse_line()
  cut_sewn_collars(edit floor, 1)
  cut_sewn_collars(edit floor, 2, order: 1)
  cut_sewn_collars(edit floor, 3, order: 2)
  for tag in floor.tags() { floor.fail_inspection(tag, [Fault { step: 0, count: 1 }]) }
  expect deliver(edit floor) == [(3, 1), (2, 1), (1, 1)]
  expect floor.next_job(1) == [3]
}

test "orders that are due together go by what's lacked, and then by age" {
  var floor = blouse_line()
  floor.set_order(2, 1, 500, [])
  cut(edit floor, 1, collar, order: 2)
  cut(edit floor, 2, collar, order: 1)
  cut(edit floor, 3, collar, order: 2)
  cut(edit floor, 4, collar, order: 2, lot: 8)
  cut(edit floor, 5, body, order: 2, lot: 8)
  expect deliver(edit floor) == [(4, 1), (1, 1), (2, 1), (3, 1)]
}

test "even the latest due time goes before work with no order" {
  var floor = blouse_line()
  for at, due in [Int.max_value(), 0, Int.min_value()] {
    floor.set_order(u64(at), 1, due, wanting(10))
  }

  cut(edit floor, 9, collar)
  for tag in [u64(0), 1, 2] { cut(edit floor, tag, collar, order: tag) }
  expect deliver(edit floor) == [(2, 1), (1, 1), (0, 1), (9, 1)]
}
