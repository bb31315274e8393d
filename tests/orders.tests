// Orders, and the bundles that are cut for them.

import ../sewing { Floor }
import ../src/finishing { Sewn }
import ../src/samples { blouse, body, collar, sleeves }
import ./helpers/floors { blouse_line, cut_sewn_collars }
import ./helpers/shorthand { cut, deliver, in_hand, orders_of, progress_of, wanting }

test "a bundle may name an order, even beyond what it wants" {
  var floor = blouse_line()
  floor.set_order(0, 1, 0, wanting(0))
  cut(edit floor, 1, body, 99, order: 1)
  cut(edit floor, 2, body)
  cut(edit floor, 3, body, order: 0)
  expect orders_of(floor) == [1, none, 0]
}

test "an order that's reported again gains the sizes named, and keeps its others" {
  var floor = blouse_line()
  floor.set_order(1, 1, 500, wanting(5, size: 42))
  cut(edit floor, 1, body, order: 1, size: 40)
  cut(edit floor, 2, body, order: 1, size: 42)
  expect cut(edit floor, 3, body, order: 2, size: 42) fails :unknown_size
}

test "joined work and remnants keep their order" {
  var floor = blouse_line()
  cut_sewn_collars(edit floor, 1, 8, order: 2)
  cut(edit floor, 2, body, order: 2)
  _ = deliver(edit floor)
  _ = floor.finish(2, [1, 2])
  expect orders_of(floor) == [2, 2]
}

test "an order or a bundle that doesn't fit is refused, and changes nothing" {
  var floor = blouse_line()
  floor.add_style(2, blouse)
  before = copy floor
  expect floor.set_order(3, 9, 500, wanting(10)) fails :unknown_style
  expect floor.set_order(1, 2, 500, wanting(10)) fails :wrong_style
  twice = wanting(1, size: 42) + wanting(1, size: 42)
  expect floor.set_order(each(u64(1), 3), 1, 1, twice) fails :repeated_size
  expect cut(edit floor, 1, collar, order: 3) fails :unknown_order
  expect cut(edit floor, 1, collar, order: 1, style: 2) fails :wrong_style
  expect cut(edit floor, 1, collar, order: 1, size: 42) fails :unknown_size
  expect floor.close_order(3) fails :unknown_order
  expect floor == before
}

// Collars 1 and 2 are sewn, and each has the order with its number.
fn line_with_collars() -> Floor {
  var floor = blouse_line()
  cut_sewn_collars(edit floor, 1, order: 1)
  cut_sewn_collars(edit floor, 2, order: 2)
  floor
}

test "parts match only within one order" {
  var floor = line_with_collars()
  cut(edit floor, 3, body)
  expect deliver(edit floor) == []
  cut(edit floor, 4, body, order: 1)
  cut(edit floor, 5, body, order: 2)
  expect deliver(edit floor) == [(5, 2), (2, 2), (4, 2), (1, 2)]
  expect floor.start(2, [4, 2]) fails :mismatched
  expect floor.finish(2, [4, 2]) fails :mismatched
  expect floor.finish(2, [4, 1]).tag == 4 and floor.status(4)?.ticket.order == 1
}

test "a part with no order isn't joined to one that has an order" {
  var floor = line_with_collars()
  cut_sewn_collars(edit floor, 3)
  cut(edit floor, 4, body, order: 1)
  cut(edit floor, 5, body)
  expect deliver(edit floor).size == 4
  (first, second) = each<(u64, u64)>((4, 3), (3, 4), (5, 1), (1, 5))
  expect floor.start(2, [first, second]) fails :mismatched
  expect floor.finish(2, [first, second]) fails :mismatched
}

test "a part that's left at a station isn't matched with another order's" {
  var floor = line_with_collars()
  cut(edit floor, 4, body, order: 1)
  cut(edit floor, 5, body, order: 2)
  _ = deliver(edit floor)
  floor.withdraw(1)
  floor.withdraw(5)
  expect floor.next_job(2) == [] and floor.recalls() == [2, 4]
}

test "a closed order's job stays in hand, and its work then matches work with no order" {
  var floor = blouse_line()
  cut_sewn_collars(edit floor, 1, order: 1)
  cut(edit floor, 2, body, order: 1)
  _ = deliver(edit floor)
  floor.start(2, [1, 2])
  cut(edit floor, 3, sleeves)

  floor.close_order(1)
  expect in_hand(floor) == [1, 2] and orders_of(floor) == [none, none, none]
  expect floor.close_order(1) fails :unknown_order
  expect floor.progress(1) fails :unknown_order
  _ = floor.finish(2, [1, 2])
  expect deliver(edit floor) == [(2, 2), (3, 2)]
  expect floor.finish(2, [2, 3]) == Sewn { tag: 2, count: 10, is_finished: true }
  floor.set_order(1, 1, 500, wanting(10))
  expect progress_of(floor, 1) == [(10, 0, 0, 10)]
}

test "a closed order's number is used afresh, and other orders keep their bundles" {
  var floor = line_with_collars()
  floor.close_order(1)
  floor.set_order(1, 1, 500, wanting(10, size: 42))
  expect cut(edit floor, 3, body, order: 1, size: 40) fails :unknown_size
  expect orders_of(floor) == [none, 2]

  floor.close_order(1)
  floor.add_style(2, blouse)
  floor.set_order(1, 2, 500, [])
}
