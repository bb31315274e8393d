// Orders, and the bundles that are cut for them.

import ../sewing { Ticket }
import ../src/bundle { Cloth }
import ./floors { deliver }
import ./shirts { body, collar, cut, cut_sewn_collars, orders_of, shirt, shirt_line, wanting }

test "a bundle may name an order, even beyond what it wants" {
  var floor = shirt_line()
  floor.set_order(0, 1, 0, wanting(0))
  cut(edit floor, 1, body, 1, count: 99)
  cut(edit floor, 2, body, none)
  cut(edit floor, 3, body, 0)
  expect orders_of(floor) == [1, none, 0]
}

test "an order that's reported again gains the sizes named, and keeps its others" {
  var floor = shirt_line()
  floor.set_order(1, 1, 500, wanting(5, size: 42))
  cut(edit floor, 1, body, 1, size: 40)
  cut(edit floor, 2, body, 1, size: 42)
  expect cut(edit floor, 3, body, 2, size: 42) fails :unknown_size
}

test "joined work and remnants keep their order" {
  var floor = shirt_line()
  cut_sewn_collars(edit floor, 1, 2, count: 8)
  cut(edit floor, 2, body, 2)
  _ = deliver(edit floor)
  _ = floor.finish(2, [1, 2])
  expect orders_of(floor) == [2, 2]
}

test "an order or a bundle that doesn't fit is refused, and changes nothing" {
  var floor = shirt_line()
  floor.add_style(2, shirt)
  before = copy floor
  expect floor.set_order(3, 9, 500, wanting(10)) fails :unknown_style
  expect floor.set_order(1, 2, 500, wanting(10)) fails :wrong_style
  twice = wanting(1, size: 42) + wanting(1, size: 42)
  expect floor.set_order(each(u64(1), 3), 1, 1, twice) fails :repeated_size
  expect cut(edit floor, 1, collar, 3) fails :unknown_order
  cloth = Cloth { size: 40, lot: 7 }
  other_style = Ticket { tag: 1, style: 2, part: collar, cloth, count: 10, order: 1 }
  expect floor.add_bundle(other_style) fails :wrong_style
  expect cut(edit floor, 1, collar, 1, size: 42) fails :unknown_size
  expect floor == before
}
