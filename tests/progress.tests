// How an order stands.

import ../src/bundle { Fault }
import ../src/samples { body, collar, sleeves }
import ./helpers/floors { blouse_line, cut_sewn_collars, sew_all }
import ./helpers/shorthand { cut, cut_several, deliver, progress_of, wanting }

test "finished garments count toward their own order and size, even beyond those wanted" {
  var floor = blouse_line()
  floor.set_order(1, 1, 500, wanting(5, size: 38))
  cut_several(edit floor, 1, 3, [body, collar, sleeves], 12, order: 1)
  cut_several(edit floor, 4, 6, [body, collar, sleeves], 2, order: 1, size: 38)
  cut_several(edit floor, 7, 9, [body, collar, sleeves], 3)
  expect progress_of(floor, 1) == [(5, 0, 2, 3), (10, 0, 12, 0)]
  sew_all(edit floor)
  expect progress_of(floor, 1) == [(5, 2, 0, 3), (10, 12, 0, 0)]
  expect progress_of(floor, 2) == [(10, 0, 0, 10)]
}

test "an order keeps its progress when it's reported again, and loses it when it's closed" {
  var floor = blouse_line()
  cut_several(edit floor, 1, 3, [body, collar, sleeves], 4, order: 1)
  sew_all(edit floor)
  cut_several(edit floor, 1, 3, [body, collar, sleeves], 3, order: 1)
  floor.set_order(1, 1, 9, wanting(0))
  expect progress_of(floor, 1) == [(0, 4, 3, 0)]
  floor.close_order(1)
  floor.set_order(1, 1, 9, wanting(10))
  sew_all(edit floor)
  expect progress_of(floor, 1) == [(10, 0, 0, 10)]
}

test "parts of different lots or orders don't add up to a garment" {
  var floor = blouse_line()
  cut(edit floor, 1, body, order: 1)
  cut(edit floor, 2, collar, order: 1)
  cut(edit floor, 3, sleeves, order: 1, lot: 8)
  cut(edit floor, 4, sleeves, order: 2)
  cut(edit floor, 5, sleeves)
  expect progress_of(floor, 1) == [(10, 0, 0, 10)]
}

test "a piece counts whether it's in hand, joined, faulty or stalled" {
  var floor = blouse_line()
  cut_sewn_collars(edit floor, 1, 6, order: 1)
  cut(edit floor, 2, body, order: 1)
  _ = deliver(edit floor)
  cut(edit floor, 3, sleeves, order: 1)
  floor.start(2, [1, 2])
  expect progress_of(floor, 1) == [(10, 0, 6, 4)]
  _ = floor.finish(2, [1, 2])
  expect progress_of(floor, 1) == [(10, 0, 6, 4)]
  floor.fail_inspection(1, [Fault { step: 0, count: 6 }])
  floor.unseat(1)
  expect floor.stalled().size == 1 and progress_of(floor, 1) == [(10, 0, 6, 4)]
}

test "an order with no sizes has no lines, and an unknown one is refused" {
  var floor = blouse_line()
  expect floor.progress(3) fails :unknown_order
  floor.set_order(3, 1, 0, [])
  expect floor.progress(3) == []
}
