// What to cut for an order that's short.

import ../sewing { Tally }
import ../src/samples { body, collar, sleeves }
import ./helpers/floors { blouse_line, sew_all }
import ./helpers/shorthand { cut, cut_several, deliver, progress_of, recuts_of, wanting }

test "scrapped pieces are recut, and the order is then finished with nothing left over" {
  var floor = blouse_line()
  floor.set_order(1, 1, 500, wanting(20))
  cut_several(edit floor, 1, 3, [body, collar, sleeves], 20, order: 1)
  expect progress_of(floor, 1) == [(20, 0, 20, 0)]

  floor.scrap(2, 2)
  _ = deliver(edit floor)
  _ = floor.finish(1, [2])
  _ = deliver(edit floor)
  floor.scrap(floor.finish(2, [1, 2]).tag, 1)
  expect progress_of(floor, 1) == [(20, 0, 17, 3)]
  expect recuts_of(floor, 1) == [(40, 7, body, 1), (40, 7, collar, 3)]

  cut(edit floor, 4, body, 1, order: 1)
  cut(edit floor, 5, collar, 3, order: 1)
  expect floor.recuts(1) == []
  sew_all(edit floor)
  expect progress_of(floor, 1) == [(20, 20, 0, 0)] and progress_of(floor, 2) == [(10, 0, 0, 10)]
  expect floor.tally() == Tally { cut: 64, in_progress: 0, finished: 60, scrapped: 4 }
  floor.set_order(1, 1, 500, wanting(15))
  expect progress_of(floor, 1) == [(15, 20, 0, 0)]
}

test "spare pieces are used up first, where they save the most, and then in the lowest lot" {
  var floor = blouse_line()
  for part in [body, collar, sleeves] { cut(edit floor, part, part, 1, order: 1, lot: 9) }
  cut(edit floor, 4, body, 3, order: 1, lot: 8)
  cut(edit floor, 5, collar, 2, order: 1, lot: 8)
  cut(edit floor, 6, body, 4, order: 1, lot: 7)
  expect progress_of(floor, 1) == [(10, 0, 1, 9)]
  expect recuts_of(floor, 1) == [
    (40, 7, collar, 4),
    (40, 7, sleeves, 4),
    (40, 8, collar, 1),
    (40, 8, sleeves, 3),
    (40, none, body, 2),
    (40, none, collar, 2),
    (40, none, sleeves, 2),
  ]

  floor.set_order(1, 1, 500, wanting(5))
  expect recuts_of(floor, 1) == [(40, 7, collar, 2), (40, 7, sleeves, 2), (40, 8, sleeves, 2)]
}

test "billions of garments are listed at once, with the smallest size first" {
  var floor = blouse_line()
  many: u32 = 4_000_000_000
  floor.set_order(1, 1, 500, wanting(many, size: 38))
  expect floor.progress(1).map(it => it.size) == [38, 40]
  expect recuts_of(floor, 1) == [
    (38, none, body, many),
    (38, none, collar, many),
    (38, none, sleeves, many),
    (40, none, body, 10),
    (40, none, collar, 10),
    (40, none, sleeves, 10),
  ]
}

test "a lot may hold more pieces than one bundle can" {
  var floor = blouse_line()
  most = u32.max_value()
  floor.set_order(1, 1, 500, wanting(most))
  for tag in [u64(1), 2] { cut(edit floor, tag, body, most, order: 1) }
  expect recuts_of(floor, 1) == [(40, 7, collar, most), (40, 7, sleeves, most)]
  cut_several(edit floor, 3, 5, [body, collar, sleeves], most, order: 1)
  cut_several(edit floor, 6, 8, [body, collar, sleeves], most, order: 1)
  expect progress_of(floor, 1) == [(most, 0, 2 * Int(most), 0)] and floor.recuts(1) == []
}

test "an unknown order has no recuts to ask for" {
  expect blouse_line().recuts(3) fails :unknown_order
}
