// Which work goes first: repairs, then the sooner order, and then parts that a garment lacks.

import ../sewing { Floor }
import ../src/bundle { Fault }
import ../src/conveyor { Tag }
import ../src/samples { body, collar, hemming, joining, shirt, sleeves, stitching }
import ../src/style { Operation, Part }
import ./helpers/floors { blouse_line, cut_sewn_collars, floor_at_join, floor_for, shirt_floor }
import ./helpers/shorthand { cut, deliver, dispatch, staff, wanting }

test "the sooner order goes first, on the loop and at a station, and nothing is recalled for it" {
  var floor = blouse_line()
  floor.set_station(1, 2, [stitching])
  cut(edit floor, 1, collar)
  cut(edit floor, 2, collar, order: 1)
  cut(edit floor, 3, collar, order: 2)
  expect deliver(edit floor) == [(3, 1), (2, 1)]
  expect floor.next_job(1) == [3]
  floor.set_order(1, 1, 100, [])
  expect floor.next_job(1) == [2] and floor.recalls() == []
  expect floor.progress(1)[0].wanted == 10
}

test "a rush waits for room at a station that's full of other work" {
  var floor = blouse_line()
  floor.set_station(1, 1, [stitching])
  cut(edit floor, 1, collar)
  _ = deliver(edit floor)
  cut(edit floor, 2, collar, order: 2)
  expect floor.recalls() == [] and deliver(edit floor) == []
}

test "a repair goes before a sooner order, and within an order what's lacked goes first" {
  var floor = blouse_line()
  cut_sewn_collars(edit floor, 1, order: 1)
  floor.fail_inspection(1, [Fault { step: 0, count: 1 }])
  cut(edit floor, 2, collar)
  cut(edit floor, 3, collar, order: 1, lot: 8)
  cut(edit floor, 4, collar, order: 1, lot: 9)
  cut(edit floor, 5, collar, order: 2)
  cut(edit floor, 6, body, order: 1, lot: 9)
  cut(edit floor, 7, body, order: 2, lot: 8)
  expect deliver(edit floor) == [(1, 1), (5, 1), (4, 1), (3, 1)]
  expect floor.status(2)?.place == :on_loop
}

test "repairs go by due time too" {
  var floor = blouse_line()
  cut_sewn_collars(edit floor, 1)
  cut_sewn_collars(edit floor, 2, order: 1)
  cut_sewn_collars(edit floor, 3, order: 2)
  for tag in floor.tags() { floor.fail_inspection(tag, [Fault { step: 0, count: 1 }]) }
  expect deliver(edit floor) == [(3, 1), (2, 1), (1, 1)]
  expect floor.next_job(1) == [3]
}

test "orders that are due together go by what's lacked, and then by age" {
  var floor = blouse_line()
  floor.set_order(2, 1, 500, [])
  cut(edit floor, 1, collar, order: 2)
  cut(edit floor, 2, collar, order: 1)
  cut(edit floor, 3, collar, order: 2)
  cut(edit floor, 4, collar, order: 2, lot: 8)
  cut(edit floor, 5, body, order: 2, lot: 8)
  expect deliver(edit floor) == [(4, 1), (1, 1), (2, 1), (3, 1)]
}

test "even the latest due time goes before work with no order" {
  var floor = blouse_line()
  for at, due in [Int.max_value(), 0, Int.min_value()] {
    floor.set_order(u64(at), 1, due, wanting(10))
  }

  cut(edit floor, 9, collar)
  for tag in [u64(0), 1, 2] { cut(edit floor, tag, collar, order: tag) }
  expect deliver(edit floor) == [(2, 1), (1, 1), (0, 1), (9, 1)]
}

test "a repair goes ahead of older work" {
  var floor = shirt_floor()
  staff(edit floor, 1, [stitching], capacity: 1)
  cut(edit floor, 1, sleeves)
  cut(edit floor, 2, collar)
  _ = deliver(edit floor)
  _ = floor.finish(1, [2])
  staff(edit floor, 1, [stitching, hemming], capacity: 1)
  floor.fail_inspection(2, [Fault { step: 0, count: 1 }])
  expect dispatch(edit floor) == [(2, 1)]
}

// Takes a bundle through its hemming, at a station that does nothing else.
fn hem(edit floor: Floor, tag: Tag) {
  staff(edit floor, 99, [hemming], capacity: 9)
  _ = deliver(edit floor)
  _ = floor.finish(99, [tag])
}

test "a collar that a waiting body lacks goes ahead of older ones in other sizes and lots" {
  var floor = shirt_floor()
  cut(edit floor, 1, collar, lot: 8)
  cut(edit floor, 2, collar, size: 42)
  cut(edit floor, 3, collar)
  cut(edit floor, 4, body)
  hem(edit floor, 4)
  staff(edit floor, 1, [stitching], capacity: 2)
  expect dispatch(edit floor) == [(3, 1), (1, 1)]
}

test "a part isn't favored once the join has enough of it" {
  var floor = floor_at_join(each(u32(9), 10), 10, 10)
  cut(edit floor, 4, collar, lot: 8)
  cut(edit floor, 5, collar)
  expect dispatch(edit floor) == [(4, 1), (5, 1)]
}

test "a part that awaits repair isn't ready, so another is favored in its place" {
  var floor = floor_at_join()
  floor.fail_inspection(2, [Fault { step: 0, count: 1 }])
  cut(edit floor, 4, collar, lot: 8)
  cut(edit floor, 5, collar)
  expect dispatch(edit floor) == [(2, 1), (5, 1), (4, 1)]
}

test "a part whose own join has to be redone isn't ready for the next one" {
  stand: Part = 4
  var floor = floor_for([
    Operation { skill: joining, seconds: 5, parts: [collar, stand] },
    Operation { skill: hemming, seconds: 5, parts: [body] },
    Operation { skill: stitching, seconds: 5, parts: [body, collar] },
  ])

  staff(edit floor, 1, [joining], capacity: 2)
  cut(edit floor, 1, collar)
  cut(edit floor, 2, stand)
  _ = deliver(edit floor)
  _ = floor.finish(1, [1, 2])
  staff(edit floor, 1, [hemming], capacity: 2)
  cut(edit floor, 3, body, lot: 8)
  cut(edit floor, 4, body)

  // While the collar is sound it waits for body 4, which then goes first.
  is_faulty = each(false, true)
  if is_faulty { floor.fail_inspection(1, [Fault { step: 0, count: 1 }]) }
  expect dispatch(edit floor) == if is_faulty { [(3, 1), (4, 1)] } else { [(4, 1), (3, 1)] }
}

test "a part isn't favored for a garment of another style" {
  var floor = shirt_floor()
  floor.add_style(2, shirt)
  cut(edit floor, 1, collar, style: 2)
  cut(edit floor, 2, collar)
  cut(edit floor, 3, body)
  hem(edit floor, 3)
  staff(edit floor, 1, [stitching], capacity: 2)
  expect dispatch(edit floor) == [(2, 1), (1, 1)]
}

test "a part is favored for a garment that waits two joins ahead" {
  stand: Part = 4
  var floor = floor_for([
    Operation { skill: stitching, seconds: 5, parts: [stand] },
    Operation { skill: joining, seconds: 5, parts: [collar, stand] },
    Operation { skill: joining, seconds: 5, parts: [body, collar] },
  ])

  staff(edit floor, 1, [stitching], capacity: 1)
  cut(edit floor, 1, stand, lot: 8)
  cut(edit floor, 2, stand)
  cut(edit floor, 3, body)
  expect dispatch(edit floor) == [(2, 1)]
}

test "a station's own queue is reordered when a garment starts to wait" {
  var floor = shirt_floor()
  staff(edit floor, 1, [stitching], capacity: 9)
  cut(edit floor, 1, collar, lot: 8)
  cut(edit floor, 2, collar)
  cut(edit floor, 3, body)
  _ = deliver(edit floor)
  expect floor.next_job(1) == [1]
  hem(edit floor, 3)
  expect floor.next_job(1) == [2]
}
