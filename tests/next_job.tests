// Which of a station's bundles make its next job, while others are still on their way.

import ../sewing { Floor }
import ../src/samples { body, collar, joining }
import ./helpers/floors { shirt_floor, vest }
import ./helpers/shorthand { cut, cut_several, deliver, dispatch, staff }

test "a station has a job only when all of it has arrived, and the operator is there" {
  var floor = shirt_floor()
  staff(edit floor, 1, [joining], capacity: 2)
  cut(edit floor, 2, body, style: vest)
  cut(edit floor, 1, collar, style: vest)
  _ = floor.dispatch()
  floor.arrive(1, 1)
  expect floor.next_job(1) == []
  floor.arrive(2, 1)
  expect floor.next_job(1) == [2, 1]
  floor.set_presence(1, :on_break)
  expect floor.next_job(1) == []
  expect floor.next_job(9) fails :unknown_station
}

test "a set that has arrived doesn't wait for a full one that's on its way" {
  var floor = shirt_floor()
  staff(edit floor, 1, [joining])
  cut_several(edit floor, 1, 2, [body, collar], style: vest)
  floor.scrap(2, 1)
  _ = deliver(edit floor)
  cut_several(edit floor, 3, 4, [body, collar], style: vest)
  expect dispatch(edit floor) == [(3, 1), (4, 1)]
  expect floor.next_job(1) == [1, 2]
}

// Station 1 has bundles 3 and 2 to join. The older bundle 1 is on its way there, with 4.
fn floor_with_overtaken_part() -> Floor {
  var floor = shirt_floor()
  cut_several(edit floor, 1, 4, [body, collar], style: vest)
  staff(edit floor, 1, [joining])
  _ = floor.dispatch()
  for tag in [u64(3), 2] { floor.arrive(tag, 1) }
  floor
}

test "a set that has arrived doesn't wait for an older part that's on its way" {
  expect floor_with_overtaken_part().next_job(1) == [3, 2]
}

test "a spare part that's on its way is recalled, and not one just like it that has arrived" {
  var floor = floor_with_overtaken_part()
  floor.scrap(4, 10)
  expect floor.recalls() == [1] and floor.next_job(1) == [3, 2]
}

test "a remnant that has arrived doesn't split a full bundle whose match is on its way" {
  var floor = shirt_floor()
  staff(edit floor, 1, [joining])
  cut_several(edit floor, 1, 4, [body, collar], style: vest)
  for tag in [u64(3), 4] { floor.scrap(tag, 8) }
  _ = floor.dispatch()
  for tag in [u64(1), 4] { floor.arrive(tag, 1) }
  expect floor.next_job(1) == []
}
