// Which station a bundle is sent to, if any.

import ../src/samples { body, collar, hemming, joining, stitching }
import ./helpers/floors { shirt_floor, stitched, two_parts, vest, vest_operations, workshop }
import ./helpers/shorthand { cut, cut_several, deliver, dispatch, staff, wanting }

test "a bundle goes only where the machine and a working operator can do its operation" {
  var floor = shirt_floor()
  staff(edit floor, 1, [hemming], capacity: 5)
  floor.set_skill(1, stitching, 100)
  staff(edit floor, 2, [stitching], capacity: 5, pace: 0)
  floor.set_station(3, 5, [stitching])
  staff(edit floor, 4, [stitching], capacity: 5)
  floor.set_presence(4, :on_break)
  cut(edit floor, 1, collar)
  expect dispatch(edit floor) == []
  floor.set_presence(4, :working)
  expect dispatch(edit floor) == [(1, 4)] and dispatch(edit floor) == []
}

test "a bundle goes to the station that will be done with it soonest" {
  var floor = shirt_floor()
  staff(edit floor, 1, [stitching], capacity: 9, pace: 100)
  staff(edit floor, 2, [stitching], capacity: 9, pace: 250)
  cut_several(edit floor, 1, 4, [collar])
  expect dispatch(edit floor) == [(1, 2), (2, 2), (3, 1), (4, 2)]

  // The backlogs are now 300 and 360 seconds. One collar takes 30 and 12.
  cut(edit floor, 5, collar, 1)
  expect dispatch(edit floor) == [(5, 1)]
}

test "a bundle doesn't wait for a full station, even one that would be done with it sooner" {
  var floor = workshop([], [])
  staff(edit floor, 1, [stitching], capacity: 1, pace: 200)
  staff(edit floor, 2, [stitching], pace: 50)
  cut_several(edit floor, 1, 2, [body])
  expect dispatch(edit floor) == [(1, 1), (2, 2)]
}

test "a station's whole backlog counts, even against a bundle that would go ahead of it" {
  var floor = workshop([], [])
  staff(edit floor, 1, [stitching], pace: 200)
  cut_several(edit floor, 1, 3, [body])
  _ = deliver(edit floor)
  staff(edit floor, 2, [stitching], pace: 60)
  floor.set_order(1, stitched, 0, wanting(10))
  cut(edit floor, 4, body, order: 1)
  expect dispatch(edit floor) == [(4, 2)]
}

test "the oldest bundles get a station's places, and the rest stay on the loop" {
  var floor = shirt_floor()
  staff(edit floor, 1, [stitching], capacity: 2)
  for tag in [u64(9), 3, 7] { cut(edit floor, tag, collar) }
  expect dispatch(edit floor) == [(9, 1), (3, 1)]
  expect floor.arrive(7, 1) fails :wrong_station
  floor.arrive(9, 1)
  expect dispatch(edit floor) == []
  expect floor.set_station(1, 1, []) fails :over_capacity
  floor.scrap(3, 10)
  expect dispatch(edit floor) == [(7, 1)]
}

test "a set goes to one station, and only if it all fits" {
  var floor = shirt_floor()
  staff(edit floor, 1, [joining], capacity: 1)
  staff(edit floor, 2, [joining], capacity: 3)
  cut_several(edit floor, 1, 4, [body, collar], style: vest)
  expect dispatch(edit floor) == [(1, 2), (2, 2)]
}

test "parts of two styles aren't a set, even if the styles' operations are the same" {
  var floor = shirt_floor()
  staff(edit floor, 1, [joining], capacity: 9)
  cut_several(edit floor, 1, 2, [body, collar], style: vest)
  floor.scrap(2, 10)
  floor.add_style(3, vest_operations)
  cut(edit floor, 3, collar, style: 3)
  expect floor.status(1)?.ticket.style == vest and floor.status(3)?.ticket.style == 3
  expect dispatch(edit floor) == []

  cut(edit floor, 4, body, style: 3)
  expect dispatch(edit floor) == [(4, 1), (3, 1)]
}

test "later single bundles don't take the places that a set is waiting for" {
  var floor = shirt_floor()
  staff(edit floor, 1, [stitching, joining], capacity: 2)
  cut(edit floor, 1, collar)
  expect dispatch(edit floor) == [(1, 1)]

  cut_several(edit floor, 2, 3, [body, collar], style: vest)
  cut(edit floor, 4, collar)
  cut(edit floor, 5, collar)

  // This is too small for the set, so it isn't kept for it.
  staff(edit floor, 2, [stitching, joining], capacity: 1)
  expect dispatch(edit floor) == [(4, 2)]
  floor.scrap(1, 10)
  expect dispatch(edit floor) == [(2, 1), (3, 1)]
}

test "a station is kept for a set that can't fit until a job that was left unfinished is ended" {
  var floor = workshop([stitching], [[stitching]], capacity: 2)
  cut(edit floor, 1, body)
  _ = deliver(edit floor)
  floor.start(1, [1])
  floor.set_presence(1, :off_shift)
  floor.set_skill(2, stitching, 100)
  floor.seat(2, 1)

  cut_several(edit floor, 2, 3, [body, collar], style: two_parts)
  cut(edit floor, 4, body)
  expect dispatch(edit floor) == []
  _ = floor.finish(1, [1])
  expect dispatch(edit floor) == [(2, 1), (3, 1)]
}
