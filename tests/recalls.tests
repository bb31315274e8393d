// A recall stands until its bundle leaves the station or is started.

import ./floors { deliver }
import ./timed { Line }
import ./workshop { add_bundles, workshop }

const eight_hours = 8 * 3600

test "a broken set is recalled once, however long that takes, and the whole sets are sewn" {
  var floor = workshop([1], [[1]], capacity: 5)
  add_bundles(edit floor, 4, 1, 9)
  recall_seconds = each(40, 0, 60)
  var line = Line(floor, 1, (40, 40), (recall_seconds, recall_seconds))
  line.run_until(5)
  line.scrap(2)
  line.run_until(eight_hours)
  expect line.recalled == [1, 3] and line.garments == 20
}

test "a bundle that's being taken back isn't matched with a set that comes after it" {
  var floor = workshop([1], [[1]], capacity: 3)
  add_bundles(edit floor, 3, 1, 4)
  expect deliver(edit floor) == [(1, 1), (2, 1)]
  floor.scrap(2, 10)
  expect floor.recalls() == [1]
  expect deliver(edit floor) == [(3, 1), (4, 1)]
  expect floor.recalls() == [1] and floor.next_job(1) == [3, 4]
  floor.withdraw(1)
  expect floor.recalls() == []
}

test "a recall outlasts its reason and a scan, but not a start or a finish" {
  var floor = workshop([1], [[1]], capacity: 3)
  add_bundles(edit floor, 1, 1, 4)
  _ = deliver(edit floor)
  floor.unseat(1)
  expect floor.recalls() == [1, 2, 3]
  floor.seat(1, 1)
  floor.arrive(1, 1)
  expect floor.recalls() == [1, 2, 3] and floor.next_job(1) == [] and floor.dispatch() == []
  floor.start(1, [1])
  expect floor.recalls() == [2, 3]
  _ = floor.finish(1, [2])
  expect floor.recalls() == [3]
}
