// What is recalled, and how long a recall stands.

import random
import ../src/bundle { Fault }
import ../src/samples { body, collar, hemming, joining, sleeves, stitching }
import ./helpers/floors {
  floor_at_join, shirt_floor, stitched, stitched_twice, three_parts, two_parts, vest, workshop,
}
import ./helpers/shorthand { cut, cut_several, deliver, dispatch, staff }
import ./helpers/timed { Line }

const eight_hours = 8 * 3600

test "the rest of a broken set is recalled, and holds its places until it's withdrawn" {
  var floor = floor_at_join()
  floor.set_station(1, 3, [joining])
  expect floor.recalls() == []
  match each(0..3) {
    0 => floor.scrap(2, 10)
    1 => floor.fail_inspection(2, [Fault { step: 0, count: 1 }])
    else => floor.withdraw(2)
  }

  cut_several(edit floor, 4, 5, [body, collar], style: vest)
  expect floor.recalls() == [1, 3] and dispatch(edit floor) == []
  for tag in floor.recalls() { floor.withdraw(tag) }
  expect floor.recalls() == [] and dispatch(edit floor) != []
  expect floor.withdraw(9) fails :unknown_bundle
}

test "waiting and incoming work is recalled from a station that can no longer do it" {
  var floor = shirt_floor()
  staff(edit floor, 1, [stitching], capacity: 2)
  floor.set_station(2, 2, [])
  cut(edit floor, 1, collar)
  _ = deliver(edit floor)
  cut(edit floor, 2, collar)
  _ = floor.dispatch()
  match each(0..4) {
    0 => floor.set_presence(1, :off_shift)
    1 => floor.seat(1, 2)
    2 => floor.set_skill(1, stitching, 0)
    else => floor.set_station(1, 2, [hemming])
  }

  expect floor.recalls() == [1, 2]
  floor.withdraw(2)
  expect floor.arrive(2, 1) fails :wrong_station
}

test "work waits through a break unless someone else could do it" {
  var floor = floor_at_join()
  floor.set_presence(1, :on_break)
  staff(edit floor, 2, [joining], capacity: 2)
  expect floor.recalls() == []
  floor.set_station(2, 3, [joining])
  is_at_lunch = each(false, true)
  if is_at_lunch { floor.set_presence(2, :on_break) }
  expect floor.recalls() == if is_at_lunch { [] } else { [1, 2, 3] }
}

test "a broken set is recalled once, however long that takes, and the whole sets are sewn" {
  var floor = workshop([stitching], [[stitching]], capacity: 5)
  cut_several(edit floor, 1, 9, [body, collar, sleeves], style: three_parts)
  recall_seconds = each(40, 0, 60)
  var line = Line(floor, 1, (40, 40), (recall_seconds, recall_seconds))
  line.run_until(5)
  line.scrap(2)
  line.run_until(eight_hours)
  expect line.recalled == [1, 3] and line.garments == 20
}

test "a bundle that's being taken back isn't matched with a set that comes after it" {
  var floor = workshop([stitching], [[stitching]], capacity: 3)
  cut_several(edit floor, 1, 4, [body, collar], style: two_parts)
  expect deliver(edit floor) == [(1, 1), (2, 1)]
  floor.scrap(2, 10)
  expect floor.recalls() == [1]
  expect deliver(edit floor) == [(3, 1), (4, 1)]
  expect floor.recalls() == [1] and floor.next_job(1) == [3, 4]
  floor.withdraw(1)
  expect floor.recalls() == []
}

test "a recall outlasts its reason and a scan, but not a start or a finish" {
  var floor = workshop([stitching], [[stitching]], capacity: 3)
  cut_several(edit floor, 1, 4, [body])
  _ = deliver(edit floor)
  floor.unseat(1)
  expect floor.recalls() == [1, 2, 3]
  floor.seat(1, 1)
  floor.arrive(1, 1)
  expect floor.recalls() == [1, 2, 3] and floor.next_job(1) == [] and floor.dispatch() == []
  floor.start(1, [1])
  expect floor.recalls() == [2, 3]
  _ = floor.finish(1, [2])
  expect floor.recalls() == [3]
}

test "a recall outlasts scrapping some items, but not a failed inspection or a cleared fault" {
  var floor = workshop([stitching], [[stitching]])
  cut_several(edit floor, 1, 3, [body], style: stitched_twice)
  _ = deliver(edit floor)
  for tag in [u64(1), 2, 3] { _ = floor.finish(1, [tag]) }
  floor.fail_inspection(3, [Fault { step: 0, count: 2 }])
  _ = deliver(edit floor)
  floor.unseat(1)
  expect floor.recalls() == [1, 2, 3]

  floor.seat(1, 1)
  floor.scrap(1, 4)
  floor.fail_inspection(2, [Fault { step: 0, count: 2 }])
  floor.clear_fault(3, 0)
  expect floor.recalls() == [1]
  expect dispatch(edit floor) == [(2, 1), (3, 1)]
}

test "a recalled bundle adds nothing to its station's backlog" {
  var floor = workshop([stitching, stitching], [[stitching], [stitching]])
  cut_several(edit floor, 1, 3, [body])
  expect deliver(edit floor) == [(1, 1), (2, 2), (3, 1)]
  floor.unseat(1)
  expect floor.recalls() == [1, 3]
  floor.seat(1, 1)
  cut(edit floor, 4, body)
  expect deliver(edit floor) == [(4, 1)]
}

test "a recall doesn't follow a bundle that's sent again, or a tag that's used again" {
  var floor = workshop([stitching], [[stitching]])
  cut(edit floor, 1, body)
  _ = deliver(edit floor)
  floor.unseat(1)
  expect floor.recalls() == [1]
  floor.seat(1, 1)
  if each(false, true) {
    floor.withdraw(1)
  } else {
    floor.scrap(1, 10)
    cut(edit floor, 1, body)
  }

  expect deliver(edit floor) == [(1, 1)]
  expect floor.recalls() == [] and floor.next_job(1) == [1]
}

test "however long trips take, only a mishap causes recalls, and every set is sewn" (seed: u64) {
  var rng = random.new(seed)
  (style, width) = [(stitched, 1), (two_parts, 2), (three_parts, 3)][rng.below(3)]
  (stations, sets, capacity) = (1 + rng.below(3), 2 + rng.below(6), u32(width + rng.below(5)))
  var floor =
    workshop(List.filled(stations, stitching), List.filled(stations, [stitching]), capacity)
  cut_several(edit floor, 1, sets * width, [body, collar, sleeves][..width], style: style)

  (move, recall, spread) = (rng.below(100), rng.below(1000), rng.below(3) * 50)
  var line = Line(floor, stations, (move, move + spread), (recall, recall + spread), seed)
  var now = 0, sets_left = List.filled(width, sets)
  for _ in 0..6 {
    (tag, operator) = (1 + rng.below(sets * width), u32(1 + rng.below(stations)))
    if line.floor.status(u64(tag))?.is_in_hand == false and rng.below(2) == 0 {
      earlier = line.recalled.size
      line.scrap(u64(tag))
      sets_left[(tag - 1) % width] -= 1
      expect line.recalled.size - earlier < width
    } else {
      line.floor.set_presence(operator, if rng.below(2) == 0 { :on_break } else { :working })
      line.react()
    }

    recalls = line.recalled.size
    now += rng.below(200)
    line.run_until(now)
    expect line.recalled.size == recalls
  }

  for operator in 1..=stations { line.floor.set_presence(u32(operator), :working) }
  line.react()
  recalls = line.recalled.size
  line.run_until(eight_hours)
  expect line.recalled.size == recalls and line.garments == sets_left.sorted()[0] * 10
}
