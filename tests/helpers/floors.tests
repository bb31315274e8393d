// The floors that several files of example tests start from. Style 1 is each floor's main style.

import ../../sewing { Floor }
import ../../src/conveyor { Tag }
import ../../src/orders { OrderId }
import ../../src/samples {
  blouse, body, collar, hemming, inspecting, joining, shirt, sleeves, stitching,
}
import ../../src/style { Operation, Skill, StyleId }
import ./shorthand { cut, cut_several, deliver, staff, wanting }

// Returns a floor that has just a style 1, with these operations.
pub fn floor_for(operations: [Operation]) -> Floor {
  var floor = Floor()
  floor.add_style(1, operations)
  floor
}

// The shirt floor's other style has just a join, so its bundles are ready for that once they're
// cut.
pub const vest: StyleId = 6

pub const vest_operations: List<Operation> = [
  Operation { skill: joining, seconds: 5, parts: [body, collar] },
]

// It has styles for shirts and vests, and nothing else.
pub fn shirt_floor() -> Floor {
  var floor = floor_for(shirt)
  floor.add_style(vest, vest_operations)
  floor
}

// A shirt floor whose station 1 does all that a shirt needs. It has the body, collar and sleeves,
// as tags 1 to 3, ready to join.
pub fn floor_at_join(bodies: u32 = 10, collars: u32 = 10, sleeve_pairs: u32 = 10) -> Floor {
  var floor = shirt_floor()
  staff(edit floor, 1, [stitching, hemming, joining, inspecting], capacity: 9)
  cut(edit floor, 1, body, bodies)
  cut(edit floor, 2, collar, collars)
  cut(edit floor, 3, sleeves, sleeve_pairs)
  _ = deliver(edit floor)
  for tag in [u64(1), 2, 3] { _ = floor.finish(1, [tag]) }
  _ = deliver(edit floor)
  floor
}

// A body is stitched at station 1 or 2, and then hemmed at station 3. Bundle 7, of 20 bodies, has
// arrived at station 1.
pub fn floor_with_one_bundle(more_operations: List<Operation> = []) -> Floor {
  operations: List<Operation> = [
    Operation { skill: stitching, seconds: 30, parts: [body] },
    Operation { skill: hemming, seconds: 10, parts: [body] },
  ]

  var floor = floor_for(operations + more_operations)
  staff(edit floor, 1, [stitching])
  staff(edit floor, 2, [stitching])
  staff(edit floor, 3, [hemming])
  cut(edit floor, 7, body, 20)
  expect deliver(edit floor) == [(7, 1)]
  floor
}

// Station 1 joins bodies to collars, which finishes them. It has 8 of each in bundles 1 and 2, and
// 10 of each in bundles 3 and 4.
pub fn floor_with_two_sets() -> Floor {
  var floor = floor_for([Operation { skill: joining, seconds: 10, parts: [body, collar] }])
  staff(edit floor, 1, [joining])
  cut_several(edit floor, 1, 2, [body, collar], 8)
  cut_several(edit floor, 3, 4, [body, collar], 10)
  expect deliver(edit floor).size == 4
  floor
}

// Station 1 stitches collars, and station 2 joins. Order 1 is due at 500 and order 2 at 200, and
// each wants 10 blouses in size 40. Nothing has been cut.
pub fn blouse_line() -> Floor {
  var floor = floor_for(blouse)
  staff(edit floor, 1, [stitching])
  staff(edit floor, 2, [joining])
  floor.set_order(1, 1, 500, wanting(10))
  floor.set_order(2, 1, 200, wanting(10))
  floor
}

// Adds collars to the blouse line, and has station 1 stitch them.
pub fn cut_sewn_collars(edit floor: Floor, tag: Tag, count: u32 = 10, order: OrderId? = none) {
  cut(edit floor, tag, collar, count, order)
  expect deliver(edit floor) == [(tag, 1)]
  _ = floor.finish(1, [tag])
}

// Follows the library's advice until the blouse line has nothing left to sew.
pub fn sew_all(edit floor: Floor) {
  loop {
    _ = deliver(edit floor)
    station = [u32(1), 2].first_where(it => not floor.next_job(it).is_empty()) else return
    _ = floor.finish(station, floor.next_job(station))
  }
}

// The workshop's styles. Each operation takes 60 seconds, and all but `hemmed` need stitching.
pub const stitched: StyleId = 1
pub const hemmed: StyleId = 2
pub const two_parts: StyleId = 3
pub const stitched_twice: StyleId = 4
pub const three_parts: StyleId = 5

// Takes the skill of each station's machine, and the skills of each operator, who sits at the
// station with their number. Both are numbered from 1. Nothing has been cut.
pub fn workshop(machines: List<Skill>, operators: List<List<Skill>>, capacity: u32 = 4) -> Floor {
  stitch = Operation { skill: stitching, seconds: 60, parts: [body] }
  var floor = Floor()
  floor.add_style(stitched, [stitch])
  floor.add_style(hemmed, [Operation { ..stitch, skill: hemming }])
  floor.add_style(two_parts, [Operation { ..stitch, parts: [body, collar] }])
  floor.add_style(stitched_twice, [stitch, stitch])
  floor.add_style(three_parts, [Operation { ..stitch, parts: [body, collar, sleeves] }])
  for at, skill in machines { floor.set_station(u32(at + 1), capacity, [skill]) }
  for at, skills in operators {
    for skill in skills { floor.set_skill(u32(at + 1), skill, 100) }
    floor.seat(u32(at + 1), u32(at + 1))
  }

  floor
}
