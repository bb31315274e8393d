// Two small floors, and shorthand for working on them. Every pace is 100, and all cloth is alike.

import ../sewing { Floor, Ticket }
import ../src/bundle { Cloth }
import ../src/samples { body, collar }
import ../src/style { Operation }

pub fn cut(edit floor: Floor, tag: u64, part: u32, count: u32) {
  floor.add_bundle(Ticket { tag, style: 1, part, cloth: Cloth { size: 40, lot: 7 }, count })
}

// Adds a station that holds 4, with an operator who has the same number and the machine's skills.
pub fn staff(edit floor: Floor, station: u32, skills: [u32]) {
  floor.set_station(station, 4, skills)
  for skill in skills { floor.set_skill(station, skill, 100) }
  floor.seat(station, station)
}

// Dispatches, scans in each bundle that's sent, and returns each move as a tag and a station.
pub fn deliver(edit floor: Floor) -> List<(u64, u32)> {
  moves = floor.dispatch()
  for move in moves { floor.arrive(move.tag, move.station) }
  moves.map(move => (move.tag, move.station))
}

pub fn in_hand(floor: Floor) -> List<u64> {
  floor.tags().filter(tag => floor.status(tag)?.is_in_hand == true)
}

// A body needs skill 1, at station 1 or 2, and then skill 2, at station 3. Bundle 7, of 20 bodies,
// has arrived at station 1.
pub fn floor_a(more_operations: List<Operation> = []) -> Floor {
  operations: List<Operation> = [
    Operation { skill: 1, seconds: 30, parts: [body] },
    Operation { skill: 2, seconds: 10, parts: [body] },
  ]

  var floor = Floor()
  floor.add_style(1, operations + more_operations)
  staff(edit floor, 1, [1])
  staff(edit floor, 2, [1])
  staff(edit floor, 3, [2])
  cut(edit floor, 7, body, 20)
  expect deliver(edit floor) == [(7, 1)]
  floor
}

// Station 1 joins bodies to collars, by skill 1. It has 8 of each in bundles 1 and 2, and 10 of
// each in bundles 3 and 4.
pub fn floor_b() -> Floor {
  var floor = Floor()
  floor.add_style(1, [Operation { skill: 1, seconds: 10, parts: [body, collar] }])
  staff(edit floor, 1, [1])
  cut(edit floor, 1, body, 8)
  cut(edit floor, 2, collar, 8)
  cut(edit floor, 3, body, 10)
  cut(edit floor, 4, collar, 10)
  expect deliver(edit floor).size == 4
  floor
}
