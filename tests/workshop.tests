// A floor with four styles of one operation each, and shorthand for working on it. Each operation
// takes 60 seconds, and each bundle holds 10 of the same cloth.

import ../sewing { Floor, Ticket }
import ../src/bundle { Cloth }
import ../src/style { Operation }

// Styles 1 and 2 have one part, and need skills 1 and 2. Styles 3 and 4 join two parts and three,
// by skill 1.
const operations: List<Operation> = [
  Operation { skill: 1, seconds: 60, parts: [1] },
  Operation { skill: 2, seconds: 60, parts: [1] },
  Operation { skill: 1, seconds: 60, parts: [1, 2] },
  Operation { skill: 1, seconds: 60, parts: [1, 2, 3] },
]

// Takes the skill of each station's machine, and the skills of each operator, who sits at the
// station with their number. Both are numbered from 1.
pub fn workshop(machines: List<u32>, operators: List<List<u32>>, capacity: u32 = 4) -> Floor {
  var floor = Floor()
  for at, operation in operations { floor.add_style(u32(at + 1), [operation]) }
  for at, skill in machines { floor.set_station(u32(at + 1), capacity, [skill]) }
  for at, skills in operators {
    for skill in skills { floor.set_skill(u32(at + 1), skill, 100) }
    floor.seat(u32(at + 1), u32(at + 1))
  }

  floor
}

// Adds bundles of a style's parts in turn, under the tags from `first` to `last`.
pub fn add_bundles(edit floor: Floor, style: u32, first: Int, last: Int) {
  parts = operations[style - 1].parts
  for tag in first..=last {
    part = parts[(tag - first) % parts.size]
    cloth = Cloth { size: 40, lot: 7 }
    floor.add_bundle(Ticket { tag: u64(tag), style, part, cloth, count: 10 })
  }
}
