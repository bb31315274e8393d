// The parts, skills and garments that the example tests share.

import ./style { Operation, Part, Skill }

pub const body: Part = 1
pub const collar: Part = 2
pub const sleeves: Part = 3

pub const stitching: Skill = 1
pub const hemming: Skill = 2
pub const joining: Skill = 3
pub const inspecting: Skill = 4

// Each part is sewn by itself, and then all three are joined at once.
pub const shirt: List<Operation> = [
  Operation { skill: stitching, seconds: 30, parts: [collar] },
  Operation { skill: hemming, seconds: 20, parts: [sleeves] },
  Operation { skill: hemming, seconds: 20, parts: [body] },
  Operation { skill: joining, seconds: 60, parts: [body, collar, sleeves] },
  Operation { skill: inspecting, seconds: 10, parts: [body] },
]

// Only the collar is sewn by itself, and the parts are joined to the body one at a time.
pub const blouse: List<Operation> = [
  Operation { skill: stitching, seconds: 10, parts: [collar] },
  Operation { skill: joining, seconds: 10, parts: [body, collar] },
  Operation { skill: joining, seconds: 10, parts: [body, sleeves] },
]
