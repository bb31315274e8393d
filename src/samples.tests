// The shirt that most tests sew.

import ./style { Operation, Part, Skill }

pub const body: Part = 0
pub const collar: Part = 1
pub const sleeves: Part = 2

pub const stitching: Skill = 10
pub const hemming: Skill = 11
pub const joining: Skill = 12
pub const inspecting: Skill = 13

pub const shirt: List<Operation> = [
  Operation { skill: stitching, seconds: 30, parts: [collar] },
  Operation { skill: hemming, seconds: 20, parts: [sleeves] },
  Operation { skill: hemming, seconds: 20, parts: [body] },
  Operation { skill: joining, seconds: 60, parts: [body, collar, sleeves] },
  Operation { skill: inspecting, seconds: 10, parts: [body] },
]
