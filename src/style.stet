// A style's list of operations, and the way that each part takes through it.

import ./refusal { Refusal }

// The caller's number for a style.
pub type StyleId = u32

// The caller's number for a part of a style, such as its collar.
pub type Part = u32

// The caller's number for a kind of work, such as overlocking or inspection.
pub type Skill = u32

pub data Operation {
  skill: Skill,
  // The standard time for one piece.
  seconds: u32,
  // What it works on. If there are several, the others are joined to the first, and later
  // operations know the result as that part.
  parts: List<Part>,
}

// A step is a position in `operations`.
pub type Style { pub readonly id: StyleId, pub readonly operations: List<Operation> }
  claim @operations.size > 0
  claim every operation in @operations { operation.parts.size > 0 }
  claim every operation in @operations { operation.parts.all_distinct(part => part) }
  // Only the last operation's work leaves the floor.
  claim every step in 0..@operations.size - 1 { is_used_later(@operations, step) }

// Whether a later operation takes up what this one makes.
pub fn is_used_later(operations: [Operation], step: Size) -> Bool {
  require step < operations.size, operations[step].parts.size > 0

  any later in step + 1..operations.size { operations[later].parts.has(operations[step].parts[0]) }
}

// Accepts a list only if following it makes one garment out of all of its parts.
pub fn Style.new(id: StyleId, operations: [Operation]) -> Style fails Refusal {
  claim if succeeds { result.id == id and result.operations == operations }

  if operations.is_empty() { fail :no_operations }
  if operations.any(operation => operation.parts.is_empty()) { fail :no_parts }

  var joined = Set<Part>()
  for operation in operations {
    if Set.of(operation.parts).size < operation.parts.size { fail :repeated_part }
    if operation.parts.any(part => joined.has(part)) { fail :already_joined }
    joined.extend(operation.parts[1..])
  }

  if any step in 0..operations.size - 1 { not is_used_later(operations, step) } { fail :loose_part }
  Style { id, operations }
}

// Returns the parts that the cutting room cuts for one garment, in ascending order.
pub fn Style.parts(self) -> List<Part> {
  claim every part: Part {
    result.has(part) == any operation in @operations { operation.parts.has(part) }
  }

  claim result.size > 0 and result.is_sorted() and result.all_distinct(part => part)

  Set.of(@operations.flat_map(operation => operation.parts)).keys().sorted()
}

// Returns the first step at or after `start` that works on a part.
pub fn Style.next_step(self, part: Part, start: Size) -> Size? {
  claim if result is some(step) {
    start <= step < @operations.size and @operations[step].parts.has(part)
  }

  claim every step in start..(result else @operations.size) {
    not @operations[step].parts.has(part)
  }

  for step in start..@operations.size {
    if @operations[step].parts.has(part) { return step }
  }

  none
}
