// What comes of finishing a job.

import ./bundle { Bundle }
import ./conveyor { Conveyor, Tag }

// What came out of an operation.
pub data Sewn {
  // The bundle that now holds the work. After a join it's the one that was smallest. In a tie it's
  // the part that the operation lists first, or else the oldest.
  tag: Tag,
  count: u32,
  // If so, it has left the floor. Otherwise it's on the loop.
  is_finished: Bool,
}

// Returns the position of the input whose tag the result takes over. It's the smallest, since that
// one is used up.
pub fn smallest_input(inputs: [Bundle], made: Bundle) -> Size {
  proved require inputs.size > 0
  claim result < inputs.size and every input in inputs { inputs[result].count <= input.count }

  inputs.find_min_by(input => (input.count, input.part != made.part, input.serial))
    else panic("there's a first input")
}

// The inputs are copies of the bundles with these tags, so what's true of them is true of those.
pub proof fn restate_by_tags(before: Conveyor, tags: [Tag], inputs: [Bundle], made: Bundle) {
  require inputs.size == tags.size, tags.size > 0
  require every at, tag in tags {
    before.carriers.has(tag) and identical(inputs[at], before.carriers[tag].bundle)
  }

  require made.cloth == inputs[0].cloth,
    made.order == inputs[0].order,
    made.style == inputs[0].style
  require every step in 0..made.sewn_by.size {
    made.has_had(step) == (step == inputs[0].due() or any input in inputs { input.has_had(step) })
  }

  claim before.would_make(tags, made)
  claim every input in inputs {
    any tag in tags { identical(input, before.carriers[tag].bundle) }
  }

  claim if made.is_finished() {
    every step in 0..made.style.operations.size {
      step == inputs[0].due() or any tag in tags { before.has_had(tag, step) }
    }
  }

  prove every at, input in inputs {
    every step in 0..made.sewn_by.size { input.has_had(step) == before.has_had(tags[at], step) }
  }
}
