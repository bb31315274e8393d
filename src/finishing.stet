// What comes of finishing a job. The spec functions are the terms of `Floor.finish`'s claims, where
// `tags` is the job's bundles, and `before` and `now` are the conveyor on either side of the call.

import ./bundle { Bundle }
import ./conveyor { Conveyor, Tag }

// What came out of an operation.
pub data Sewn {
  // The bundle that now holds the work. After a join it's the one that was smallest. In a tie it's
  // the part that the operation lists first, or else the oldest.
  tag: Tag,
  count: u32,
  // If so, it has left the floor. Otherwise it's on the loop.
  is_finished: Bool,
}

// Returns the position of the input whose tag the result takes over. It's the smallest, since that
// one is used up.
pub fn smallest_input(inputs: [Bundle], made: Bundle) -> Size {
  proved require inputs.size > 0
  claim result < inputs.size and every input in inputs { inputs[result].count <= input.count }

  inputs.find_min_by(input => (input.count, input.part != made.part, input.serial))
    else panic("there's a first input")
}

// Whether the bundles are all of one cloth, order and style.
pub spec fn are_alike(before: Conveyor, tags: [Tag]) -> Bool {
  every a in tags {
    every b in tags {
      before.carriers[a].bundle.cloth == before.carriers[b].bundle.cloth
        and before.carriers[a].bundle.order == before.carriers[b].bundle.order
        and before.carriers[a].bundle.style == before.carriers[b].bundle.style
    }
  }
}

// Whether, between them, they've had every operation of their style but the one that's next.
pub spec fn lack_only_next_step(before: Conveyor, tags: [Tag]) -> Bool {
  first = before.carriers[tags[0]].bundle
  every step in 0..first.style.operations.size {
    step == first.step or any tag in tags { before.has_had(tag, step) }
  }
}

// Whether they include every part that their operation lists, each of them due for it. A repair
// needs no other parts.
pub spec fn have_every_part(before: Conveyor, tags: [Tag]) -> Bool {
  first = before.carriers[tags[0]].bundle
  first.faults.size > 0 or every part in first.style.operations[first.step].parts {
    any tag in tags {
      before.carriers[tag].bundle.part == part and before.carriers[tag].bundle.step == first.step
    }
  }
}

// Whether the result keeps its inputs' cloth and order, and gains just this operation, while no
// other bundle gains any.
pub spec fn Sewn.is_only_new_work(self, now: Conveyor, before: Conveyor, tags: [Tag]) -> Bool {
  every tag, carrier in now.carriers {
    if tag == @tag and not @is_finished {
      before.would_make(tags, carrier.bundle)
    } else {
      before.had_already(tag, carrier.bundle)
    }
  }
}

// Whether a faulty bundle went no further, and has lost just the fault that was due.
pub spec fn Sewn.mends_only_due_fault(self, now: Conveyor, before: Conveyor, tags: [Tag]) -> Bool {
  every tag in tags {
    every step, _ in before.carriers[tag].bundle.faults {
      tags == [@tag]
        and not @is_finished
        and (step == before.carriers[tag].bundle.due_step()
          or now.carriers[tag].bundle.faults.has(step))
    }
  }
}

// Whether each bundle gave the same count, which was all that the one with the result's tag had.
pub spec fn Sewn.takes_same_count(self, now: Conveyor, before: Conveyor, tags: [Tag]) -> Bool {
  tags.has(@tag) and @count == before.count(@tag) and every tag in tags {
    now.count(tag)
      == if tag == @tag and not @is_finished { Int(@count) } else { before.count(tag) - @count }
  }
}

// Returns how many cut pieces left the floor in finished garments.
pub spec fn Sewn.pieces_finished(self, before: Conveyor, tags: [Tag]) -> Int {
  if @is_finished { @count * tags.sum(tag => before.pieces_each(tag)) } else { 0 }
}

// The inputs are copies of the bundles with these tags, so what's true of them is true of those.
pub proof fn restate_by_tags(before: Conveyor, tags: [Tag], inputs: [Bundle], made: Bundle) {
  require inputs.size == tags.size, tags.size > 0
  require every at, tag in tags {
    before.carriers.has(tag) and identical(inputs[at], before.carriers[tag].bundle)
  }

  require made.cloth == inputs[0].cloth,
    made.order == inputs[0].order,
    made.style == inputs[0].style
  require every step in 0..made.sewn_by.size {
    made.has_had(step)
      == (step == inputs[0].due_step() or any input in inputs { input.has_had(step) })
  }

  claim before.would_make(tags, made)
  claim every input in inputs {
    any tag in tags { identical(input, before.carriers[tag].bundle) }
  }

  claim if made.is_finished() {
    every step in 0..made.style.operations.size {
      step == inputs[0].due_step() or any tag in tags { before.has_had(tag, step) }
    }
  }
}
