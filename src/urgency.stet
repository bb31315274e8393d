// Decides which jobs come first.

import ./bundle { Bundle }
import ./conveyor { Conveyor }
import ./jobs { Job, Meeting, meeting_at }
import ./orders { Orders }
import ./style { Part }

// Puts repairs first. Within those and within the rest, it goes by due time, with work that has no
// order last. Then come parts that a waiting garment lacks, and otherwise the oldest.
pub fn sort_by_urgency(conveyor: Conveyor, orders: Orders, edit jobs: List<Job>) {
  claim every job in jobs {
    any was in old jobs { identical(job, was) }
  }

  if jobs.size <= 1 { return }

  ready = count_ready(conveyor)
  keys = jobs.map(job => {
    bundle = conveyor.bundle(job.tags[0])
    (job.faulted is none, due_rank(orders, bundle), not is_lacked(ready, bundle), job.serial)
  })

  order = keys.sorted_indexes((a, b) => a < b)
  jobs = order.map(at => jobs[at])
}

// Any number can be a due time, so none is free to stand for having no order.
fn due_rank(orders: Orders, bundle: Bundle) -> (Bool, Int) {
  id = bundle.order else return (true, 0)
  (false, (orders.get(id) else panic("a bundle's order is open")).due_time)
}

// How many of each part are ready for each join.
type Ready = Map<Meeting, Map<Part, Int>>

fn count_ready(conveyor: Conveyor) -> Ready {
  var ready = Ready()
  for _, carrier in conveyor.carriers {
    bundle = carrier.bundle
    if bundle.needs_repair() or bundle.operation().parts.size == 1 { continue }
    edit counts = ready.get_or_insert(meeting_at(bundle, bundle.step), Map())
    counts.get_or_insert(bundle.part, 0) += bundle.count
  }

  ready
}

// Whether a join ahead of this bundle has more of some other part than of the one that it will be
// by then. So a collar stand is lacked by a body that waits for its collar.
fn is_lacked(ready: Ready, bundle: Bundle) -> Bool {
  var part = bundle.part
  for step in bundle.step..bundle.style.operations.size {
    parts = bundle.style.operations[step].parts
    if not parts.has(part) { continue }

    is_ahead = step > bundle.step or bundle.needs_repair()
    if is_ahead and parts.size > 1 and ready.get(meeting_at(bundle, step)) is some(counts) {
      have = counts.get(part) else 0
      if counts.any((_, count) => count > have) { return true }
    }

    part = parts[0]
  }

  false
}
