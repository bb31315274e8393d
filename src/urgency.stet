// Decides which jobs come first.

import ./bundle { Bundle }
import ./conveyor { Conveyor }
import ./jobs { Job, Meeting, meeting_at }
import ./style { Part }

// Puts repairs first, then parts that a waiting garment lacks, and otherwise the oldest.
pub fn sort_by_urgency(conveyor: Conveyor, edit jobs: List<Job>) {
  claim every job in jobs {
    any was in old jobs { identical(job, was) }
  }

  if jobs.size <= 1 { return }

  ready = count_ready(conveyor)
  keys = jobs.map(
    job => (job.faulted is none, not is_lacked(ready, conveyor.bundle(job.tags[0])), job.serial)
  )
  order = keys.sorted_indexes((a, b) => a < b)
  jobs = order.map(at => jobs[at])
}

// How many of each part are ready for each join.
type Ready = Map<Meeting, Map<Part, Int>>

fn count_ready(conveyor: Conveyor) -> Ready {
  var ready = Ready()
  for _, carrier in conveyor.carriers {
    bundle = carrier.bundle
    if bundle.needs_repair() or bundle.operation().parts.size == 1 { continue }
    edit counts = ready.get_or_insert(meeting_at(bundle, bundle.step), Map())
    counts.get_or_insert(bundle.part, 0) += bundle.count
  }

  ready
}

// Whether a join ahead of this bundle has more of some other part than of the one that it will be
// by then. So a collar stand is lacked by a body that waits for its collar.
fn is_lacked(ready: Ready, bundle: Bundle) -> Bool {
  var part = bundle.part
  for step in bundle.step..bundle.style.operations.size {
    parts = bundle.style.operations[step].parts
    if not parts.has(part) { continue }

    is_ahead = step > bundle.step or bundle.needs_repair()
    if is_ahead and parts.size > 1 and ready.get(meeting_at(bundle, step)) is some(counts) {
      have = counts.get(part) else 0
      if counts.any((_, count) => count > have) { return true }
    }

    part = parts[0]
  }

  false
}
