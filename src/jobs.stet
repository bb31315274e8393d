// Sorts bundles into jobs. A job is what an operator takes up at once: a single bundle, or a
// matching set of them for a join.

import ./bundle { Bundle, Cloth }
import ./conveyor { Conveyor, Tag }
import ./crew { OperatorId }
import ./style { Part, Skill, StyleId }

pub data Job {
  // In the order of the operation's parts.
  tags: List<Tag>,
  step: Size,
  skill: Skill,
  // At the standard pace. It's only an estimate, so it's a float and can't overflow.
  seconds: F64,
  // That of its oldest bundle.
  serial: Int,
  // For a repair, whose work it was.
  faulted: OperatorId? = none,
}

// The bundles that meet here may be joined with each other.
pub data Meeting { style: StyleId, cloth: Cloth, step: Size }

pub fn meeting_at(bundle: Bundle, step: Size) -> Meeting {
  Meeting { style: bundle.style.id, cloth: bundle.cloth, step }
}

// Makes as many jobs as it can. A bundle that has no complete set is in none of them.
pub fn jobs_among(conveyor: Conveyor, tags: [Tag]) -> List<Job> {
  var jobs = List<Job>(), meetings = Map<Meeting, List<Tag>>()
  for tag in tags {
    bundle = conveyor.bundle(tag)
    if bundle.needs_repair() {
      jobs.push(repair_of(tag, bundle))
    } else if bundle.operation().parts.size == 1 {
      jobs.push(job_of(conveyor, [tag]))
    } else {
      meetings.get_or_insert(meeting_at(bundle, bundle.step), []).push(tag)
    }
  }

  for _, met in meetings {
    for set in sets_among(conveyor, met) { jobs.push(job_of(conveyor, set)) }
  }

  jobs
}

// Puts the largest bundles of each part together, then the next largest, and so on. By age alone, a
// remnant would split a full bundle, whose own remnant would split the next.
fn sets_among(conveyor: Conveyor, met: [Tag]) -> List<List<Tag>> {
  largest_first =
    met.sorted_by(tag => (-Int(conveyor.bundle(tag).count), conveyor.bundle(tag).serial))
  parts = conveyor.bundle(met[0]).operation().parts
  columns = parts.map(part => largest_first.filter(tag => conveyor.bundle(tag).part == part))
  complete = columns.map(column => column.size).min() else panic("an operation has a part")
  List.filled_by(complete, row => columns.map(column => column[row]))
}

fn job_of(conveyor: Conveyor, take tags: List<Tag>) -> Job {
  first = conveyor.bundle(tags[0])
  var count = first.count, serial = first.serial
  for tag in tags[1..] {
    other = conveyor.bundle(tag)
    (count, serial) = (min(count, other.count), min(serial, other.serial))
  }

  operation = first.operation()
  seconds = F64(count) * F64(operation.seconds)
  Job { tags, step: first.step, skill: operation.skill, seconds, serial }
}

fn repair_of(tag: Tag, bundle: Bundle) -> Job {
  step = bundle.due()
  operation = bundle.operation()

  // Some of the faulty items may have been scrapped since.
  count = min(bundle.faults[step], bundle.count)
  seconds = F64(count) * F64(operation.seconds)
  Job {
    tags: [tag],
    step,
    skill: operation.skill,
    seconds,
    serial: bundle.serial,
    faulted: bundle.sewn_by[step],
  }
}
