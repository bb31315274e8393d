// Sorts bundles into jobs. A job is what an operator takes up at once: a single bundle, or a
// matching set of them for a join.

import ./bundle { Bundle, Cloth }
import ./conveyor { Conveyor, Tag }
import ./crew { OperatorId, StationId }
import ./orders { OrderId }
import ./style { Part, Skill, StyleId }

pub data Job {
  // In the order of the operation's parts.
  tags: List<Tag>,
  step: Size,
  skill: Skill,
  // At the standard pace. It's only an estimate, so it's a float and can't overflow.
  seconds: F64,
  // That of its oldest bundle.
  serial: Int,
  // For a repair, whose work it was.
  faulted: OperatorId? = none,
}

// Whether the bundles with these tags are what one operation takes: a bundle for repair by itself,
// or else one of each part in turn, all due for that operation and in one order, style, size and
// lot. The library lists a job's tags this way, while a report only has to meet `tags_make_job`.
pub spec fn tags_make_job_in_part_order(conveyor: Conveyor, tags: [Tag]) -> Bool {
  if tags.size == 0 { return false }
  carrier = conveyor.carriers.get(tags[0]) else return false
  first = carrier.bundle
  if first.faults.size > 0 { return tags.size == 1 }

  parts = first.style.operations[first.step].parts
  tags.size == parts.size and every at, tag in tags {
    conveyor.carriers.get(tag) is some(it)
      and it.bundle.part == parts[at]
      and it.bundle.step == first.step
      and it.bundle.faults.size == 0
      and it.bundle.style == first.style
      and it.bundle.cloth == first.cloth
      and it.bundle.order == first.order
  }
}

// Whether it's a whole job, and names the skill that its bundles need.
pub spec fn Job.is_valid(self, conveyor: Conveyor) -> Bool {
  tags_make_job_in_part_order(conveyor, @tags) and every tag in @tags {
    conveyor.carriers.get(tag) is some(it) and it.bundle.operation().skill == @skill
  }
}

pub spec fn are_jobs_among(conveyor: Conveyor, jobs: [Job], tags: [Tag]) -> Bool {
  every job in jobs {
    job.is_valid(conveyor) and every tag in job.tags { tags.has(tag) }
  }
}

// The bundles that meet here may be joined with each other.
pub data Meeting { style: StyleId, cloth: Cloth, order: OrderId?, step: Size }

pub fn meeting_at(bundle: Bundle, step: Size) -> Meeting {
  Meeting { style: bundle.style.id, cloth: bundle.cloth, order: bundle.order, step }
}

// Whether a bundle is ready for the join that's made at a meeting.
spec fn is_at(conveyor: Conveyor, tag: Tag, meeting: Meeting) -> Bool {
  conveyor.carriers.get(tag) is some(it)
    and it.bundle.faults.size == 0
    and it.bundle.style.id == meeting.style
    and it.bundle.cloth == meeting.cloth
    and it.bundle.order == meeting.order
    and it.bundle.step == meeting.step
}

// Makes as many jobs as it can. A bundle that has no complete set is in none of them.
pub fn jobs_among(conveyor: Conveyor, tags: [Tag]) -> List<Job> {
  proved require conveyor.styles_agree()
  claim are_jobs_among(conveyor, result, tags)

  var jobs = List<Job>(), meetings = Map<Meeting, List<Tag>>()
  for tag in tags {
    invariant are_jobs_among(conveyor, jobs, tags)
    invariant every meeting, met in meetings {
      every it in met { tags.has(it) and is_at(conveyor, it, meeting) }
    }

    bundle = conveyor.bundle(tag)
    if bundle.needs_repair() {
      jobs.push(repair_of(tag, bundle))
    } else if bundle.operation().parts.size == 1 {
      jobs.push(job_of(conveyor, [tag]))
    } else {
      meetings.get_or_insert(meeting_at(bundle, bundle.step), []).push(tag)
    }
  }

  for meeting, met in meetings {
    invariant are_jobs_among(conveyor, jobs, tags)

    prove every it in met { is_at(conveyor, it, meeting) }
    for set in sets_among(conveyor, met) {
      invariant are_jobs_among(conveyor, jobs, tags)

      jobs.push(job_of(conveyor, set))
    }
  }

  jobs
}

// Returns the job that a station has in hand. Its bundles are matched with no others.
pub fn job_in_hand(conveyor: Conveyor, station: StationId) -> Job {
  proved require conveyor.styles_agree()
  require conveyor.in_hand.has(station)

  jobs_among(conveyor, conveyor.in_hand[station].tags).first() else panic("it's a whole job")
}

// Returns the jobs that can be started with what has arrived of a station's queue. They may share
// bundles. Incoming bundles are matched up too, so that a remnant doesn't split a full bundle just
// because it came first. But a job doesn't wait for a bundle if one of the same kind is there.
pub fn arrived_jobs(conveyor: Conveyor, queue: [Tag]) -> List<Job> {
  proved require conveyor.styles_agree()
  claim are_jobs_among(conveyor, result, queue)
  claim every job in result {
    every tag in job.tags { conveyor.has_arrived(tag) }
  }

  var stand_ins = Map<Kind, Tag>()
  for tag in queue.sorted_by(it => conveyor.bundle(it).serial) {
    invariant every _, it in stand_ins { queue.has(it) and conveyor.has_arrived(it) }

    if conveyor.has_arrived(tag) {
      _ = stand_ins.get_or_insert(kind_of(conveyor.bundle(tag)), tag)
    }
  }

  var jobs = List<Job>()
  for job in jobs_among(conveyor, queue) {
    invariant are_jobs_among(conveyor, jobs, queue)

    here = job.tags.filter_map(tag => {
      if conveyor.has_arrived(tag) { tag } else { stand_ins.get(kind_of(conveyor.bundle(tag))) }
    })

    prove every tag in here { queue.has(tag) and conveyor.has_arrived(tag) }
    jobs.append(jobs_among(conveyor, here))
  }

  jobs
}

// In a set, a bundle is as good as any other of its kind.
data Kind { meeting: Meeting, part: Part, count: u32, needs_repair: Bool }

fn kind_of(bundle: Bundle) -> Kind {
  meeting = meeting_at(bundle, bundle.step)
  Kind { meeting, part: bundle.part, count: bundle.count, needs_repair: bundle.needs_repair() }
}

// Puts the largest bundles of each part together, then the next largest, and so on. By age alone, a
// remnant would split a full bundle, whose own remnant would split the next. Of those that are as
// large, the ones that have arrived at a station come first, and then the oldest.
fn sets_among(conveyor: Conveyor, met: [Tag]) -> List<List<Tag>> {
  proved require conveyor.styles_agree()
  proved require any meeting: Meeting {
    every tag in met { is_at(conveyor, tag, meeting) }
  }

  claim every set in result { tags_make_job_in_part_order(conveyor, set) }
  claim every set in result {
    every tag in set { met.has(tag) }
  }

  largest_first = met.sorted_by(tag => {
    bundle = conveyor.bundle(tag)
    (-Int(bundle.count), not conveyor.has_arrived(tag), bundle.serial)
  })

  parts = conveyor.bundle(met[0]).operation().parts
  prove every tag in largest_first { met.has(tag) }

  var columns = List<List<Tag>>()
  for done, part in parts {
    invariant columns.size == done
    invariant every at, column in columns {
      every tag in column { met.has(tag) and is_part(conveyor, tag, parts[at]) }
    }

    columns.push(only_part(conveyor, largest_first, part))
  }

  sets = rows_of(columns)
  prove every set in sets {
    set.size == parts.size
      and every at, tag in set { met.has(tag) and is_part(conveyor, tag, parts[at]) }
  }

  sets
}

spec fn is_part(conveyor: Conveyor, tag: Tag, part: Part) -> Bool {
  conveyor.carriers.get(tag)?.bundle.part == part
}

fn only_part(conveyor: Conveyor, tags: [Tag], part: Part) -> List<Tag> {
  claim every tag in result { tags.has(tag) and is_part(conveyor, tag, part) }

  tags.filter(tag => conveyor.bundle(tag).part == part)
}

// Returns as many rows as the shortest column has.
fn rows_of(columns: [List<Tag>]) -> List<List<Tag>> {
  claim every row, tags in result {
    tags.size == columns.size
      and every at, tag in tags { row < columns[at].size and tag == columns[at][row] }
  }

  complete = columns.map(column => column.size).min() else panic("an operation has a part")
  List.filled_by(complete, row => columns.map(column => column[row]))
}

fn job_of(conveyor: Conveyor, take tags: List<Tag>) -> Job {
  proved require tags_make_job_in_part_order(conveyor, tags)
  claim result.tags == old tags and result.is_valid(conveyor)

  first = conveyor.bundle(tags[0])
  var count = first.count, serial = first.serial
  for tag in tags[1..] {
    other = conveyor.bundle(tag)
    (count, serial) = (min(count, other.count), min(serial, other.serial))
  }

  operation = first.operation()
  seconds = F64(count) * F64(operation.seconds)
  Job { tags, step: first.step, skill: operation.skill, seconds, serial }
}

fn repair_of(tag: Tag, bundle: Bundle) -> Job {
  step = bundle.due_step()
  operation = bundle.operation()

  // Some of the faulty items may have been scrapped since.
  count = min(bundle.faults[step], bundle.count)
  seconds = F64(count) * F64(operation.seconds)
  Job {
    tags: [tag],
    step,
    skill: operation.skill,
    seconds,
    serial: bundle.serial,
    faulted: bundle.sewn_by[step],
  }
}
