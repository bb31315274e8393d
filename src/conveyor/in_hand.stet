// The job that each station has started, if any.

part of conveyor

// A job that a station has reported starting, and its operator as they were then.
pub data InHand { tags: List<Tag>, starter: Worker }

// Records that a station has started a job, unless it has one in hand already. That ends any recall
// of its bundles.
pub fn Conveyor.start(edit self, station: StationId, take job: InHand) fails Refusal {
  proved require are_waiting(@carriers, station, job.tags), tags_make_job(@carriers, job.tags)
  claim @keeps_recalls(old self)

  if @in_hand.has(station) { fail :job_in_hand }
  for at, tag in job.tags {
    invariant every it: Tag {
      @recalled.has(it) == ((old @recalled).has(it) and not job.tags[..at].has(it))
    }

    @recalled.swap_remove(tag)
  }

  @in_hand[station] = job
}

// If a bundle is in hand, ends its job. Any other bundles of that job are then waiting as usual.
fn Conveyor.end_job_with(edit self, tag: Tag) {
  require @carriers.has(tag)

  :waiting(station) = @carriers[tag].place else return
  if @in_hand.get(station) is some(job) and job.tags.has(tag) { @in_hand.swap_remove(station) }
}

// Whether a bundle is in a job that its station has started.
pub fn Conveyor.is_in_hand(self, tag: Tag) -> Bool {
  claim result == any _, job in @in_hand { job.tags.has(tag) }

  @carriers.get(tag)?.place is some(:waiting(station))
    and @in_hand.get(station) is some(job)
    and job.tags.has(tag)
}

// Whether a bundle is in hand with others, which keeps it from being given to another order.
pub fn Conveyor.is_being_joined(self, tag: Tag) -> Bool {
  claim result == any _, job in @in_hand { job.tags.has(tag) and job.tags.size > 1 }

  @carriers.get(tag)?.place is some(:waiting(station))
    and @in_hand.get(station) is some(job)
    and job.tags.has(tag)
    and job.tags.size > 1
}

// Returns who started these bundles if they're a station's job in hand, or none if none of them is
// in it.
pub fn Conveyor.starter_of(self, station: StationId, tags: [Tag]) -> Worker? fails Refusal {
  claim if succeeds and result is not none { tags_make_job(@carriers, tags) }

  job = try @in_hand.get(station)
  if not tags.any(tag => job.tags.has(tag)) { return none }
  if not are_same(tags, job.tags) { fail :job_in_hand }
  proof makes_job_in_any_order(@carriers, job.tags, tags)
  job.starter
}

// Whether two lists have the same tags, in any order.
fn are_same(a: [Tag], b: [Tag]) -> Bool {
  a.size == b.size and a.all(tag => b.has(tag)) and b.all(tag => a.has(tag))
}

// Whether the jobs in hand are just the earlier ones whose bundles are all still at their stations.
pub spec fn Conveyor.keeps_jobs(self, before: Conveyor) -> Bool {
  every station: StationId {
    if before.in_hand.get(station) is some(job) and are_waiting(@carriers, station, job.tags) {
      @in_hand.get(station) == job
    } else {
      not @in_hand.has(station)
    }
  }
}
