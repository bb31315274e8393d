// Finds the bundles that would be stuck if they stayed at their stations.

import ./conveyor { Conveyor, Tag }
import ./crew { Crew, StationId }
import ./jobs { Job, jobs_among }

pub fn find_stranded(crew: Crew, conveyor: Conveyor) -> List<Tag> {
  proved require conveyor.styles_agree()

  var stranded = List<Tag>()
  for place, queue in conveyor.tags_by_station() {
    station = place else continue

    // A bundle whose set has been broken up is in no job, so it isn't kept.
    var kept = Set<Tag>()
    for job in jobs_among(conveyor, queue) {
      if should_stay(crew, conveyor, station, job) { kept.extend(job.tags) }
    }

    stranded.append(queue.filter(tag => not kept.has(tag)))
  }

  stranded.sorted()
}

// Work waits through a break only if nobody else could do it, as when the whole floor is at lunch.
fn should_stay(crew: Crew, conveyor: Conveyor, station: StationId, job: Job) -> Bool {
  worker = crew.qualified(station, job.skill) else return false
  worker.is_working or not conveyor.rails.any((other, rail) => {
    rail.capacity >= job.tags.size and crew.worker(other, job.skill) is not none
  })
}
