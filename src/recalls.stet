// Decides which bundles the conveyor should take back from their stations.

import ./conveyor { Conveyor, Tag }
import ./crew { Crew, StationId }
import ./jobs { Job, jobs_among }

// Whether a bundle is in a whole job that's all at one station, where the machine and the operator
// can do it, at least after a break. None of that job is in hand or recalled already.
pub spec fn has_job_at(crew: Crew, conveyor: Conveyor, station: StationId, tag: Tag) -> Bool {
  any job: Job {
    job.tags.has(tag) and is_job_at(crew, conveyor, station, job)
  }
}

spec fn is_job_at(crew: Crew, conveyor: Conveyor, station: StationId, job: Job) -> Bool {
  job.is_valid(conveyor) and crew.is_equipped(station, job.skill) and every tag in job.tags {
    conveyor.carriers[tag].place.station() == station
      and conveyor.is_recallable(tag)
      and not conveyor.recalled.has(tag)
  }
}

// Returns, in order of tag, the bundles whose recalls stand, even if the reason has passed, and
// those that would be stuck or needlessly delayed if they stayed at their stations.
pub fn find_recalls(crew: Crew, conveyor: Conveyor) -> List<Tag> {
  proved require conveyor.styles_agree()
  claim every tag, it in conveyor.carriers {
    if it.place.station() is some(station) {
      conveyor.is_in_hand(tag) or result.has(tag) or has_job_at(crew, conveyor, station, tag)
    }
  }

  claim every tag in result { conveyor.is_recallable(tag) }

  var leaving = List<Tag>()
  queues = conveyor.tags_by_station()
  for place, queue in queues {
    invariant every other, there in queues {
      if not _rest.has(other) and other is some(id) {
        every tag in there {
          conveyor.is_in_hand(tag) or leaving.has(tag) or has_job_at(crew, conveyor, id, tag)
        }
      }
    }

    station = place else continue

    // A bundle that's recalled already, or whose set has been broken up, is in no job, so it isn't
    // kept.
    var kept = Set<Tag>()
    for job in jobs_among(conveyor, conveyor.matchable(queue)) {
      invariant every tag: Tag {
        if kept.has(tag) { has_job_at(crew, conveyor, station, tag) }
      }

      if should_stay(crew, conveyor, station, job) {
        prove is_job_at(crew, conveyor, station, job)
        kept.extend(job.tags)
      }
    }

    leaving.append(queue.filter(tag => not kept.has(tag) and not conveyor.is_in_hand(tag)))
  }

  leaving.sorted()
}

// Work waits through a break only if nobody else could do it, as when the whole floor is at lunch.
fn should_stay(crew: Crew, conveyor: Conveyor, station: StationId, job: Job) -> Bool {
  worker = crew.qualified(station, job.skill) else return false
  worker.is_working or not conveyor.rails.any((other, rail) => {
    rail.capacity >= job.tags.size and crew.worker(other, job.skill) is not none
  })
}
