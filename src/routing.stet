// Decides where the bundles on the loop go. It only proposes, and the conveyor enforces capacity.

import ./conveyor { Conveyor, Tag }
import ./crew { Crew, StationId, Worker }
import ./jobs { Job, jobs_among }
import ./style { Skill }
import ./urgency { sort_by_urgency }

// An order to the conveyor, to take a bundle from the loop to a station.
pub data Move { tag: Tag, station: StationId }

// A station that has room, as it will be after the moves so far.
type Opening { station: StationId, capacity: u32, room: Int, backlog_seconds: F64 }

// A join's bundles all go to one station at once or stay on the loop, so a station never fills up
// with parts that can't be sewn.
pub fn plan_moves(crew: Crew, conveyor: Conveyor) -> List<Move> {
  tags = conveyor.tags_by_station()
  on_loop = tags.get(none) else return []
  var jobs = jobs_among(conveyor, on_loop)
  sort_by_urgency(conveyor, edit jobs)

  var openings = find_openings(crew, conveyor, tags)
  var moves = List<Move>(), blocked = Set<(Skill, Int)>()
  for job in jobs {
    need = (job.skill, job.tags.size)
    if blocked.has(need) { continue }

    if best_opening(crew, openings, job) is some((at, worker)) {
      edit opening = openings[at]
      opening.room -= job.tags.size
      opening.backlog_seconds += seconds_for(job, worker)
      for tag in job.tags { moves.push(Move { tag, station: opening.station }) }
    } else {
      // Its stations are kept for it. Otherwise single bundles could take each place as it came
      // free, and there would never be room for a set.
      blocked.add(need)
      openings.retain(
        it => it.capacity < job.tags.size or crew.worker(it.station, job.skill) is none
      )
    }
  }

  moves
}

fn find_openings(
  crew: Crew,
  conveyor: Conveyor,
  tags: Map<StationId?, List<Tag>>,
) -> List<Opening> {
  var openings = List<Opening>()
  for station, rail in conveyor.rails {
    room = Int(rail.capacity) - rail.used
    if room == 0 { continue }

    var backlog_seconds = 0.0
    if tags.get(station) is some(queue) {
      for job in jobs_among(conveyor, queue) {
        if crew.worker(station, job.skill) is some(worker) {
          backlog_seconds += seconds_for(job, worker)
        }
      }
    }

    openings.push(Opening { station, capacity: rail.capacity, room, backlog_seconds })
  }

  openings
}

// Returns the position of the opening that would be done with the job soonest, and its operator.
// But a repair goes back to whoever did the work, if they can take it.
fn best_opening(crew: Crew, openings: [Opening], job: Job) -> (Int, Worker)? {
  var able = List<(Int, Worker)>()
  for at, opening in openings {
    if opening.room < job.tags.size { continue }
    if crew.worker(opening.station, job.skill) is some(worker) { able.push((at, worker)) }
  }

  if able.first_where(((_, worker)) => worker.operator == job.faulted) is some(same) { return same }

  able.min_by(
    ((at, worker)) => (
      openings[at].backlog_seconds + seconds_for(job, worker),
      openings[at].station,
    )
  )
}

fn seconds_for(job: Job, worker: Worker) -> F64 { job.seconds * 100.0 / F64(worker.pace) }

// Returns the most urgent job that a station can start now.
pub fn next_job(crew: Crew, conveyor: Conveyor, station: StationId) -> Job? {
  // Incoming bundles are matched up too, so that a set isn't broken up by its order of arrival.
  queue = conveyor.carriers.filter_map((tag, carrier) => if carrier.place.station() == station {
    tag
  } else {
    none
  })

  var jobs = jobs_among(conveyor, queue)
  jobs.retain(job => crew.worker(station, job.skill) is not none)
  jobs.retain(job => job.tags.all(tag => conveyor.carriers[tag].place is :waiting(_)))
  sort_by_urgency(conveyor, edit jobs)
  jobs.first()
}
