// Decides where the bundles on the loop go. It only proposes, and the conveyor enforces capacity.

import ./conveyor { Conveyor, Tag }
import ./crew { Crew, StationId, Worker }
import ./jobs { Job, arrived_jobs, tags_make_job_in_part_order, job_in_hand, jobs_among }
import ./orders { Orders }
import ./style { Skill }
import ./urgency { sort_by_urgency }

// An order to the conveyor, to take a bundle from the loop to a station.
pub data Move { tag: Tag, station: StationId }

// Whether a station's machine and its working operator can do what a bundle is due for.
pub spec fn can_sew(crew: Crew, conveyor: Conveyor, station: StationId, tag: Tag) -> Bool {
  conveyor.carriers.get(tag) is some(it) and crew.can_do(station, it.bundle.operation().skill)
}

// Whether these moves take one whole job to one station.
spec fn moves_carry_one_job(conveyor: Conveyor, moves: [Move]) -> Bool {
  tags_make_job_in_part_order(conveyor, moves.map(move => move.tag))
    and every move in moves { move.station == moves[0].station }
}

// Whether these moves are whole jobs, one after another, that each go to one station.
pub spec fn moves_carry_whole_jobs(conveyor: Conveyor, moves: [Move]) -> Bool {
  moves.size == 0 or any start in 0..moves.size {
    moves_carry_one_job(conveyor, moves[start..])
      and moves_carry_whole_jobs(conveyor, moves[..start])
  }
}

// A station that has room, as it will be after the moves so far.
type Opening { station: StationId, capacity: u32, free_places: Int, backlog_seconds: F64 }

// A join's bundles all go to one station at once or stay on the loop, so a station never fills up
// with parts that can't be sewn.
pub fn plan_moves(crew: Crew, conveyor: Conveyor, orders: Orders) -> List<Move> {
  proved require conveyor.styles_agree()
  claim every move in result { can_sew(crew, conveyor, move.station, move.tag) }
  claim moves_carry_whole_jobs(conveyor, result)

  tags = conveyor.tags_by_station()
  on_loop = tags.get(none) else return []
  var jobs = jobs_among(conveyor, on_loop)
  sort_by_urgency(conveyor, orders, edit jobs)

  var openings = find_openings(crew, conveyor, tags)
  var moves = List<Move>(), blocked = Set<(Skill, Int)>()
  for job in jobs {
    // A pass adds all of a job or none of it.
    invariant moves_carry_whole_jobs(conveyor, moves)

    need = (job.skill, job.tags.size)
    if blocked.has(need) { continue }

    if best_opening(crew, openings, job) is some((at, worker)) {
      edit opening = openings[at]
      opening.free_places -= job.tags.size
      opening.backlog_seconds += seconds_for(job, worker)
      spec earlier = moves
      for done, tag in job.tags {
        invariant moves.size == earlier.size + done and moves[..earlier.size] == earlier
        invariant every k in 0..done {
          moves[earlier.size + k] == Move { tag: job.tags[k], station: opening.station }
        }

        moves.push(Move { tag, station: opening.station })
      }

      prove moves[earlier.size..].map(move => move.tag) == job.tags
    } else {
      // Its stations are kept for it. Otherwise single bundles could take each place as it came
      // free, and there would never be room for a set.
      blocked.add(need)
      openings.retain(
        it => it.capacity < job.tags.size or crew.worker(it.station, job.skill) is none
      )
    }
  }

  moves
}

fn find_openings(
  crew: Crew,
  conveyor: Conveyor,
  tags: Map<StationId?, List<Tag>>,
) -> List<Opening> {
  proved require conveyor.styles_agree()

  var openings = List<Opening>()
  for station, rail in conveyor.rails {
    free_places = Int(rail.capacity) - rail.used
    if free_places == 0 { continue }

    var backlog_seconds = 0.0
    if tags.get(station) is some(queue) {
      for job in jobs_among(conveyor, conveyor.matchable(queue)) {
        if crew.worker(station, job.skill) is some(worker) {
          backlog_seconds += seconds_for(job, worker)
        }
      }
    }

    // This is never recalled, so it counts even if the station couldn't start it now.
    if conveyor.in_hand.get(station) is some(started) {
      job = job_in_hand(conveyor, station)
      backlog_seconds += seconds_for(job, crew.worker(station, job.skill) else started.starter)
    }

    openings.push(Opening { station, capacity: rail.capacity, free_places, backlog_seconds })
  }

  openings
}

// Returns the position of the opening that would be done with the job soonest, and its operator.
// But a repair goes back to whoever did the work, if they can take it.
fn best_opening(crew: Crew, openings: [Opening], job: Job) -> (Int, Worker)? {
  claim if result is some((at, _)) {
    0 <= at < openings.size and crew.can_do(openings[at].station, job.skill)
  }

  var able = List<(Int, Worker)>()
  for at, opening in openings {
    if opening.free_places < job.tags.size { continue }
    if crew.worker(opening.station, job.skill) is some(worker) { able.push((at, worker)) }
  }

  if able.first_where(((_, worker)) => worker.operator == job.faulted) is some(same) { return same }

  able.min_by(
    ((at, worker)) => (
      openings[at].backlog_seconds + seconds_for(job, worker),
      openings[at].station,
    )
  )
}

fn seconds_for(job: Job, worker: Worker) -> F64 { job.seconds * 100.0 / F64(worker.pace) }

// Whether these bundles are a whole job, and are all waiting at a station that can sew it now, and
// not in hand.
pub spec fn can_start(crew: Crew, conveyor: Conveyor, station: StationId, tags: [Tag]) -> Bool {
  tags_make_job_in_part_order(conveyor, tags) and every tag in tags {
    conveyor.place(tag) == :waiting(station)
      and not conveyor.is_in_hand(tag)
      and can_sew(crew, conveyor, station, tag)
  }
}

// Returns the most urgent job that a station can start now.
pub fn next_job(crew: Crew, conveyor: Conveyor, orders: Orders, station: StationId) -> Job? {
  proved require conveyor.styles_agree()
  claim if result is some(job) { can_start(crew, conveyor, station, job.tags) }
  claim if result is some(job) {
    every tag in job.tags { not conveyor.recalled.has(tag) }
  }

  queue = conveyor.carriers.filter_map((tag, carrier) => if carrier.place.station() == station {
    tag
  } else {
    none
  })

  matchable = conveyor.matchable(queue)
  prove every tag in matchable {
    conveyor.carriers.get(tag) is some(it) and it.place.station() == station
  }

  var jobs = arrived_jobs(conveyor, matchable)
  jobs.retain(job => crew.worker(station, job.skill) is not none)
  sort_by_urgency(conveyor, orders, edit jobs)
  jobs.first()
}
