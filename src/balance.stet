// Suggests moving an operator to where work is piling up.
//
// A suggestion needs two lists of jobs. The *queued* jobs say how long each kind of work will take,
// so they include work that's staying at its station. The *free* jobs say whether a helper would
// get anything to sew, since a long queue may have nothing that can be sent to them. The second
// can't be picked out of the first, because a free bundle may be queued with a match that's
// staying, and still have another that's free.

import ./conveyor { Conveyor, Tag }
import ./crew { Crew, OperatorId, StationId }
import ./jobs { Job, job_in_hand, jobs_among }
import ./recalls { find_recalls }
import ./style { Skill }

pub data Suggestion {
  operator: OperatorId,
  // Where they should move to.
  station: StationId,
  // Who is at that station now, unable to do this work or on a break, and has to be unseated first.
  replaces: OperatorId?,
  // The kind of work that's piling up.
  skill: Skill,
  // How long that queue would take to clear without the move. It's infinite if nobody can sew it.
  seconds_before: F64,
  seconds_after: F64,
}

// Whether the operator could sew a job of that skill at their new station, and could get it.
// `leaving` is what `recalls` would list.
pub spec fn Suggestion.has_work(self, crew: Crew, conveyor: Conveyor, leaving: [Tag]) -> Bool {
  can_work_at(crew, @operator, @station, @skill) and any job: Job {
    job.skill == @skill
      and is_free(crew, conveyor, leaving, job)
      and conveyor.can_hold(@station, job.tags.size)
  }
}

spec fn can_work_at(crew: Crew, operator: OperatorId, station: StationId, skill: Skill) -> Bool {
  crew.presence(operator) is :working
    and crew.pace(operator, skill) > 0
    and crew.has_machine(station, skill)
}

// Whether it's a whole job, with no bundle that's in hand or staying at a station that can sew it.
spec fn is_free(crew: Crew, conveyor: Conveyor, leaving: [Tag], job: Job) -> Bool {
  job.is_valid(conveyor) and every tag in job.tags {
    not conveyor.is_in_hand(tag)
      and if conveyor.carriers[tag].place.station() is some(station) {
        leaving.has(tag) or not crew.can_do(station, job.skill)
      }
  }
}

// The jobs of one skill that have at least `min_width` bundles each. A job's width is how many
// bundles it has. Wide joins get a queue of their own because fewer stations can hold them, and
// they count in the skill's narrower queues too, since they have no other stations to go to.
type Queue {
  skill: Skill,
  min_width: Int,
  standard_seconds: F64,
  // The sum over the stations that can sew it now.
  pace: Int,
}

fn Queue.has(self, job: Job) -> Bool { job.skill == @skill and job.tags.size >= @min_width }

fn Queue.seconds_at(self, pace: Int) -> F64 {
  if pace == 0 { F64.infinity() } else { @standard_seconds * 100.0 / F64(pace) }
}

fn Queue.seconds(self) -> F64 { @seconds_at(@pace) }

// Helps the longest queue that's over the limit and can be helped.
pub fn suggest_move(crew: Crew, conveyor: Conveyor, limit_seconds: u32) -> Suggestion? {
  proved require conveyor.styles_agree()
  claim if result is some(it) { it.has_work(crew, conveyor, find_recalls(crew, conveyor)) }

  queues = queues_of(crew, conveyor, find_queued_jobs(crew, conveyor))
    .sorted_by(it => (-it.seconds(), -it.standard_seconds, it.skill, it.min_width))
  served = queues_by_station(crew, conveyor, queues)
  free = find_free_jobs(crew, conveyor)
  for queue in queues {
    if queue.seconds() <= F64(limit_seconds) { break }

    // The helper's station has to hold the narrowest of the queue's free jobs. That's wider than
    // `min_width` if all of the narrower ones are staying where they are.
    widths = free.filter_map(job => if queue.has(job) { job.tags.size } else { none })
    capacity_needed = widths.min() else continue
    move = best_transfer(crew, conveyor, served, queue, capacity_needed) else continue
    return suggestion_of(crew, conveyor, queue, move)
  }

  none
}

// Returns the jobs that count toward a queue's time, wherever their bundles are.
fn find_queued_jobs(crew: Crew, conveyor: Conveyor) -> List<Job> {
  proved require conveyor.styles_agree()

  unstarted = conveyor.carriers.keys().filter(tag => not conveyor.is_in_hand(tag))
  var jobs = jobs_among(conveyor, unstarted)
  for station, _ in conveyor.in_hand {
    // If its own station can't sew it, it takes none of the other stations' time.
    job = job_in_hand(conveyor, station)
    if crew.worker(station, job.skill) is not none { jobs.push(job) }
  }

  jobs
}

// Returns the jobs that a helper could get. Their bundles are neither in hand nor staying at a
// station that can sew them now.
fn find_free_jobs(crew: Crew, conveyor: Conveyor) -> List<Job> {
  proved require conveyor.styles_agree()
  claim every job in result { is_free(crew, conveyor, find_recalls(crew, conveyor), job) }

  leaving = Set.of(find_recalls(crew, conveyor))
  free = conveyor.carriers.keys().filter(tag => {
    carrier = conveyor.carriers[tag]
    station = carrier.place.station() else return true
    if conveyor.is_in_hand(tag) { return false }
    leaving.has(tag) or crew.worker(station, carrier.bundle.operation().skill) is none
  })

  jobs_among(conveyor, free)
}

// Returns a queue for each skill and width that these jobs have.
fn queues_of(crew: Crew, conveyor: Conveyor, jobs: [Job]) -> List<Queue> {
  // Their standard seconds, by skill and then by width.
  var work = Map<Skill, Map<Int, F64>>()
  for job in jobs {
    work.get_or_insert(job.skill, Map()).get_or_insert(job.tags.size, 0.0) += job.seconds
  }

  var queues = List<Queue>()
  for skill, by_width in work {
    for width, _ in by_width {
      var queue = Queue { skill, min_width: width, standard_seconds: 0.0, pace: 0 }
      for other, seconds in by_width {
        if other >= width { queue.standard_seconds += seconds }
      }

      for station, seat in crew.stations {
        if seat.operator is some(operator) {
          queue.pace += pace_at(crew, conveyor, queue, operator, station)
        }
      }

      queues.push(queue)
    }
  }

  queues
}

// The queues that each station is sewing now.
type Served = Map<StationId, List<Queue>>

fn queues_by_station(crew: Crew, conveyor: Conveyor, queues: [Queue]) -> Served {
  var served = Served()
  for id, station in crew.stations {
    served[id] = queues.filter(queue => {
      station.operator is some(operator) and pace_at(crew, conveyor, queue, operator, id) > 0
    })
  }

  served
}

// Returns what an operator would add to a queue's pace, if they were at a station.
fn pace_at(
  crew: Crew,
  conveyor: Conveyor,
  queue: Queue,
  operator: OperatorId,
  station: StationId,
) -> Int {
  person = crew.operators[operator]
  can_sew = person.presence is :working
    and crew.stations[station].machine.has(queue.skill)
    and conveyor.rails[station].capacity >= queue.min_width

  if can_sew { person.pace(queue.skill) } else { 0 }
}

// An operator's move, and who has to get up for them.
type Transfer { operator: OperatorId, from: StationId?, to: StationId, replaces: OperatorId? }

// Returns the best way to put one more operator on a queue, at a station with the capacity needed.
fn best_transfer(
  crew: Crew,
  conveyor: Conveyor,
  served: Served,
  queue: Queue,
  capacity_needed: Int,
) -> Transfer? {
  claim if result is some(it) {
    can_work_at(crew, it.operator, it.to, queue.skill) and conveyor.can_hold(it.to, capacity_needed)
  }

  var options = List<(Transfer, F64)>()
  for move in helpful_transfers(crew, conveyor, queue, capacity_needed) {
    // If it left a queue as long as the one that it helps, the next suggestion could be to move
    // back.
    longest = longest_queue_after(crew, conveyor, served, queue, move)
    if longest < queue.seconds() { options.push((move, longest)) }
  }

  (best, _) = try options.min_by(((move, longest)) => rank_of(conveyor, move, longest))
  best
}

// Returns the longest time, after a move, of the queue that it helps and those that it slows.
fn longest_queue_after(
  crew: Crew,
  conveyor: Conveyor,
  served: Served,
  helped: Queue,
  move: Transfer,
) -> F64 {
  var longest = helped.seconds_at(pace_after(crew, conveyor, helped, move))

  // It can only slow the queues that are being sewn at its two stations.
  for station in [move.from else move.to, move.to] {
    for other in served[station] {
      pace = pace_after(crew, conveyor, other, move)
      if pace < other.pace { longest = max(longest, other.seconds_at(pace)) }
    }
  }

  longest
}

// What counts against a move. The lowest rank is best, and an earlier field outweighs a later one.
type Rank {
  // Someone has to give up the station.
  replaces_someone: Bool,
  // The station has a job in hand, which has to be ended before the helper can start one.
  is_blocked: Bool,
  // The operator would leave a job in hand unfinished.
  is_mid_job: Bool,
  longest_queue_seconds: F64,
  // The operator has a station now, so someone who has none is moved first.
  is_seated: Bool,
  // The lowest numbers settle a tie, so that the same floor always gets the same answer.
  operator: OperatorId,
  station: StationId,
}

Rank is Ordered

fn rank_of(conveyor: Conveyor, move: Transfer, longest_queue_seconds: F64) -> Rank {
  Rank {
    replaces_someone: move.replaces is not none,
    is_blocked: conveyor.in_hand.has(move.to),
    is_mid_job: move.from is some(seat) and conveyor.in_hand.has(seat),
    longest_queue_seconds,
    is_seated: move.from is not none,
    operator: move.operator,
    station: move.to,
  }
}

fn suggestion_of(crew: Crew, conveyor: Conveyor, queue: Queue, move: Transfer) -> Suggestion {
  Suggestion {
    operator: move.operator,
    station: move.to,
    replaces: move.replaces,
    skill: queue.skill,
    seconds_before: queue.seconds(),
    seconds_after: queue.seconds_at(pace_after(crew, conveyor, queue, move)),
  }
}

// Returns each way to put one more operator on a queue, at a station with the capacity needed.
fn helpful_transfers(
  crew: Crew,
  conveyor: Conveyor,
  queue: Queue,
  capacity_needed: Int,
) -> List<Transfer> {
  claim every it in result {
    can_work_at(crew, it.operator, it.to, queue.skill) and conveyor.can_hold(it.to, capacity_needed)
  }

  var idle_machines = List<StationId>(), already_sewing = Set<OperatorId>()
  for id, station in crew.stations {
    invariant every it in idle_machines { conveyor.can_hold(it, capacity_needed) }

    if station.operator is some(operator) and pace_at(crew, conveyor, queue, operator, id) > 0 {
      already_sewing.add(operator)
    } else if station.machine.has(queue.skill) and conveyor.rails[id].capacity >= capacity_needed {
      idle_machines.push(id)
    }
  }

  var transfers = List<Transfer>()
  for operator, person in crew.operators {
    invariant every it in transfers {
      can_work_at(crew, it.operator, it.to, queue.skill)
        and conveyor.can_hold(it.to, capacity_needed)
    }

    if person.pace(queue.skill) == 0 or already_sewing.has(operator) { continue }

    from = crew.station_of(operator)
    for to in idle_machines {
      invariant every it in transfers {
        can_work_at(crew, it.operator, it.to, queue.skill)
          and conveyor.can_hold(it.to, capacity_needed)
      }

      if pace_at(crew, conveyor, queue, operator, to) == 0 { continue }
      transfers.push(Transfer { operator, from, to, replaces: crew.stations[to].operator })
    }
  }

  transfers
}

// Returns what a queue's pace would be after a move.
fn pace_after(crew: Crew, conveyor: Conveyor, queue: Queue, move: Transfer) -> Int {
  var pace = queue.pace + pace_at(crew, conveyor, queue, move.operator, move.to)
  if move.from is some(seat) { pace -= pace_at(crew, conveyor, queue, move.operator, seat) }
  if move.replaces is some(other) { pace -= pace_at(crew, conveyor, queue, other, move.to) }
  pace
}
