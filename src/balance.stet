// Suggests moving an operator to where work is piling up.

import ./conveyor { Conveyor }
import ./crew { Crew, OperatorId, StationId }
import ./jobs { jobs_among }
import ./style { Skill }

pub data Suggestion {
  operator: OperatorId,
  // The empty station that they should move to.
  station: StationId,
  // The kind of work that's piling up.
  skill: Skill,
  // How long that queue would take to clear without the move. It's infinite if nobody can sew it.
  seconds_before: F64,
  seconds_after: F64,
}

// The jobs that need one skill, and a station with room for `width` bundles.
type Queue {
  skill: Skill,
  width: Int,
  // This covers the skill's jobs of every width, since they compete for the same operators.
  standard_seconds: F64,
  // The sum over the stations that can sew it now.
  pace: Int,
}

fn Queue.seconds_at(self, pace: Int) -> F64 {
  if pace == 0 { F64.infinity() } else { @standard_seconds * 100.0 / F64(pace) }
}

fn Queue.seconds(self) -> F64 { @seconds_at(@pace) }

// Helps the longest queue that's over the limit and can be helped.
pub fn suggest_move(crew: Crew, conveyor: Conveyor, limit_seconds: u32) -> Suggestion? {
  queues = find_queues(crew, conveyor)
    .sorted_by(it => (-it.seconds(), -it.standard_seconds, it.skill, it.width))
  for queue in queues {
    if queue.seconds() <= F64(limit_seconds) { break }
    if best_move(crew, conveyor, queues, queue) is some(suggestion) { return suggestion }
  }

  none
}

fn find_queues(crew: Crew, conveyor: Conveyor) -> List<Queue> {
  var work = Map<Skill, F64>(), needs = Set<(Skill, Int)>()
  for job in jobs_among(conveyor, conveyor.carriers.keys()) {
    work.get_or_insert(job.skill, 0.0) += job.seconds
    needs.add((job.skill, job.tags.size))
  }

  needs.map(((skill, width)) => {
    var queue = Queue { skill, width, standard_seconds: work[skill], pace: 0 }
    for station, seat in crew.stations {
      if seat.operator is some(operator) {
        queue.pace += pace_at(crew, conveyor, queue, operator, station)
      }
    }

    queue
  })
}

// Returns what an operator would add to a queue's pace, if they were at a station.
fn pace_at(
  crew: Crew,
  conveyor: Conveyor,
  queue: Queue,
  operator: OperatorId,
  station: StationId,
) -> Int {
  person = crew.operators[operator]
  can_sew = person.presence is :working
    and crew.stations[station].machine.has(queue.skill)
    and conveyor.rails[station].capacity >= queue.width

  if can_sew { person.pace(queue.skill) } else { 0 }
}

// A move has to leave each queue that it slows shorter than the one that it helps was. Otherwise
// the next suggestion could be to move back. The best leaves the longest of them all shortest.
fn best_move(crew: Crew, conveyor: Conveyor, queues: [Queue], queue: Queue) -> Suggestion? {
  empty_stations = crew.stations.filter_map((id, it) => if it.operator is none { id } else { none })
  var options = List<(F64, Bool, Suggestion)>()
  for operator, person in crew.operators {
    if person.pace(queue.skill) == 0 { continue }

    seat = crew.station_of(operator)
    for station in empty_stations {
      after = pace_after_move(crew, conveyor, queue, operator, seat, station)
      if after <= queue.pace { continue }

      var longest = queue.seconds_at(after)
      for other in queues {
        pace = pace_after_move(crew, conveyor, other, operator, seat, station)
        if pace < other.pace { longest = max(longest, other.seconds_at(pace)) }
      }

      if longest >= queue.seconds() { continue }
      options.push(
        (
          longest,
          seat is not none,
          Suggestion {
            operator,
            station,
            skill: queue.skill,
            seconds_before: queue.seconds(),
            seconds_after: queue.seconds_at(after),
          },
        )
      )
    }
  }

  best =
    try options.min_by(((longest, is_seated, it)) => (longest, is_seated, it.operator, it.station))
  best.2
}

fn pace_after_move(
  crew: Crew,
  conveyor: Conveyor,
  queue: Queue,
  operator: OperatorId,
  from: StationId?,
  to: StationId,
) -> Int {
  lost = if from is some(seat) { pace_at(crew, conveyor, queue, operator, seat) } else { 0 }
  queue.pace - lost + pace_at(crew, conveyor, queue, operator, to)
}
