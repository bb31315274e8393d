// The operators, the stations' machines, and who sits where.

import ./refusal { Refusal }
import ./style { Skill }

// The caller's number for a station.
pub type StationId = u32

// The caller's number for an operator.
pub type OperatorId = u32

// How fast an operator does a kind of work. 100 is the standard pace, and 0 is not at all.
pub type Percent = u32

pub type Presence = working | on_break | off_shift

pub data Operator { paces: Map<Skill, Percent> = Map(), presence: Presence = :working }
pub data Station { machine: Set<Skill> = Set(), operator: OperatorId? = none }

pub type Crew {
  pub readonly operators: Map<OperatorId, Operator> = Map(),
  pub readonly stations: Map<StationId, Station> = Map(),
}
  // Whoever is at a station is on shift, and is at no other.
  claim every _, station in @stations {
    if station.operator is some(id) {
      @operators.get(id) is some(it) and it.presence is not :off_shift
    }
  }
  claim every a, first in @stations {
    every b, second in @stations {
      a == b or first.operator is none or first.operator != second.operator
    }
  }

pub spec fn Crew.operator_at(self, station: StationId) -> OperatorId? {
  seat = @stations.get(station) else return none
  seat.operator
}

pub spec fn Crew.has_machine(self, station: StationId, skill: Skill) -> Bool {
  @stations.get(station) is some(seat) and seat.machine.has(skill)
}

pub spec fn Crew.pace(self, operator: OperatorId, skill: Skill) -> Percent {
  person = @operators.get(operator) else return 0
  person.paces.get(skill) else 0
}

pub spec fn Crew.presence(self, operator: OperatorId) -> Presence {
  @operators.get(operator)?.presence else :working
}

// Whether the machines are as they were, and so are the seats, except that an operator is now at
// `to`, or at no station.
pub spec fn Crew.has_moved(self, before: Crew, operator: OperatorId, to: StationId?) -> Bool {
  every id: StationId {
    identical(@stations.get(id)?.machine, before.stations.get(id)?.machine)
      and if to == id {
        @operator_at(id) == operator
      } else if before.operator_at(id) == operator {
        @operator_at(id) is none
      } else {
        @operator_at(id) == before.operator_at(id)
      }
  }
}

pub fn Crew.new() -> Crew { Crew {} }

pub fn Operator.pace(self, skill: Skill) -> Percent { @paces.get(skill) else 0 }

// Adds a station, or changes what its machine can do.
pub fn Crew.set_machine(edit self, station: StationId, skills: [Skill]) {
  @stations.get_or_insert(station, Station {}).machine = Set.of(skills)
}

// Adds the operator too, if they're new.
pub fn Crew.set_skill(edit self, operator: OperatorId, skill: Skill, pace: Percent) {
  @operators.get_or_insert(operator, Operator {}).paces[skill] = pace
}

pub fn Crew.set_presence(edit self, operator: OperatorId, presence: Presence) fails Refusal {
  claim if fails { identical(self, old self) }

  if not @operators.has(operator) { fail :unknown_operator }
  if presence is :off_shift { @vacate(operator) }
  @operators[operator].presence = presence
}

// Moves an operator to a station, from any other that they're at.
pub fn Crew.seat(edit self, operator: OperatorId, station: StationId) fails Refusal {
  claim if fails { identical(self, old self) }

  person = @operators.get(operator) else fail :unknown_operator
  seat = @stations.get(station) else fail :unknown_station
  if person.presence is :off_shift { fail :off_shift }
  if seat.operator is some(other) and other != operator { fail :station_taken }

  @vacate(operator)
  @stations[station].operator = operator
}

pub fn Crew.unseat(edit self, operator: OperatorId) fails Refusal {
  claim if fails { identical(self, old self) }

  if not @operators.has(operator) { fail :unknown_operator }
  @vacate(operator)
}

fn Crew.vacate(edit self, operator: OperatorId) {
  claim @has_moved(old self, operator, none) and identical(@operators, old @operators)

  if @station_of(operator) is some(station) { @stations[station].operator = none }
}

pub fn Crew.station_of(self, operator: OperatorId) -> StationId? {
  claim every id: StationId { (result == id) == (@operator_at(id) == operator) }

  for id, station in @stations {
    if station.operator == operator { return id }
  }

  none
}

pub data Worker { operator: OperatorId, pace: Percent, is_working: Bool }

// Returns a station's operator if both they and its machine can do a kind of work, even if they're
// on a break.
pub fn Crew.qualified(self, station: StationId, skill: Skill) -> Worker? {
  seat = try @stations.get(station)
  operator = try seat.operator
  person = try @operators.get(operator)
  pace = person.pace(skill)
  if pace == 0 or not seat.machine.has(skill) { return none }
  Worker { operator, pace, is_working: person.presence is :working }
}

// Whether a station's machine can do a kind of work, and its operator has the skill and is working.
pub spec fn Crew.can_do(self, station: StationId, skill: Skill) -> Bool {
  @is_equipped(station, skill)
    and @stations[station].operator is some(id)
    and @operators[id].presence is :working
}

// The same, but the operator may be on a break.
pub spec fn Crew.is_equipped(self, station: StationId, skill: Skill) -> Bool {
  @stations.get(station) is some(seat)
    and seat.machine.has(skill)
    and seat.operator is some(id)
    and @operators.get(id) is some(person)
    and person.paces.get(skill) is some(pace)
    and pace > 0
}

// Returns who can do a kind of work at a station right now.
pub fn Crew.worker(self, station: StationId, skill: Skill) -> Worker? {
  claim (result is not none) == @can_do(station, skill)

  worker = try @qualified(station, skill)
  if worker.is_working { worker } else { none }
}
