// Finds the work that won't move until a station or the crew is changed.

import ./conveyor { Conveyor, Tag }
import ./crew { Crew, StationId }
import ./style { Skill }

// Why a bundle is stalled. One on the loop gets the first reason that applies.
pub type StallReason =
  // No station has the machine.
  | no_machine
  // Every station with the machine is too small for the job's bundles, even when empty.
  | too_small
  // None of those that are large enough has an operator with the skill, even one on a break.
  | no_operator
  // It's in hand, and whoever started it is no longer seated at that station.
  | left_unfinished

// A stalled bundle, with the skill that its next operation or repair needs.
pub data Stall { tag: Tag, skill: Skill, reason: StallReason }

// Returns why a bundle is stalled, if it is.
pub spec fn reason_for(crew: Crew, conveyor: Conveyor, tag: Tag) -> StallReason? {
  carrier = conveyor.carriers.get(tag) else return none
  match carrier.place {
    :on_loop => obstacle(crew, conveyor, carrier.bundle.skill(), carrier.bundle.width())
    :incoming(_) => none
    :waiting(station) => {
      job = conveyor.in_hand.get(station) else return none
      is_seated = crew.operator_at(station) == job.starter.operator
      if job.tags.has(tag) and not is_seated { :left_unfinished } else { none }
    }
  }
}

spec fn obstacle(crew: Crew, conveyor: Conveyor, skill: Skill, width: Int) -> StallReason? {
  if not any id, _ in crew.stations { crew.has_machine(id, skill) } { return :no_machine }
  if not any id, _ in crew.stations {
    crew.has_machine(id, skill) and conveyor.can_hold(id, width)
  } {
    return :too_small
  }

  if not any id, _ in crew.stations {
    crew.is_equipped(id, skill) and conveyor.can_hold(id, width)
  } {
    return :no_operator
  }

  none
}

pub spec fn Stall.is_right(self, crew: Crew, conveyor: Conveyor) -> Bool {
  conveyor.carriers.get(@tag) is some(it)
    and @skill == it.bundle.skill()
    and reason_for(crew, conveyor, @tag) == @reason
}

pub fn find_stalled(crew: Crew, conveyor: Conveyor) -> List<Stall> {
  claim every stall in result { stall.is_right(crew, conveyor) }
  claim every tag, _ in conveyor.carriers {
    reason_for(crew, conveyor, tag) is none or any stall in result { stall.tag == tag }
  }

  // Many bundles have the same need, so the stations are searched once for each.
  var obstacles = Map<(Skill, Int), StallReason?>()
  var stalls = List<Stall>()
  for tag, carrier in conveyor.carriers {
    invariant every need, found in obstacles { found == obstacle(crew, conveyor, need.0, need.1) }
    invariant every stall in stalls { stall.is_right(crew, conveyor) }
    invariant every done, _ in conveyor.carriers {
      _rest.has(done)
        or reason_for(crew, conveyor, done) is none
        or any stall in stalls { stall.tag == done }
    }

    operation = carrier.bundle.operation()
    skill = operation.skill
    if carrier.place is :on_loop {
      width = if carrier.bundle.needs_repair() { 1 } else { operation.parts.size }
      if not obstacles.has((skill, width)) {
        obstacles[(skill, width)] = find_obstacle(crew, conveyor, skill, width)
      }

      if obstacles[(skill, width)] is some(reason) { stalls.push(Stall { tag, skill, reason }) }
    } else if carrier.place is :waiting(station) and is_left(crew, conveyor, station, tag) {
      stalls.push(Stall { tag, skill, reason: :left_unfinished })
    }
  }

  stalls.sorted_by(stall => stall.tag)
}

// Returns why no station could take a job of `width` bundles, or none if one could.
fn find_obstacle(crew: Crew, conveyor: Conveyor, skill: Skill, width: Int) -> StallReason? {
  claim result == obstacle(crew, conveyor, skill, width)

  var reason = StallReason.no_machine
  for id, station in crew.stations {
    if not station.machine.has(skill) { continue }

    if conveyor.rails[id].capacity >= width {
      if crew.qualified(id, skill) is not none { return none }
      reason = :no_operator
    } else if reason is :no_machine {
      reason = :too_small
    }
  }

  reason
}

// Whether a bundle is in a station's job in hand, and whoever started that is no longer there.
fn is_left(crew: Crew, conveyor: Conveyor, station: StationId, tag: Tag) -> Bool {
  job = conveyor.in_hand.get(station) else return false
  job.tags.has(tag) and crew.stations[station].operator != job.starter.operator
}
