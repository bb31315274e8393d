// Checks that a suggestion does some good, without using the rules by which it's chosen.

import ../../sewing { Floor }
import ../../src/balance { Suggestion }
import ../model/jobs { could_sew, piles_at, tasks_among }
import ../model/state { Model }
import ../model/suggestions { is_put_down, queued_tasks }

// Whether the crew, as seated, could do a skill's ready work in some time by sharing it out. The
// jobs that fewest stations can hold are handed out first.
fn could_clear(model: Model, skill: u32, seconds: Int) -> Bool {
  // In hundredths of a standard second.
  var free = Map<u32, Int>()
  for station, seat in model.seats { free[station] = seconds * model.pace_at(seat, skill) }

  tasks = queued_tasks(model).filter(task => task.skill == skill)
  for task in tasks.sorted_by(it => -it.kinds.size) {
    able = model.seats.keys().filter(station => could_sew(model, model.seats[station], task))
    var left = task.seconds * 100
    for station in able {
      share = min(left, free[station])
      free[station] -= share
      left -= share
    }

    if able.is_empty() or left > 0 { return false }
  }

  true
}

// Nobody is asked to move on the strength of a delay that the crew wouldn't really have.
pub fn expect_real_delay(model: Model, suggestion: Suggestion) {
  sooner = suggestion.seconds_before.ceil().to_int_clamped(1, 1_000_000) - 1
  expect not could_clear(model, suggestion.skill, sooner)
}

// Takes the model once the helper has moved, and the recalls are back. There's a job for them at
// their station or on the loop.
pub fn expect_work_for_helper(model: Model, suggestion: Suggestion) {
  station = suggestion.station
  tasks = tasks_among(model, piles_at(model, station)) + tasks_among(model, piles_at(model, none))
  expect tasks.any(
    it => it.skill == suggestion.skill and could_sew(model, model.seats[station], it)
  )
}

// A job that's been put down can't be helped, so the same queue is helped as if it weren't there.
pub fn expect_no_pull_from_jobs_put_down(floor: Floor, model: Model) {
  var without = copy floor
  for tag, pile in model.piles {
    if is_put_down(model, pile) { without.scrap(tag, pile.count) }
  }

  expect floor.suggest_move(0).map(it => (it.skill, it.seconds_before))
    == without.suggest_move(0).map(it => (it.skill, it.seconds_before))
}

// Nobody is sent to a blocked station if one just like it is free, or taken from a job if someone
// just like them is idle. The doubles have the highest number, so they'd lose a tie.
pub fn expect_idle_doubles_to_be_used(floor: Floor, model: Model, suggestion: Suggestion) {
  double: u32 = 99
  if not model.in_hand(suggestion.station).is_empty() {
    var doubled = copy floor
    doubled.set_station(
      double,
      model.seats[suggestion.station].capacity,
      model.seats[suggestion.station].machine,
    )
    expect doubled.suggest_move(0) is some(it) and it.station != suggestion.station
  }

  if model.busy_seat(suggestion.operator) is some(seat) {
    var doubled = copy floor
    doubled.set_station(double, seat.capacity, seat.machine)
    for (operator, skill), pace in model.paces {
      if operator == suggestion.operator { doubled.set_skill(double, skill, pace) }
    }

    doubled.seat(double, double)
    expect doubled.suggest_move(0)?.operator != suggestion.operator
  }
}

// The helper is working and has the skill, and the station has the machine and whoever is named.
pub fn expect_possible(model: Model, suggestion: Suggestion) {
  expect model.seats[suggestion.station].operator == suggestion.replaces
  expect not model.absent.has(suggestion.operator)
  expect model.paces[(suggestion.operator, suggestion.skill)] > 0
  expect model.seats[suggestion.station].machine.has(suggestion.skill)
}
