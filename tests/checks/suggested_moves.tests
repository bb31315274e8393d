// Checks that a suggestion does some good, without using the rules by which it's chosen.

import ../../src/balance { Suggestion }
import ../model/jobs { could_sew, piles_at, tasks_among }
import ../model/state { Model }
import ../model/suggestions { queued_tasks }

// Whether the crew, as seated, could do a skill's ready work in some time by sharing it out. The
// jobs that fewest stations can hold are handed out first.
fn could_clear(model: Model, skill: u32, seconds: Int) -> Bool {
  // In hundredths of a standard second.
  var free = Map<u32, Int>()
  for station, seat in model.seats { free[station] = seconds * model.pace_at(seat, skill) }

  tasks = queued_tasks(model).filter(task => task.skill == skill)
  for task in tasks.sorted_by(it => -it.kinds.size) {
    able = model.seats.keys().filter(station => could_sew(model, model.seats[station], task))
    var left = task.seconds * 100
    for station in able {
      share = min(left, free[station])
      free[station] -= share
      left -= share
    }

    if able.is_empty() or left > 0 { return false }
  }

  true
}

// Nobody is asked to move on the strength of a delay that the crew wouldn't really have.
pub fn expect_real_delay(model: Model, suggestion: Suggestion) {
  sooner = suggestion.seconds_before.ceil().to_int_clamped(1, 1_000_000) - 1
  expect not could_clear(model, suggestion.skill, sooner)
}

// Takes the model once the helper has moved, and the recalls are back. There's a job for them at
// their station or on the loop.
pub fn expect_work_for_helper(model: Model, suggestion: Suggestion) {
  station = suggestion.station
  tasks = tasks_among(model, piles_at(model, station)) + tasks_among(model, piles_at(model, none))
  expect tasks.any(
    it => it.skill == suggestion.skill and could_sew(model, model.seats[station], it)
  )
}
