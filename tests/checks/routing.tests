// Checks the library's moves, next jobs, recalls and stalls against the model, by the rules in
// README.md and NOTES.md. Where those leave a tie, any of the tied answers is right.

import ../../src/routing { Move }
import ../../src/stalls { Stall }
import ../model/jobs {
  Kind, Task, could_sew, has_arrived, is_in_hand, kind_of, piles_at, sets_among, task_of,
  tasks_among, width_of,
}
import ../model/state { Model }

// Returns how long a station would take, in thirds of a second, which is exact at the paces here.
fn thirds_at(model: Model, station: u32, task: Task) -> Int {
  pace = model.pace_at(model.seats[station], task.skill)
  if pace == 0 { 0 } else { task.seconds * 300 / pace }
}

// The same for its job in hand, which goes on at its first pace if the station can't sew it now.
fn thirds_in_hand(model: Model, station: u32) -> Int {
  piles = model.in_hand(station).map(tag => model.piles[tag])
  starter = piles.first()?.starter else return 0
  task = task_of(model, piles)
  pace = model.pace_at(model.seats[station], task.skill)
  task.seconds * 300 / if pace == 0 { starter.pace } else { pace }
}

// Takes the model as it was before the moves.
pub fn expect_right_moves(model: Model, moves: [Move]) {
  // The moves are whole jobs from the loop, each to one station, with the most urgent first.
  var unsent = tasks_among(model, piles_at(model, none)), sent = List<(Task, u32)>(), at = 0
  while at < moves.size {
    group = moves[at..at + width_of(model, model.piles[moves[at].tag])]
    task = task_of(model, group.map(move => model.piles[move.tag]))
    expect unsent.has(task) and group.all(move => move.station == group[0].station)
    expect sent.all(((earlier, _)) => earlier.rank <= task.rank)
    unsent.remove(unsent.find(task) else panic("it's there"))
    sent.push((task, group[0].station))
    at += group.size
  }

  var room = Map<u32, Int>(), backlog = Map<u32, Int>()
  for station, seat in model.seats {
    room[station] = seat.capacity - model.load(station)
    tasks = tasks_among(model, piles_at(model, station))
    backlog[station] =
      thirds_in_hand(model, station) + tasks.sum(task => thirds_at(model, station, task))
  }

  for (task, station) in sent {
    // The station wasn't being kept for more urgent work.
    chosen = model.seats[station]
    expect not unsent.any(it => it.rank < task.rank and could_sew(model, chosen, it))

    // No other station had a better call on it.
    done_at = backlog[station] + thirds_at(model, station, task)
    for other, seat in model.seats {
      if room[other] < task.kinds.size or not could_sew(model, seat, task) { continue }
      if unsent.any(it => it.rank <= task.rank and could_sew(model, seat, it)) { continue }
      if chosen.operator == task.faulted { continue }
      expect seat.operator != task.faulted
      expect done_at <= backlog[other] + thirds_at(model, other, task)
    }

    room[station] -= task.kinds.size
    backlog[station] = done_at
  }

  // A job stays on the loop only if each station that could sew it is too full, or kept for
  // another.
  for station, seat in model.seats {
    waiting = unsent.filter(task => could_sew(model, seat, task))
    first_rank = waiting.map(task => task.rank).min()
    expect waiting.is_empty()
      or waiting.any(task => task.rank == first_rank and task.kinds.size > room[station])
  }
}

pub fn expect_right_job(model: Model, station: u32, tags: [u64]) {
  here = piles_at(model, station)
  arrived = here.filter(pile => has_arrived(pile)).sorted_by(pile => pile.age)
  var startable = List<Task>()
  for set in sets_among(model, here) {
    // The oldest that's as good stands in for a bundle that's still on its way.
    at_hand = set.filter_map(pile => {
      if has_arrived(pile) { return some(pile) }
      arrived.first_where(it => is_as_good(kind_of(model, it), kind_of(model, pile)))
    })

    if at_hand.size == set.size and could_sew(model, model.seats[station], task_of(model, set)) {
      startable.push(task_of(model, at_hand))
    }
  }

  if tags.is_empty() {
    expect startable.is_empty()
    return
  }

  piles = tags.map(tag => model.piles[tag])
  task = task_of(model, piles)
  expect startable.has(task) and piles.all(pile => pile.place == :waiting(station))
  expect not piles.any(pile => is_in_hand(pile))
  expect startable.all(other => task.rank <= other.rank)
}

// Whether two bundles differ in nothing that matters to a join.
fn is_as_good(a: Kind, b: Kind) -> Bool { Kind { ..a, age: b.age } == b }

// An operator is only left idle if each job needs a kind of bundle that hasn't arrived, and is
// never given one that's being taken back.
pub fn expect_no_needless_wait(model: Model, station: u32, job: [u64], recalled: [u64]) {
  expect not job.any(tag => recalled.has(tag))
  if not job.is_empty() { return }

  here = piles_at(model, station)
  arrived = here.filter(pile => has_arrived(pile)).map(pile => kind_of(model, pile))
  for task in tasks_among(model, here) {
    if not could_sew(model, model.seats[station], task) { continue }
    expect task.kinds.any(kind => not arrived.any(it => is_as_good(it, kind)))
  }
}

// Earlier recalls stand. Of the rest, what isn't recalled is just the whole jobs that their station
// has in hand, can sew, or may keep over a break.
pub fn expect_right_recalls(model: Model, tags: [u64]) {
  expect tags == Set.of(tags).keys().sorted()
  expect model.piles.all((tag, pile) => tags.has(tag) or not pile.is_recalled)
  expect tags.all(
    tag => model.piles[tag].place is not :on_loop and not is_in_hand(model.piles[tag])
  )

  for station, seat in model.seats {
    here = piles_at(model, station)
    staying = tasks_among(model, here).filter(task => {
      is_wanted_elsewhere = model.seats.any((_, other) => could_sew(model, other, task))
      model.pace_at(seat, task.skill) > 0
        or (model.skill_at(seat, task.skill) > 0 and not is_wanted_elsewhere)
    })

    recalled = tags.map(tag => model.piles[tag]).filter(pile => here.has(pile))
    kinds = staying.flat_map(task => task.kinds) + recalled.map(pile => kind_of(model, pile))
    expect kinds.size == here.size
    for kind in kinds {
      expect kinds.count(it => it == kind) == here.count(pile => kind_of(model, pile) == kind)
    }
  }
}

// Takes a floor that has come to rest. A pile that isn't listed can only be waiting for a match.
pub fn expect_no_silent_stall(model: Model, stalls: [Stall]) {
  unlisted = model.piles.keys().filter(tag => not stalls.any(stall => stall.tag == tag))
  expect tasks_among(model, unlisted.map(tag => model.piles[tag])).is_empty()
}
