// Works out from the model, slowly, which move should be suggested.

import ../../src/balance { Suggestion }
import ./jobs { Task, is_in_hand, tasks_among }
import ./state { Model, Pile, Seat }

// The jobs of one skill and number of bundles. `work` covers that skill's wider jobs too.
data Queue { skill: u32, width: Int, work: Int }

// Whether a pile is in hand at a station that can't sew it now.
pub fn is_put_down(model: Model, pile: Pile) -> Bool {
  is_in_hand(pile) and pile.place is :waiting(station) and not model.can_sew(station, pile)
}

pub fn queued_tasks(model: Model) -> List<Task> {
  tasks_among(model, model.piles.values().filter(pile => not is_put_down(model, pile)))
}

fn pace_of(model: Model, seats: [Seat], queue: Queue) -> Int {
  seats.sum(seat => if seat.capacity >= queue.width { model.pace_at(seat, queue.skill) } else { 0 })
}

fn seconds_of(model: Model, seats: [Seat], queue: Queue) -> F64 {
  pace = pace_of(model, seats, queue)
  if pace == 0 { F64.infinity() } else { F64(queue.work * 100) / F64(pace) }
}

// Returns the jobs that can be made of piles that are neither in hand nor staying at a station that
// can sew them now.
fn free_tasks(model: Model, recalled: [u64]) -> List<Task> {
  free = model.piles.filter_map((tag, pile) => {
    is_staying = pile.place is :incoming(station) | :waiting(station)
      and not recalled.has(tag)
      and model.can_sew(station, pile)

    if is_in_hand(pile) or is_staying { none } else { some(pile) }
  })

  tasks_among(model, free)
}

fn queues_of(model: Model) -> List<Queue> {
  tasks = queued_tasks(model)
  tasks.map(task => {
    rivals = tasks.filter(it => it.skill == task.skill and it.kinds.size >= task.kinds.size)
    Queue { skill: task.skill, width: task.kinds.size, work: rivals.sum(it => it.seconds) }
  })
}

// A way to put an operator at a station, in place of anyone who's there.
data Seating { operator: u32, station: u32 }

fn every_seating(model: Model) -> List<Seating> {
  operators = Set.of(model.paces.keys().map(key => key.0)).keys()
  operators.flat_map(operator => model.seats.keys().map(station => Seating { operator, station }))
}

fn own_seats(model: Model, operator: u32) -> List<Seat> {
  model.seats.values().filter(seat => seat.operator == operator)
}

fn seats_after(model: Model, move: Seating) -> List<Seat> {
  model.seats.map((station, seat) => {
    if station == move.station { return Seat { ..seat, operator: move.operator } }
    if seat.operator == move.operator { Seat { ..seat, operator: none } } else { seat }
  })
}

// Whether neither the operator nor the station is sewing a queue now.
fn is_new_to(model: Model, move: Seating, queue: Queue) -> Bool {
  pace_of(model, own_seats(model, move.operator) + [model.seats[move.station]], queue) == 0
}

// Whether one of a queue's free jobs fits the station when it's empty.
fn has_job_to_get(model: Model, free: [Task], move: Seating, queue: Queue) -> Bool {
  capacity = model.seats[move.station].capacity
  free.any(task => task.skill == queue.skill and queue.width <= task.kinds.size <= capacity)
}

// Returns the longest time, after a move, of the queue that it helps and those that it slows.
fn longest_after(model: Model, queues: [Queue], move: Seating, helped: Queue) -> F64 {
  (now, after) = (model.seats.values(), seats_after(model, move))
  var longest = seconds_of(model, after, helped)
  for queue in queues.filter(it => pace_of(model, after, it) < pace_of(model, now, it)) {
    longest = max(longest, seconds_of(model, after, queue))
  }

  longest
}

// Keeps just the moves that pass a test, unless none does.
fn prefer(edit moves: List<Seating>, is_better: fn(Seating) -> Bool) {
  if moves.any(is_better) { moves.retain(is_better) }
}

// Tries every operator at every station. Each step is a rule under "Suggestions" in NOTES.md.
fn best_seating(model: Model, queues: [Queue], free: [Task], queue: Queue) -> Seating? {
  var moves = every_seating(model)
  moves.retain(it => is_new_to(model, it, queue))
  moves.retain(it => has_job_to_get(model, free, it, queue))
  seconds_before = seconds_of(model, model.seats.values(), queue)
  moves.retain(it => longest_after(model, queues, it, queue) < seconds_before)

  prefer(edit moves, it => model.seats[it.station].operator is none)
  prefer(edit moves, it => model.in_hand(it.station).is_empty())
  prefer(edit moves, it => model.busy_seat(it.operator) is none)
  shortest = moves.map(it => longest_after(model, queues, it, queue)).min()
  prefer(edit moves, it => longest_after(model, queues, it, queue) == shortest)
  prefer(edit moves, it => own_seats(model, it.operator).is_empty())
  moves.min_by(it => (it.operator, it.station))
}

// Helps the longest queue that's over the limit and can be helped. `recalled` is what `recalls`
// would list.
pub fn suggestion_for(model: Model, recalled: [u64], limit: u32) -> Suggestion? {
  (queues, free, now) = (queues_of(model), free_tasks(model, recalled), model.seats.values())
  too_long = queues.filter(it => seconds_of(model, now, it) > F64(limit))
  for queue in too_long.sorted_by(
    it => (-seconds_of(model, now, it), -it.work, it.skill, it.width)
  ) {
    move = best_seating(model, queues, free, queue) else continue
    return Suggestion {
      operator: move.operator,
      station: move.station,
      replaces: model.seats[move.station].operator,
      skill: queue.skill,
      seconds_before: seconds_of(model, now, queue),
      seconds_after: seconds_of(model, seats_after(model, move), queue),
    }
  }

  none
}
