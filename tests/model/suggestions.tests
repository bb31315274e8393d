// Works out from the model, slowly, which move should be suggested.

import ../../src/balance { Suggestion }
import ./jobs { Task, is_in_hand, tasks_among }
import ./state { Model, Pile, Seat }

// The jobs of one skill and number of bundles. `work` covers that skill's wider jobs too.
data Queue { skill: u32, width: Int, work: Int }

// Whether a pile is in hand at a station that can't sew it now.
pub fn is_put_down(model: Model, pile: Pile) -> Bool {
  is_in_hand(pile) and pile.place is :waiting(station) and not model.can_sew(station, pile)
}

pub fn queued_tasks(model: Model) -> List<Task> {
  tasks_among(model, model.piles.values().filter(pile => not is_put_down(model, pile)))
}

fn pace_of(model: Model, seats: [Seat], queue: Queue) -> Int {
  seats.sum(seat => if seat.capacity >= queue.width { model.pace_at(seat, queue.skill) } else { 0 })
}

fn seconds_of(model: Model, seats: [Seat], queue: Queue) -> F64 {
  pace = pace_of(model, seats, queue)
  if pace == 0 { F64.infinity() } else { F64(queue.work * 100) / F64(pace) }
}

// Returns the jobs that can be made of piles that are neither in hand nor staying at a station that
// can sew them now.
fn free_tasks(model: Model, recalled: [u64]) -> List<Task> {
  free = model.piles.filter_map((tag, pile) => {
    is_staying = pile.place is :incoming(station) | :waiting(station)
      and not recalled.has(tag)
      and model.can_sew(station, pile)

    if is_in_hand(pile) or is_staying { none } else { some(pile) }
  })

  tasks_among(model, free)
}

// Tries every operator at every station. Ties go as in the library, by the lowest numbers.
pub fn suggestion_for(model: Model, recalled: [u64], limit: u32) -> Suggestion? {
  tasks = queued_tasks(model)
  queues = tasks.map(task => {
    rivals = tasks.filter(it => it.skill == task.skill and it.kinds.size >= task.kinds.size)
    work = rivals.sum(it => it.seconds)
    Queue { skill: task.skill, width: task.kinds.size, work }
  })

  free = free_tasks(model, recalled)
  now = model.seats.values()
  for queue in queues.sorted_by(it => (-seconds_of(model, now, it), -it.work, it.skill, it.width)) {
    seconds_before = seconds_of(model, now, queue)
    var options = List<((Bool, Bool, Bool, F64, Bool, u32, u32), Suggestion)>()
    for operator in Set.of(model.paces.keys().map(key => key.0)) {
      own_seats = now.filter(seat => seat.operator == operator)
      for station, seat in model.seats {
        if pace_of(model, own_seats + [seat], queue) > 0 { continue }
        if not free.any(
          it => it.skill == queue.skill and queue.width <= it.kinds.size <= seat.capacity
        ) {
          continue
        }

        after = model.seats.map((id, it) => {
          if id == station { return Seat { ..it, operator } }
          if it.operator == operator { Seat { ..it, operator: none } } else { it }
        })

        slowed = queues.filter(it => pace_of(model, after, it) < pace_of(model, now, it))
        seconds_after = seconds_of(model, after, queue)
        var longest = seconds_after
        for it in slowed { longest = max(longest, seconds_of(model, after, it)) }
        if seconds_before <= F64(limit) or longest >= seconds_before { continue }

        replaces = seat.operator
        is_blocked = not model.in_hand(station).is_empty()
        is_busy = model.busy_seat(operator) is not none
        options.push(
          (
            (
              replaces is not none,
              is_blocked,
              is_busy,
              longest,
              own_seats.size > 0,
              operator,
              station,
            ),
            Suggestion {
              operator,
              station,
              replaces,
              skill: queue.skill,
              seconds_before,
              seconds_after,
            },
          )
        )
      }
    }

    if options.min_by(option => option.0) is some((_, best)) { return best }
  }

  none
}
