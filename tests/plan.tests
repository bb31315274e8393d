// Works out from the model, slowly, what the library should advise, by the rules in README.md and
// NOTES.md. Where those leave a tie, any of the tied answers is right.

import ../src/balance { Suggestion }
import ../src/routing { Move }
import ../src/stalls { Stall, StallReason }
import ./model/state { Batch, Model, Pile, Seat }

// A job, without what couldn't tell it from another that's just as good, such as its tags.
data Task {
  kinds: List<Kind>,
  skill: u32,
  seconds: Int,
  // The lowest goes first.
  rank: (Bool, Int, Bool, Int),
  // For a repair, whose work it was.
  faulted: u32?,
}

// Piles of one kind can't be told apart, except by their tags and places.
data Kind { batch: Batch, part: u32, step: Int?, is_sound: Bool, count: u32, age: Int }

fn kind_of(model: Model, pile: Pile) -> Kind {
  Pile { part, count, age, .. } = pile
  Kind { batch: pile.batch(), part, step: model.due(pile), is_sound: is_sound(pile), count, age }
}

fn is_sound(pile: Pile) -> Bool { pile.faulty.is_empty() }

// Returns the piles that are ready to be this part at this step of a garment like `garment`.
fn ready_for(model: Model, piles: [Pile], garment: Pile, step: Int?, part: u32) -> List<Pile> {
  piles.filter(it => {
    it.part == part and it.batch() == garment.batch() and is_sound(it) and model.due(it) == step
  })
}

// Whether a join that's still ahead of a pile has more of another part ready than of this one.
fn is_lacked(model: Model, pile: Pile) -> Bool {
  var part = pile.part
  for step, operation in model.styles[pile.style] {
    if pile.done.has(step) or not operation.parts.has(part) { continue }

    is_here = is_sound(pile) and model.due(pile) == step
    if operation.parts.size > 1 and not is_here {
      piles = model.piles.values()
      have = ready_for(model, piles, pile, step, part).sum(it => Int(it.count))
      for other in operation.parts {
        if ready_for(model, piles, pile, step, other).sum(it => Int(it.count)) > have {
          return true
        }
      }
    }

    part = operation.parts[0]
  }

  false
}

fn task_of(model: Model, piles: [Pile]) -> Task {
  first = piles[0]
  step = model.due(first) else panic("finished piles leave")
  counts = piles.map(it => min(it.count, it.faulty.get(step) else it.count))

  // No order in a random shift is due that late.
  due = if first.order is some(order) { model.orders[order].due } else { 1000 }
  Task {
    kinds: piles.map(it => kind_of(model, it)),
    skill: model.operation(first).skill,
    seconds: Int(counts.sorted()[0]) * model.operation(first).seconds,
    rank: (is_sound(first), due, not is_lacked(model, first), piles.map(it => it.age).sorted()[0]),
    faulted: first.done.get(step),
  }
}

fn width_of(model: Model, pile: Pile) -> Int {
  if is_sound(pile) { model.operation(pile).parts.size } else { 1 }
}

fn has_arrived(pile: Pile) -> Bool { pile.place is :waiting(_) }

fn is_in_hand(pile: Pile) -> Bool { pile.starter is not none }

// What a station has in hand is a set by itself. Of the rest, the largest of each part go together,
// then those that have arrived, and then the oldest.
fn sets_among(model: Model, piles: [Pile]) -> List<List<Pile>> {
  var sets = piles.filter(pile => is_in_hand(pile)).group_by(pile => pile.place).values()
  var left = piles
    .filter(pile => not is_in_hand(pile))
    .sorted_by(it => (-Int(it.count), not has_arrived(it), it.age))
  while left.first() is some(first) {
    pile = copy first
    set = if width_of(model, pile) == 1 {
      List.filled(1, pile)
    } else {
      parts = model.operation(pile).parts
      parts.filter_map(part => ready_for(model, left, pile, model.due(pile), part).first())
    }

    for it in set { left.remove(left.find(it) else panic("it came from there")) }
    if set.size == width_of(model, pile) { sets.push(set) }
  }

  sets
}

fn tasks_among(model: Model, piles: [Pile]) -> List<Task> {
  sets_among(model, piles).map(set => task_of(model, set))
}

// Takes none for the loop, and leaves out what's in hand or recalled.
fn piles_at(model: Model, station: u32?) -> List<Pile> {
  model.piles.values().filter(pile => match pile.place {
    :on_loop => station is none
    :incoming(at) | :waiting(at) => station == at and not is_in_hand(pile) and not pile.is_recalled
  })
}

fn could_sew(model: Model, seat: Seat, task: Task) -> Bool {
  seat.capacity >= task.kinds.size and model.pace_at(seat, task.skill) > 0
}

// Returns how long a station would take, in thirds of a second, which is exact at the paces here.
fn thirds_at(model: Model, station: u32, task: Task) -> Int {
  pace = model.pace_at(model.seats[station], task.skill)
  if pace == 0 { 0 } else { task.seconds * 300 / pace }
}

// The same for its job in hand, which goes on at its first pace if the station can't sew it now.
fn thirds_in_hand(model: Model, station: u32) -> Int {
  piles = model.in_hand(station).map(tag => model.piles[tag])
  starter = piles.first()?.starter else return 0
  task = task_of(model, piles)
  pace = model.pace_at(model.seats[station], task.skill)
  task.seconds * 300 / if pace == 0 { starter.pace } else { pace }
}

// Takes the model as it was before the moves.
pub fn expect_right_moves(model: Model, moves: [Move]) {
  // The moves are whole jobs from the loop, each to one station, with the most urgent first.
  var unsent = tasks_among(model, piles_at(model, none)), sent = List<(Task, u32)>(), at = 0
  while at < moves.size {
    group = moves[at..at + width_of(model, model.piles[moves[at].tag])]
    task = task_of(model, group.map(move => model.piles[move.tag]))
    expect unsent.has(task) and group.all(move => move.station == group[0].station)
    expect sent.all(((earlier, _)) => earlier.rank <= task.rank)
    unsent.remove(unsent.find(task) else panic("it's there"))
    sent.push((task, group[0].station))
    at += group.size
  }

  var room = Map<u32, Int>(), backlog = Map<u32, Int>()
  for station, seat in model.seats {
    room[station] = seat.capacity - model.load(station)
    tasks = tasks_among(model, piles_at(model, station))
    backlog[station] =
      thirds_in_hand(model, station) + tasks.sum(task => thirds_at(model, station, task))
  }

  for (task, station) in sent {
    // The station wasn't being kept for more urgent work.
    chosen = model.seats[station]
    expect not unsent.any(it => it.rank < task.rank and could_sew(model, chosen, it))

    // No other station had a better call on it.
    done_at = backlog[station] + thirds_at(model, station, task)
    for other, seat in model.seats {
      if room[other] < task.kinds.size or not could_sew(model, seat, task) { continue }
      if unsent.any(it => it.rank <= task.rank and could_sew(model, seat, it)) { continue }
      if chosen.operator == task.faulted { continue }
      expect seat.operator != task.faulted
      expect done_at <= backlog[other] + thirds_at(model, other, task)
    }

    room[station] -= task.kinds.size
    backlog[station] = done_at
  }

  // A job stays on the loop only if each station that could sew it is too full, or kept for
  // another.
  for station, seat in model.seats {
    waiting = unsent.filter(task => could_sew(model, seat, task))
    first_rank = waiting.map(task => task.rank).min()
    expect waiting.is_empty()
      or waiting.any(task => task.rank == first_rank and task.kinds.size > room[station])
  }
}

pub fn expect_right_job(model: Model, station: u32, tags: [u64]) {
  here = piles_at(model, station)
  arrived = here.filter(pile => has_arrived(pile)).sorted_by(pile => pile.age)
  var startable = List<Task>()
  for set in sets_among(model, here) {
    // The oldest that's as good stands in for a bundle that's still on its way.
    at_hand = set.filter_map(pile => {
      if has_arrived(pile) { return some(pile) }
      arrived.first_where(it => is_as_good(kind_of(model, it), kind_of(model, pile)))
    })

    if at_hand.size == set.size and could_sew(model, model.seats[station], task_of(model, set)) {
      startable.push(task_of(model, at_hand))
    }
  }

  if tags.is_empty() {
    expect startable.is_empty()
    return
  }

  piles = tags.map(tag => model.piles[tag])
  task = task_of(model, piles)
  expect startable.has(task) and piles.all(pile => pile.place == :waiting(station))
  expect not piles.any(pile => is_in_hand(pile))
  expect startable.all(other => task.rank <= other.rank)
}

// Whether two bundles differ in nothing that matters to a join.
fn is_as_good(a: Kind, b: Kind) -> Bool { Kind { ..a, age: b.age } == b }

// An operator is only left idle if each job needs a kind of bundle that hasn't arrived, and is
// never given one that's being taken back.
pub fn expect_no_needless_wait(model: Model, station: u32, job: [u64], recalled: [u64]) {
  expect not job.any(tag => recalled.has(tag))
  if not job.is_empty() { return }

  here = piles_at(model, station)
  arrived = here.filter(pile => has_arrived(pile)).map(pile => kind_of(model, pile))
  for task in tasks_among(model, here) {
    if not could_sew(model, model.seats[station], task) { continue }
    expect task.kinds.any(kind => not arrived.any(it => is_as_good(it, kind)))
  }
}

// Earlier recalls stand. Of the rest, what isn't recalled is just the whole jobs that their station
// has in hand, can sew, or may keep over a break.
pub fn expect_right_recalls(model: Model, tags: [u64]) {
  expect tags == Set.of(tags).keys().sorted()
  expect model.piles.all((tag, pile) => tags.has(tag) or not pile.is_recalled)
  expect tags.all(
    tag => model.piles[tag].place is not :on_loop and not is_in_hand(model.piles[tag])
  )

  for station, seat in model.seats {
    here = piles_at(model, station)
    staying = tasks_among(model, here).filter(task => {
      is_wanted_elsewhere = model.seats.any((_, other) => could_sew(model, other, task))
      model.pace_at(seat, task.skill) > 0
        or (model.skill_at(seat, task.skill) > 0 and not is_wanted_elsewhere)
    })

    recalled = tags.map(tag => model.piles[tag]).filter(pile => here.has(pile))
    kinds = staying.flat_map(task => task.kinds) + recalled.map(pile => kind_of(model, pile))
    expect kinds.size == here.size
    for kind in kinds {
      expect kinds.count(it => it == kind) == here.count(pile => kind_of(model, pile) == kind)
    }
  }
}

pub fn stall_for(model: Model, tag: u64) -> Stall? {
  pile = model.piles[tag]
  Stall { tag, skill: model.operation(pile).skill, reason: try stall_reason(model, pile) }
}

fn stall_reason(model: Model, pile: Pile) -> StallReason? {
  if pile.starter is some(starter) and pile.place is :waiting(station) {
    if model.seats[station].operator != starter.operator { return :left_unfinished }
  }

  if pile.place is not :on_loop { return none }
  skill = model.operation(pile).skill
  with_machine = model.seats.values().filter(seat => seat.machine.has(skill))
  if with_machine.is_empty() { return :no_machine }
  large = with_machine.filter(seat => seat.capacity >= width_of(model, pile))
  if large.is_empty() { return :too_small }
  if large.all(seat => model.skill_at(seat, skill) == 0) { :no_operator } else { none }
}

// Takes a floor that has come to rest. A pile that isn't listed can only be waiting for a match.
pub fn expect_no_silent_stall(model: Model, stalls: [Stall]) {
  unlisted = model.piles.keys().filter(tag => not stalls.any(stall => stall.tag == tag))
  expect tasks_among(model, unlisted.map(tag => model.piles[tag])).is_empty()
}

// The jobs of one skill and number of bundles. `work` covers that skill's wider jobs too.
data Queue { skill: u32, width: Int, work: Int }

// Whether a pile is in hand at a station that can't sew it now.
pub fn is_put_down(model: Model, pile: Pile) -> Bool {
  is_in_hand(pile) and pile.place is :waiting(station) and not model.can_sew(station, pile)
}

fn queued_tasks(model: Model) -> List<Task> {
  tasks_among(model, model.piles.values().filter(pile => not is_put_down(model, pile)))
}

fn pace_of(model: Model, seats: [Seat], queue: Queue) -> Int {
  seats.sum(seat => if seat.capacity >= queue.width { model.pace_at(seat, queue.skill) } else { 0 })
}

fn seconds_of(model: Model, seats: [Seat], queue: Queue) -> F64 {
  pace = pace_of(model, seats, queue)
  if pace == 0 { F64.infinity() } else { F64(queue.work * 100) / F64(pace) }
}

// Returns the jobs that can be made of piles that are neither in hand nor staying at a station that
// can sew them now.
fn free_tasks(model: Model, recalled: [u64]) -> List<Task> {
  free = model.piles.filter_map((tag, pile) => {
    is_staying = pile.place is :incoming(station) | :waiting(station)
      and not recalled.has(tag)
      and model.can_sew(station, pile)

    if is_in_hand(pile) or is_staying { none } else { some(pile) }
  })

  tasks_among(model, free)
}

// Tries every operator at every station. Ties go as in the library, by the lowest numbers.
pub fn suggestion_for(model: Model, recalled: [u64], limit: u32) -> Suggestion? {
  tasks = queued_tasks(model)
  queues = tasks.map(task => {
    rivals = tasks.filter(it => it.skill == task.skill and it.kinds.size >= task.kinds.size)
    work = rivals.sum(it => it.seconds)
    Queue { skill: task.skill, width: task.kinds.size, work }
  })

  free = free_tasks(model, recalled)
  now = model.seats.values()
  for queue in queues.sorted_by(it => (-seconds_of(model, now, it), -it.work, it.skill, it.width)) {
    seconds_before = seconds_of(model, now, queue)
    var options = List<((Bool, Bool, Bool, F64, Bool, u32, u32), Suggestion)>()
    for operator in Set.of(model.paces.keys().map(key => key.0)) {
      own_seats = now.filter(seat => seat.operator == operator)
      for station, seat in model.seats {
        if pace_of(model, own_seats + [seat], queue) > 0 { continue }
        if not free.any(
          it => it.skill == queue.skill and queue.width <= it.kinds.size <= seat.capacity
        ) {
          continue
        }

        after = model.seats.map((id, it) => {
          if id == station { return Seat { ..it, operator } }
          if it.operator == operator { Seat { ..it, operator: none } } else { it }
        })

        slowed = queues.filter(it => pace_of(model, after, it) < pace_of(model, now, it))
        seconds_after = seconds_of(model, after, queue)
        var longest = seconds_after
        for it in slowed { longest = max(longest, seconds_of(model, after, it)) }
        if seconds_before <= F64(limit) or longest >= seconds_before { continue }

        replaces = seat.operator
        is_blocked = not model.in_hand(station).is_empty()
        is_busy = model.busy_seat(operator) is not none
        options.push(
          (
            (
              replaces is not none,
              is_blocked,
              is_busy,
              longest,
              own_seats.size > 0,
              operator,
              station,
            ),
            Suggestion {
              operator,
              station,
              replaces,
              skill: queue.skill,
              seconds_before,
              seconds_after,
            },
          )
        )
      }
    }

    if options.min_by(option => option.0) is some((_, best)) { return best }
  }

  none
}

// Whether the crew, as seated, could do a skill's ready work in some time by sharing it out. The
// jobs that fewest stations can hold are handed out first. This doesn't use the rule for queues.
fn could_clear(model: Model, skill: u32, seconds: Int) -> Bool {
  // In hundredths of a standard second.
  var free = Map<u32, Int>()
  for station, seat in model.seats { free[station] = seconds * model.pace_at(seat, skill) }

  tasks = queued_tasks(model).filter(task => task.skill == skill)
  for task in tasks.sorted_by(it => -it.kinds.size) {
    able = model.seats.keys().filter(station => could_sew(model, model.seats[station], task))
    var left = task.seconds * 100
    for station in able {
      share = min(left, free[station])
      free[station] -= share
      left -= share
    }

    if able.is_empty() or left > 0 { return false }
  }

  true
}

// Nobody is asked to move on the strength of a delay that the crew wouldn't really have.
pub fn expect_real_delay(model: Model, suggestion: Suggestion) {
  sooner = suggestion.seconds_before.ceil().to_int_clamped(1, 1_000_000) - 1
  expect not could_clear(model, suggestion.skill, sooner)
}

// Takes the model once the helper has moved, and the recalls are back. There's a job for them at
// their station or on the loop. This doesn't use the rule for what's staying.
pub fn expect_work_for_helper(model: Model, suggestion: Suggestion) {
  station = suggestion.station
  tasks = tasks_among(model, piles_at(model, station)) + tasks_among(model, piles_at(model, none))
  expect tasks.any(
    it => it.skill == suggestion.skill and could_sew(model, model.seats[station], it)
  )
}
