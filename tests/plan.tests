// Works out from the model, slowly, what the library should advise, by the rules in README.md and
// NOTES.md. Where those leave a tie, any of the tied answers is right.

import ../src/balance { Suggestion }
import ../src/routing { Move }
import ../src/stalls { Stall, StallReason }
import ./model { Batch, Pile, Seat, Shift }

// A job, without what couldn't tell it from another that's just as good, such as its tags.
data Task {
  kinds: List<Kind>,
  skill: u32,
  seconds: Int,
  // The lowest goes first.
  rank: (Bool, Int, Bool, Int),
  // For a repair, whose work it was.
  faulted: u32?,
}

// Piles of one kind can't be told apart, except by their tags and places.
data Kind { batch: Batch, part: u32, step: Int?, is_sound: Bool, count: u32, age: Int }

fn kind_of(shift: Shift, pile: Pile) -> Kind {
  Pile { part, count, age, .. } = pile
  Kind { batch: pile.batch(), part, step: shift.due(pile), is_sound: is_sound(pile), count, age }
}

fn is_sound(pile: Pile) -> Bool { pile.faulty.is_empty() }

// Returns the piles that are ready to be this part at this step of a garment like `garment`.
fn ready_for(shift: Shift, piles: [Pile], garment: Pile, step: Int?, part: u32) -> List<Pile> {
  piles.filter(it => {
    it.part == part and it.batch() == garment.batch() and is_sound(it) and shift.due(it) == step
  })
}

// Whether a join that's still ahead of a pile has more of another part ready than of this one.
fn is_lacked(shift: Shift, pile: Pile) -> Bool {
  var part = pile.part
  for step, operation in shift.styles[pile.style] {
    if pile.done.has(step) or not operation.parts.has(part) { continue }

    is_here = is_sound(pile) and shift.due(pile) == step
    if operation.parts.size > 1 and not is_here {
      piles = shift.piles.values()
      have = ready_for(shift, piles, pile, step, part).sum(it => Int(it.count))
      for other in operation.parts {
        if ready_for(shift, piles, pile, step, other).sum(it => Int(it.count)) > have {
          return true
        }
      }
    }

    part = operation.parts[0]
  }

  false
}

fn task_of(shift: Shift, piles: [Pile]) -> Task {
  first = piles[0]
  step = shift.due(first) else panic("finished piles leave")
  counts = piles.map(it => min(it.count, it.faulty.get(step) else it.count))

  // No order in a random shift is due that late.
  due = if first.order is some(order) { shift.orders[order].due } else { 1000 }
  Task {
    kinds: piles.map(it => kind_of(shift, it)),
    skill: shift.operation(first).skill,
    seconds: Int(counts.sorted()[0]) * shift.operation(first).seconds,
    rank: (is_sound(first), due, not is_lacked(shift, first), piles.map(it => it.age).sorted()[0]),
    faulted: first.done.get(step),
  }
}

fn width_of(shift: Shift, pile: Pile) -> Int {
  if is_sound(pile) { shift.operation(pile).parts.size } else { 1 }
}

fn has_arrived(pile: Pile) -> Bool { pile.place is :waiting(_) }

fn is_in_hand(pile: Pile) -> Bool { pile.starter is not none }

// What a station has in hand is a set by itself. Of the rest, the largest of each part go together,
// then those that have arrived, and then the oldest.
fn sets_among(shift: Shift, piles: [Pile]) -> List<List<Pile>> {
  var sets = piles.filter(pile => is_in_hand(pile)).group_by(pile => pile.place).values()
  var left = piles
    .filter(pile => not is_in_hand(pile))
    .sorted_by(it => (-Int(it.count), not has_arrived(it), it.age))
  while left.first() is some(first) {
    pile = copy first
    set = if width_of(shift, pile) == 1 {
      List.filled(1, pile)
    } else {
      parts = shift.operation(pile).parts
      parts.filter_map(part => ready_for(shift, left, pile, shift.due(pile), part).first())
    }

    for it in set { left.remove(left.find(it) else panic("it came from there")) }
    if set.size == width_of(shift, pile) { sets.push(set) }
  }

  sets
}

fn tasks_among(shift: Shift, piles: [Pile]) -> List<Task> {
  sets_among(shift, piles).map(set => task_of(shift, set))
}

// Takes none for the loop, and leaves out what's in hand or recalled.
fn piles_at(shift: Shift, station: u32?) -> List<Pile> {
  shift.piles.values().filter(pile => match pile.place {
    :on_loop => station is none
    :incoming(at) | :waiting(at) => station == at and not is_in_hand(pile) and not pile.is_recalled
  })
}

fn could_sew(shift: Shift, seat: Seat, task: Task) -> Bool {
  seat.capacity >= task.kinds.size and shift.pace_at(seat, task.skill) > 0
}

// Returns how long a station would take, in thirds of a second, which is exact at the paces here.
fn thirds_at(shift: Shift, station: u32, task: Task) -> Int {
  pace = shift.pace_at(shift.seats[station], task.skill)
  if pace == 0 { 0 } else { task.seconds * 300 / pace }
}

// The same for its job in hand, which goes on at its first pace if the station can't sew it now.
fn thirds_in_hand(shift: Shift, station: u32) -> Int {
  piles = shift.in_hand(station).map(tag => shift.piles[tag])
  starter = piles.first()?.starter else return 0
  task = task_of(shift, piles)
  pace = shift.pace_at(shift.seats[station], task.skill)
  task.seconds * 300 / if pace == 0 { starter.pace } else { pace }
}

// Takes the shift as it was before the moves.
pub fn expect_right_moves(shift: Shift, moves: [Move]) {
  // The moves are whole jobs from the loop, each to one station, with the most urgent first.
  var unsent = tasks_among(shift, piles_at(shift, none)), sent = List<(Task, u32)>(), at = 0
  while at < moves.size {
    group = moves[at..at + width_of(shift, shift.piles[moves[at].tag])]
    task = task_of(shift, group.map(move => shift.piles[move.tag]))
    expect unsent.has(task) and group.all(move => move.station == group[0].station)
    expect sent.all(((earlier, _)) => earlier.rank <= task.rank)
    unsent.remove(unsent.find(task) else panic("it's there"))
    sent.push((task, group[0].station))
    at += group.size
  }

  var room = Map<u32, Int>(), backlog = Map<u32, Int>()
  for station, seat in shift.seats {
    room[station] = seat.capacity - shift.load(station)
    tasks = tasks_among(shift, piles_at(shift, station))
    backlog[station] =
      thirds_in_hand(shift, station) + tasks.sum(task => thirds_at(shift, station, task))
  }

  for (task, station) in sent {
    // The station wasn't being kept for more urgent work.
    chosen = shift.seats[station]
    expect not unsent.any(it => it.rank < task.rank and could_sew(shift, chosen, it))

    // No other station had a better call on it.
    done_at = backlog[station] + thirds_at(shift, station, task)
    for other, seat in shift.seats {
      if room[other] < task.kinds.size or not could_sew(shift, seat, task) { continue }
      if unsent.any(it => it.rank <= task.rank and could_sew(shift, seat, it)) { continue }
      if chosen.operator == task.faulted { continue }
      expect seat.operator != task.faulted
      expect done_at <= backlog[other] + thirds_at(shift, other, task)
    }

    room[station] -= task.kinds.size
    backlog[station] = done_at
  }

  // A job stays on the loop only if each station that could sew it is too full, or kept for
  // another.
  for station, seat in shift.seats {
    waiting = unsent.filter(task => could_sew(shift, seat, task))
    first_rank = waiting.map(task => task.rank).min()
    expect waiting.is_empty()
      or waiting.any(task => task.rank == first_rank and task.kinds.size > room[station])
  }
}

pub fn expect_right_job(shift: Shift, station: u32, tags: [u64]) {
  here = piles_at(shift, station)
  arrived = here.filter(pile => has_arrived(pile)).sorted_by(pile => pile.age)
  var startable = List<Task>()
  for set in sets_among(shift, here) {
    // The oldest that's as good stands in for a bundle that's still on its way.
    at_hand = set.filter_map(pile => {
      if has_arrived(pile) { return some(pile) }
      arrived.first_where(it => is_as_good(kind_of(shift, it), kind_of(shift, pile)))
    })

    if at_hand.size == set.size and could_sew(shift, shift.seats[station], task_of(shift, set)) {
      startable.push(task_of(shift, at_hand))
    }
  }

  if tags.is_empty() {
    expect startable.is_empty()
    return
  }

  piles = tags.map(tag => shift.piles[tag])
  task = task_of(shift, piles)
  expect startable.has(task) and piles.all(pile => pile.place == :waiting(station))
  expect not piles.any(pile => is_in_hand(pile))
  expect startable.all(other => task.rank <= other.rank)
}

// Whether two bundles differ in nothing that matters to a join.
fn is_as_good(a: Kind, b: Kind) -> Bool { Kind { ..a, age: b.age } == b }

// An operator is only left idle if each job needs a kind of bundle that hasn't arrived, and is
// never given one that's being taken back.
pub fn expect_no_needless_wait(shift: Shift, station: u32, job: [u64], recalled: [u64]) {
  expect not job.any(tag => recalled.has(tag))
  if not job.is_empty() { return }

  here = piles_at(shift, station)
  arrived = here.filter(pile => has_arrived(pile)).map(pile => kind_of(shift, pile))
  for task in tasks_among(shift, here) {
    if not could_sew(shift, shift.seats[station], task) { continue }
    expect task.kinds.any(kind => not arrived.any(it => is_as_good(it, kind)))
  }
}

// Earlier recalls stand. Of the rest, what isn't recalled is just the whole jobs that their station
// has in hand, can sew, or may keep over a break.
pub fn expect_right_recalls(shift: Shift, tags: [u64]) {
  expect tags == Set.of(tags).keys().sorted()
  expect shift.piles.all((tag, pile) => tags.has(tag) or not pile.is_recalled)
  expect tags.all(
    tag => shift.piles[tag].place is not :on_loop and not is_in_hand(shift.piles[tag])
  )

  for station, seat in shift.seats {
    here = piles_at(shift, station)
    staying = tasks_among(shift, here).filter(task => {
      is_wanted_elsewhere = shift.seats.any((_, other) => could_sew(shift, other, task))
      shift.pace_at(seat, task.skill) > 0
        or (shift.skill_at(seat, task.skill) > 0 and not is_wanted_elsewhere)
    })

    recalled = tags.map(tag => shift.piles[tag]).filter(pile => here.has(pile))
    kinds = staying.flat_map(task => task.kinds) + recalled.map(pile => kind_of(shift, pile))
    expect kinds.size == here.size
    for kind in kinds {
      expect kinds.count(it => it == kind) == here.count(pile => kind_of(shift, pile) == kind)
    }
  }
}

pub fn stall_for(shift: Shift, tag: u64) -> Stall? {
  pile = shift.piles[tag]
  Stall { tag, skill: shift.operation(pile).skill, reason: try stall_reason(shift, pile) }
}

fn stall_reason(shift: Shift, pile: Pile) -> StallReason? {
  if pile.starter is some(starter) and pile.place is :waiting(station) {
    if shift.seats[station].operator != starter.operator { return :left_unfinished }
  }

  if pile.place is not :on_loop { return none }
  skill = shift.operation(pile).skill
  with_machine = shift.seats.values().filter(seat => seat.machine.has(skill))
  if with_machine.is_empty() { return :no_machine }
  large = with_machine.filter(seat => seat.capacity >= width_of(shift, pile))
  if large.is_empty() { return :too_small }
  if large.all(seat => shift.skill_at(seat, skill) == 0) { :no_operator } else { none }
}

// Takes a floor that has come to rest. A pile that isn't listed can only be waiting for a match.
pub fn expect_no_silent_stall(shift: Shift, stalls: [Stall]) {
  unlisted = shift.piles.keys().filter(tag => not stalls.any(stall => stall.tag == tag))
  expect tasks_among(shift, unlisted.map(tag => shift.piles[tag])).is_empty()
}

// The jobs of one skill and number of bundles. `work` covers that skill's wider jobs too.
data Queue { skill: u32, width: Int, work: Int }

// Whether a pile is in hand at a station that can't sew it now.
pub fn is_put_down(shift: Shift, pile: Pile) -> Bool {
  is_in_hand(pile) and pile.place is :waiting(station) and not shift.can_sew(station, pile)
}

fn queued_tasks(shift: Shift) -> List<Task> {
  tasks_among(shift, shift.piles.values().filter(pile => not is_put_down(shift, pile)))
}

fn pace_of(shift: Shift, seats: [Seat], queue: Queue) -> Int {
  seats.sum(seat => if seat.capacity >= queue.width { shift.pace_at(seat, queue.skill) } else { 0 })
}

fn seconds_of(shift: Shift, seats: [Seat], queue: Queue) -> F64 {
  pace = pace_of(shift, seats, queue)
  if pace == 0 { F64.infinity() } else { F64(queue.work * 100) / F64(pace) }
}

// Returns the jobs that can be made of piles that are neither in hand nor staying at a station that
// can sew them now.
fn free_tasks(shift: Shift) -> List<Task> {
  recalled = shift.peek_at_recalls()
  free = shift.piles.filter_map((tag, pile) => {
    is_staying = pile.place is :incoming(station) | :waiting(station)
      and not recalled.has(tag)
      and shift.can_sew(station, pile)

    if is_in_hand(pile) or is_staying { none } else { some(pile) }
  })

  tasks_among(shift, free)
}

// Tries every operator at every station. Ties go as in the library, by the lowest numbers.
pub fn suggestion_for(shift: Shift, limit: u32) -> Suggestion? {
  tasks = queued_tasks(shift)
  queues = tasks.map(task => {
    rivals = tasks.filter(it => it.skill == task.skill and it.kinds.size >= task.kinds.size)
    work = rivals.sum(it => it.seconds)
    Queue { skill: task.skill, width: task.kinds.size, work }
  })

  free = free_tasks(shift)
  now = shift.seats.values()
  for queue in queues.sorted_by(it => (-seconds_of(shift, now, it), -it.work, it.skill, it.width)) {
    seconds_before = seconds_of(shift, now, queue)
    var options = List<((Bool, Bool, Bool, F64, Bool, u32, u32), Suggestion)>()
    for operator in Set.of(shift.paces.keys().map(key => key.0)) {
      own_seats = now.filter(seat => seat.operator == operator)
      for station, seat in shift.seats {
        if pace_of(shift, own_seats + [seat], queue) > 0 { continue }
        if not free.any(
          it => it.skill == queue.skill and queue.width <= it.kinds.size <= seat.capacity
        ) {
          continue
        }

        after = shift.seats.map((id, it) => {
          if id == station { return Seat { ..it, operator } }
          if it.operator == operator { Seat { ..it, operator: none } } else { it }
        })

        slowed = queues.filter(it => pace_of(shift, after, it) < pace_of(shift, now, it))
        seconds_after = seconds_of(shift, after, queue)
        var longest = seconds_after
        for it in slowed { longest = max(longest, seconds_of(shift, after, it)) }
        if seconds_before <= F64(limit) or longest >= seconds_before { continue }

        replaces = seat.operator
        is_blocked = not shift.in_hand(station).is_empty()
        is_busy = shift.busy_seat(operator) is not none
        options.push(
          (
            (
              replaces is not none,
              is_blocked,
              is_busy,
              longest,
              own_seats.size > 0,
              operator,
              station,
            ),
            Suggestion {
              operator,
              station,
              replaces,
              skill: queue.skill,
              seconds_before,
              seconds_after,
            },
          )
        )
      }
    }

    if options.min_by(option => option.0) is some((_, best)) { return best }
  }

  none
}

// Whether the crew, as seated, could do a skill's ready work in some time by sharing it out. The
// jobs that fewest stations can hold are handed out first. This doesn't use the rule for queues.
fn could_clear(shift: Shift, skill: u32, seconds: Int) -> Bool {
  // In hundredths of a standard second.
  var free = Map<u32, Int>()
  for station, seat in shift.seats { free[station] = seconds * shift.pace_at(seat, skill) }

  tasks = queued_tasks(shift).filter(task => task.skill == skill)
  for task in tasks.sorted_by(it => -it.kinds.size) {
    able = shift.seats.keys().filter(station => could_sew(shift, shift.seats[station], task))
    var left = task.seconds * 100
    for station in able {
      share = min(left, free[station])
      free[station] -= share
      left -= share
    }

    if able.is_empty() or left > 0 { return false }
  }

  true
}

// Nobody is asked to move on the strength of a delay that the crew wouldn't really have.
pub fn expect_real_delay(shift: Shift, suggestion: Suggestion) {
  sooner = suggestion.seconds_before.ceil().to_int_clamped(1, 1_000_000) - 1
  expect not could_clear(shift, suggestion.skill, sooner)
}

// Takes the shift once the helper has moved, and the recalls are back. There's a job for them at
// their station or on the loop. This doesn't use the rule for what's staying.
pub fn expect_work_for_helper(shift: Shift, suggestion: Suggestion) {
  station = suggestion.station
  tasks = tasks_among(shift, piles_at(shift, station)) + tasks_among(shift, piles_at(shift, none))
  expect tasks.any(
    it => it.skill == suggestion.skill and could_sew(shift, shift.seats[station], it)
  )
}
