// Works out from the model, slowly, what the library should advise, by the rules in README.md and
// NOTES.md. Where those leave a tie, any of the tied answers is right.

import ../src/routing { Move }
import ./model { Pile, Seat, Shift }

// A job, without what couldn't tell it from another that's just as good, such as its tags.
data Task {
  kinds: List<Kind>,
  skill: u32,
  seconds: Int,
  // The lowest goes first.
  rank: (Bool, Bool, Int),
  // For a repair, whose work it was.
  faulted: u32?,
}

// Piles of one kind can stand in for each other in a set.
type Kind = (u32, u32, u64, Int?, u32, u32, Int, Bool)

fn kind_of(shift: Shift, pile: Pile) -> Kind {
  cloth = pile.cloth
  (
    pile.style,
    cloth.size,
    cloth.lot,
    shift.due(pile),
    pile.part,
    pile.count,
    pile.age,
    is_sound(pile),
  )
}

fn is_sound(pile: Pile) -> Bool { pile.faulty.is_empty() }

// Returns the piles that are ready to be this part at this step of a garment like `garment`.
fn ready_for(shift: Shift, piles: [Pile], garment: Pile, step: Int?, part: u32) -> List<Pile> {
  piles.filter(it => {
    it.part == part
      and it.style == garment.style
      and it.cloth == garment.cloth
      and is_sound(it)
      and shift.due(it) == step
  })
}

// Whether a join that's still ahead of a pile has more of another part ready than of this one.
fn is_lacked(shift: Shift, pile: Pile) -> Bool {
  var part = pile.part
  for step, operation in shift.styles[pile.style] {
    if pile.done.has(step) or not operation.parts.has(part) { continue }

    is_here = is_sound(pile) and shift.due(pile) == step
    if operation.parts.size > 1 and not is_here {
      piles = shift.piles.values()
      have = ready_for(shift, piles, pile, step, part).sum(it => Int(it.count))
      for other in operation.parts {
        if ready_for(shift, piles, pile, step, other).sum(it => Int(it.count)) > have {
          return true
        }
      }
    }

    part = operation.parts[0]
  }

  false
}

fn task_of(shift: Shift, piles: [Pile]) -> Task {
  first = piles[0]
  step = shift.due(first) else panic("finished piles leave")
  counts = piles.map(it => min(it.count, it.faulty.get(step) else it.count))
  Task {
    kinds: piles.map(it => kind_of(shift, it)),
    skill: shift.operation(first).skill,
    seconds: Int(counts.sorted()[0]) * shift.operation(first).seconds,
    rank: (is_sound(first), not is_lacked(shift, first), piles.map(it => it.age).sorted()[0]),
    faulted: first.done.get(step),
  }
}

fn width_of(shift: Shift, pile: Pile) -> Int {
  if is_sound(pile) { shift.operation(pile).parts.size } else { 1 }
}

// The largest of each part go together, and of those that are as large, the oldest.
fn tasks_among(shift: Shift, piles: [Pile]) -> List<Task> {
  var tasks = List<Task>(), left = piles.sorted_by(it => (-Int(it.count), it.age))
  while left.first() is some(first) {
    pile = copy first
    set = if width_of(shift, pile) == 1 {
      List.filled(1, pile)
    } else {
      parts = shift.operation(pile).parts
      parts.filter_map(part => ready_for(shift, left, pile, shift.due(pile), part).first())
    }

    for it in set { left.remove(left.find(it) else panic("it came from there")) }
    if set.size == width_of(shift, pile) { tasks.push(task_of(shift, set)) }
  }

  tasks
}

// Takes none for the loop.
fn piles_at(shift: Shift, station: u32?) -> List<Pile> {
  shift.piles.values().filter(pile => match pile.place {
    :on_loop => station is none
    :incoming(at) | :waiting(at) => station == at
  })
}

fn could_sew(shift: Shift, seat: Seat, task: Task) -> Bool {
  seat.capacity >= task.kinds.size and shift.pace_at(seat, task.skill) > 0
}

// Returns how long a station would take, in thirds of a second, which is exact at the paces here.
fn thirds_at(shift: Shift, station: u32, task: Task) -> Int {
  pace = shift.pace_at(shift.seats[station], task.skill)
  if pace == 0 { 0 } else { task.seconds * 300 / pace }
}

// Takes the shift as it was before the moves.
pub fn expect_right_moves(shift: Shift, moves: [Move]) {
  // The moves are whole jobs from the loop, each to one station, with the most urgent first.
  var unsent = tasks_among(shift, piles_at(shift, none)), sent = List<(Task, u32)>(), at = 0
  while at < moves.size {
    group = moves[at..at + width_of(shift, shift.piles[moves[at].tag])]
    task = task_of(shift, group.map(move => shift.piles[move.tag]))
    expect unsent.has(task) and group.all(move => move.station == group[0].station)
    expect sent.all(((earlier, _)) => earlier.rank <= task.rank)
    unsent.remove(unsent.find(task) else panic("it's there"))
    sent.push((task, group[0].station))
    at += group.size
  }

  var room = Map<u32, Int>(), backlog = Map<u32, Int>()
  for station, seat in shift.seats {
    room[station] = seat.capacity - shift.load(station)
    tasks = tasks_among(shift, piles_at(shift, station))
    backlog[station] = tasks.sum(task => thirds_at(shift, station, task))
  }

  for (task, station) in sent {
    // The station wasn't being kept for more urgent work.
    chosen = shift.seats[station]
    expect not unsent.any(it => it.rank < task.rank and could_sew(shift, chosen, it))

    // No other station had a better call on it.
    done_at = backlog[station] + thirds_at(shift, station, task)
    for other, seat in shift.seats {
      if room[other] < task.kinds.size or not could_sew(shift, seat, task) { continue }
      if unsent.any(it => it.rank <= task.rank and could_sew(shift, seat, it)) { continue }
      if chosen.operator == task.faulted { continue }
      expect seat.operator != task.faulted
      expect done_at <= backlog[other] + thirds_at(shift, other, task)
    }

    room[station] -= task.kinds.size
    backlog[station] = done_at
  }

  // A job stays on the loop only if each station that could sew it is too full, or kept for
  // another.
  for station, seat in shift.seats {
    waiting = unsent.filter(task => could_sew(shift, seat, task))
    first_rank = waiting.map(task => task.rank).min()
    expect waiting.is_empty()
      or waiting.any(task => task.rank == first_rank and task.kinds.size > room[station])
  }
}
