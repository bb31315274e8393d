// Works out from the model, slowly, which jobs its piles make, and how urgent each is.

import ./state { Batch, Model, Pile, Seat }

// A job, without what couldn't tell it from another that's just as good, such as its tags.
pub data Task {
  kinds: List<Kind>,
  skill: u32,
  seconds: Int,
  // The lowest goes first.
  rank: (Bool, Int, Bool, Int),
  // For a repair, whose work it was.
  faulted: u32?,
}

// Piles of one kind can't be told apart, except by their tags and places.
pub data Kind { batch: Batch, part: u32, step: Int?, is_sound: Bool, count: u32, age: Int }

pub fn kind_of(model: Model, pile: Pile) -> Kind {
  Pile { part, count, age, .. } = pile
  Kind {
    batch: pile.batch(),
    part,
    step: model.due_step(pile),
    is_sound: is_sound(pile),
    count,
    age,
  }
}

fn is_sound(pile: Pile) -> Bool { pile.faulty.is_empty() }

// Returns the piles that are ready to be this part at this step of a garment like `garment`.
fn ready_for(model: Model, piles: [Pile], garment: Pile, step: Int?, part: u32) -> List<Pile> {
  piles.filter(it => {
    it.part == part
      and it.batch() == garment.batch()
      and is_sound(it)
      and model.due_step(it) == step
  })
}

// Whether a join that's still ahead of a pile has more of another part ready than of this one.
fn is_lacked(model: Model, pile: Pile) -> Bool {
  var part = pile.part
  for step, operation in model.styles[pile.style] {
    if pile.done.has(step) or not operation.parts.has(part) { continue }

    is_here = is_sound(pile) and model.due_step(pile) == step
    if operation.parts.size > 1 and not is_here {
      piles = model.piles.values()
      have = ready_for(model, piles, pile, step, part).sum(it => Int(it.count))
      for other in operation.parts {
        if ready_for(model, piles, pile, step, other).sum(it => Int(it.count)) > have {
          return true
        }
      }
    }

    part = operation.parts[0]
  }

  false
}

pub fn task_of(model: Model, piles: [Pile]) -> Task {
  first = piles[0]
  step = model.due_step(first) else panic("finished piles leave")
  counts = piles.map(it => min(it.count, it.faulty.get(step) else it.count))

  // No order in a random shift is due that late.
  due_time = if first.order is some(order) { model.orders[order].due_time } else { 1000 }
  Task {
    kinds: piles.map(it => kind_of(model, it)),
    skill: model.operation(first).skill,
    seconds: Int(counts.sorted()[0]) * model.operation(first).seconds,
    rank: (
      is_sound(first),
      due_time,
      not is_lacked(model, first),
      piles.map(it => it.age).sorted()[0],
    ),
    faulted: first.done.get(step),
  }
}

pub fn width_of(model: Model, pile: Pile) -> Int {
  if is_sound(pile) { model.operation(pile).parts.size } else { 1 }
}

pub fn has_arrived(pile: Pile) -> Bool { pile.place is :waiting(_) }

pub fn is_in_hand(pile: Pile) -> Bool { pile.starter is not none }

// What a station has in hand is a set by itself. Of the rest, the largest of each part go together,
// then those that have arrived, and then the oldest.
pub fn sets_among(model: Model, piles: [Pile]) -> List<List<Pile>> {
  var sets = piles.filter(pile => is_in_hand(pile)).group_by(pile => pile.place).values()
  var left = piles
    .filter(pile => not is_in_hand(pile))
    .sorted_by(it => (-Int(it.count), not has_arrived(it), it.age))
  while left.first() is some(first) {
    pile = copy first
    set = if width_of(model, pile) == 1 {
      List.filled(1, pile)
    } else {
      parts = model.operation(pile).parts
      parts.filter_map(part => ready_for(model, left, pile, model.due_step(pile), part).first())
    }

    for it in set { left.remove(left.find(it) else panic("it came from there")) }
    if set.size == width_of(model, pile) { sets.push(set) }
  }

  sets
}

pub fn tasks_among(model: Model, piles: [Pile]) -> List<Task> {
  sets_among(model, piles).map(set => task_of(model, set))
}

// Takes none for the loop, and leaves out what's in hand or recalled.
pub fn piles_at(model: Model, station: u32?) -> List<Pile> {
  model.piles.values().filter(pile => match pile.place {
    :on_loop => station is none
    :incoming(at) | :waiting(at) => station == at and not is_in_hand(pile) and not pile.is_recalled
  })
}

pub fn could_sew(model: Model, seat: Seat, task: Task) -> Bool {
  seat.capacity >= task.kinds.size and model.pace_at(seat, task.skill) > 0
}
