// Works out from the model which piles are stalled.

import ../../src/stalls { Stall, StallReason }
import ./jobs { width_of }
import ./state { Model, Pile }

pub fn stall_for(model: Model, tag: u64) -> Stall? {
  pile = model.piles[tag]
  Stall { tag, skill: model.operation(pile).skill, reason: try stall_reason(model, pile) }
}

fn stall_reason(model: Model, pile: Pile) -> StallReason? {
  if pile.starter is some(starter) and pile.place is :waiting(station) {
    if model.seats[station].operator != starter.operator { return :left_unfinished }
  }

  if pile.place is not :on_loop { return none }
  skill = model.operation(pile).skill
  with_machine = model.seats.values().filter(seat => seat.machine.has(skill))
  if with_machine.is_empty() { return :no_machine }
  large = with_machine.filter(seat => seat.capacity >= width_of(model, pile))
  if large.is_empty() { return :too_small }
  if large.all(seat => model.skill_at(seat, skill) == 0) { :no_operator } else { none }
}
