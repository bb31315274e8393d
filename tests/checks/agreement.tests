// Checks all that can be asked of a floor between reports against the model.

import ../../sewing { Floor, Ticket }
import ../model/order_progress { progress_for, recuts_for }
import ../model/stalls { stall_for }
import ../model/state { Model, Pile, part_count }
import ./recuts { expect_just_enough }
import ./routing { expect_no_needless_wait, expect_right_job, expect_right_recalls }

// Returns what would be recalled, without telling the conveyor.
pub fn peek_at_recalls(floor: Floor) -> List<u64> {
  var asked = copy floor
  asked.recalls()
}

pub fn expect_agreement(floor: Floor, model: Model) {
  expect floor.tags() == model.piles.keys().sorted()
  for tag, pile in model.piles {
    status = floor.status(tag) else panic("its tag is listed")
    expect status.place == pile.place and status.step == model.due_step(pile)
    Pile { style, part, cloth, count, order, .. } = pile
    expect status.ticket == Ticket { tag, style, part, cloth, count, order }
    expect status.is_repair == not pile.faulty.is_empty()
    expect status.is_in_hand == (pile.starter is not none)
  }

  recalled = peek_at_recalls(floor)
  expect_right_recalls(model, recalled)
  for station, seat in model.seats {
    expect model.load(station) <= seat.capacity
    job = floor.next_job(station)
    expect_right_job(model, station, job)
    expect_no_needless_wait(model, station, job, recalled)
  }

  expect floor.stalled() == model.piles.keys().sorted().filter_map(tag => stall_for(model, tag))

  for order, _ in model.orders {
    expect floor.progress(order) == progress_for(model, order)
    recuts = floor.recuts(order)
    expect recuts == recuts_for(model, order)
    expect_just_enough(floor, model, order, recuts, any_lot: u64(model.cut % 3))
  }

  tally = floor.tally()
  expect tally.cut == model.cut and tally.scrapped == model.scrapped
  expect tally.finished == model.garments.values().sum() * part_count
  expect tally.in_progress == model.piles.values().sum(pile => pile.count * pile.parts.size)
}
