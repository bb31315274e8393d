// Checks that the recuts are just enough, without using the rule by which they're chosen.

import ../../sewing { Floor, Ticket }
import ../../src/bundle { Cloth }
import ../../src/recuts { Recut }
import ../model/order_progress { garments_from, lots_of, progress_for }
import ../model/state { Model, part_count }

// Tries every way to share some garments among the lots and a new one.
fn fewest_pieces(lots: [List<Int>], garments: Int) -> Int {
  first = lots.first() else return garments * part_count
  List
    .filled_by(garments + 1, here => {
      first.sum(have => max(garments_from(first) + here - have, 0))
        + fewest_pieces(lots[1..], garments - here)
    })
    .sorted()[0]
}

// Cutting what's listed leaves the order short of nothing, and no fewer pieces would. Lines that
// have no lot are cut from `any_lot`.
pub fn expect_just_enough(now: Floor, model: Model, order: u64, recuts: [Recut], any_lot: u64) {
  expect recuts.sum(it => Int(it.count)) == progress_for(model, order)
    .sum(line => fewest_pieces(lots_of(model, order, line.size).values(), line.short))

  var floor = copy now
  style = model.orders[order].style
  for at, it in recuts {
    cloth = Cloth { size: it.size, lot: it.lot else any_lot }
    floor.add_bundle(Ticket {
      tag: u64(9000 + at),
      style,
      part: it.part,
      cloth,
      count: it.count,
      order,
    })
  }

  expect floor.progress(order).all(line => line.short == 0) and floor.recuts(order) == []
}
