// Works out from the model, slowly, how an order stands and what to recut for it.

import ../../src/progress { Progress }
import ../../src/recuts { Recut }
import ./state { Model, part_count }

// Returns how many pieces of each part an order has on the floor in one size, by lot.
pub fn lots_of(model: Model, order: u64, size: u32) -> Map<u64, List<Int>> {
  var lots = Map<u64, List<Int>>()
  for _, pile in model.piles {
    if pile.order != order or pile.cloth.size != size { continue }
    edit pieces = lots.get_or_insert(pile.cloth.lot, List.filled(part_count, 0))
    for part in pile.parts { pieces[part] += pile.count }
  }

  lots
}

pub fn garments_from(pieces: [Int]) -> Int { pieces.sorted()[0] }

pub fn progress_for(model: Model, order: u64) -> List<Progress> {
  model.orders[order].wanted.keys().sorted().map(size => {
    wanted = model.orders[order].wanted[size]
    batches = model.garments.keys().filter(it => it.order == order and it.cloth.size == size)
    finished = batches.sum(batch => model.garments[batch])
    coming = lots_of(model, order, size).values().sum(pieces => garments_from(pieces))
    short = if wanted > finished + coming { u32(wanted - finished - coming) } else { 0 }
    Progress { size, wanted, finished, coming, short }
  })
}

// Returns the parts that one more garment needs a new piece of.
fn lacking(pieces: [Int]) -> List<Int> {
  List.filled_by(part_count, part => part).filter(part => pieces[part] == garments_from(pieces))
}

// Takes the garments that are short one at a time.
pub fn recuts_for(model: Model, order: u64) -> List<Recut> {
  var counts = Map<(u32, u64?, u32), u32>()
  for line in progress_for(model, order) {
    var lots = lots_of(model, order, line.size)
    for _ in 0..line.short {
      with_spares = lots.keys().filter(lot => lacking(lots[lot]).size < part_count)
      best = with_spares.min_by(lot => (lacking(lots[lot]).size, lot))
      for part in lacking(if best is some(lot) { lots[lot] } else { List.filled(part_count, 0) }) {
        counts.get_or_insert((line.size, best, u32(part)), 0) += 1
        if best is some(lot) { lots[lot][part] += 1 }
      }
    }
  }

  counts
    .map(((size, lot, part), count) => Recut { size, lot, part, count })
    .sorted_by(it => (it.size, it.lot is none, it.lot else 0, it.part))
}
