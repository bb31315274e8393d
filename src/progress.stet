// Counts what an order has on the floor, and how far that leaves it from what it wants.

import ./bundle { Bundle, Cloth }
import ./conveyor { Carrier, Conveyor }
import ./orders { Order, OrderId }
import ./style { Part }

// How an order stands in one size. These are counts of garments, and not of pieces.
pub data Progress {
  size: u32,
  wanted: u32,
  // It may be more than was wanted.
  finished: Int,
  // What its bundles on the floor can still make, lot by lot.
  coming: Int,
  // What's wanted beyond those, or 0.
  short: u32,
}

// What an order has on the floor in one size and cloth lot.
pub data Lot {
  number: u64,
  // How many there are of each of the style's parts, loose or joined to others.
  pieces: List<Int>,
}

// Returns how many garments it has every part for.
pub fn Lot.garments(self) -> Int {
  claim @pieces.has(result) and every count in @pieces { result <= count }

  @pieces.min() else panic("a style has a part")
}

// An order's lots in each size, lowest first.
pub type Stock = Map<u32, List<Lot>>

spec fn pieces_in(bundle: Bundle, order: OrderId, cloth: Cloth, part: Part) -> Int {
  if bundle.order == order and bundle.cloth == cloth and bundle.is_made_with(part) {
    bundle.count
  } else {
    0
  }
}

// Whether these are the pieces of each part that an order has on the floor in one cloth.
spec fn are_counted(
  pieces: [Int],
  carriers: [Carrier],
  order: OrderId,
  cloth: Cloth,
  parts: [Part],
) -> Bool {
  pieces.size == parts.size and every at, part in parts {
    pieces[at] == carriers.sum(it => pieces_in(it.bundle, order, cloth, part))
  }
}

// Whether it has each lot of the order's bundles once, with all of that lot's pieces.
pub spec fn is_stock(stock: Stock, conveyor: Conveyor, order: OrderId, parts: [Part]) -> Bool {
  every size, lots in stock {
    every at, lot in lots {
      are_counted(
        lot.pieces,
        conveyor.carriers.values(),
        order,
        Cloth { size, lot: lot.number },
        parts,
      ) and every earlier in 0..at { lots[earlier].number < lot.number }
    }
  }
    and every _, it in conveyor.carriers {
      if it.bundle.order == order { has_lot(stock, it.bundle.cloth) }
    }
}

spec fn has_lot(stock: Stock, cloth: Cloth) -> Bool {
  stock.get(cloth.size) is some(lots) and any lot in lots { lot.number == cloth.lot }
}

// Each lot's pieces are in the order of `parts`.
pub fn take_stock(conveyor: Conveyor, order: OrderId, parts: [Part]) -> Stock {
  claim is_stock(result, conveyor, order, parts)

  pieces = count_parts_by_cloth(conveyor, order, parts)
  cloths = pieces.keys().sorted_by(it => it.lot)
  var stock = Stock()
  for done, cloth in cloths {
    invariant every earlier in 0..done { has_lot(stock, cloths[earlier]) }
    invariant every size, lots in stock {
      every at, lot in lots {
        pieces.get(Cloth { size, lot: lot.number }) == lot.pieces
          and every earlier in 0..at { lots[earlier].number < lot.number }
          and every later in done..cloths.size {
            cloths[later].size != size or lot.number < cloths[later].lot
          }
      }
    }

    stock.get_or_insert(cloth.size, []).push(Lot { number: cloth.lot, pieces: pieces[cloth] })
  }

  stock
}

// Returns how many of each part one order has on the floor in each cloth, loose or joined.
fn count_parts_by_cloth(
  conveyor: Conveyor,
  order: OrderId,
  parts: [Part],
) -> Map<Cloth, List<Int>> {
  claim every cloth, counts in result {
    are_counted(counts, conveyor.carriers.values(), order, cloth, parts)
  }

  claim every _, it in conveyor.carriers {
    if it.bundle.order == order { result.has(it.bundle.cloth) }
  }

  var pieces = Map<Cloth, List<Int>>()
  spec carriers = conveyor.carriers.values()
  spec var done = 0
  for _, carrier in conveyor.carriers {
    invariant every cloth, counts in pieces {
      are_counted(counts, carriers[..done], order, cloth, parts)
    }

    invariant every it in carriers[..done] {
      if it.bundle.order == order { pieces.has(it.bundle.cloth) }
    }

    prove identical(carriers[done], carrier)
    bundle = carrier.bundle
    if bundle.order == order {
      edit counts = pieces.get_or_insert_by(bundle.cloth, () => List.filled(parts.size, 0))
      add_pieces(edit counts, bundle, parts)
    }

    spec done += 1
  }

  pieces
}

fn add_pieces(edit counts: List<Int>, bundle: Bundle, parts: [Part]) {
  require counts.size == parts.size
  claim counts.size == parts.size and every at, part in parts {
    counts[at] == (old counts)[at] + if bundle.is_made_with(part) { Int(bundle.count) } else { 0 }
  }

  held = bundle.cut_parts()
  for at, part in parts {
    if held.has(part) { counts[at] += bundle.count }
  }
}

// Whether there's a line for each of the order's sizes, in ascending order, with the right counts.
pub spec fn is_progress(lines: [Progress], order: Order, stock: Stock) -> Bool {
  lines.map(line => line.size) == order.wanted.keys().sorted() and every line in lines {
    order.wanted.get(line.size) == line.wanted
      and line.finished == order.finished_in(line.size)
      and line.coming
        == if stock.get(line.size) is some(lots) {
          lots.sum(lot => lot.pieces.min() else 0)
        } else {
          0
        }
      and line.short == max(line.wanted - line.finished - line.coming, 0)
  }
}

pub fn find_progress(order: Order, stock: Stock) -> List<Progress> {
  claim is_progress(result, order, stock)

  order.wanted.keys().sorted().map(size => {
    wanted = order.wanted[size]
    finished = order.finished_in(size)
    coming = if stock.get(size) is some(lots) { lots.sum(lot => lot.garments()) } else { 0 }
    Progress { size, wanted, finished, coming, short: u32(max(wanted - finished - coming, 0)) }
  })
}
