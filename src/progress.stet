// Counts what an order has on the floor, and how far that leaves it from what it wants.

import ./bundle { Cloth }
import ./conveyor { Conveyor }
import ./orders { Order, OrderId }
import ./style { Part }

// How an order stands in one size. These are counts of garments, and not of pieces.
pub data Progress {
  size: u32,
  wanted: u32,
  // It may be more than was wanted.
  finished: Int,
  // What its bundles on the floor can still make, lot by lot.
  coming: Int,
  // What's wanted beyond those, or 0.
  short: u32,
}

// What an order has on the floor in one size and cloth lot.
pub data Lot {
  number: u64,
  // How many there are of each of the style's parts, loose or joined to others.
  pieces: List<Int>,
}

// Returns how many garments it has every part for.
pub fn Lot.garments(self) -> Int { @pieces.min() else panic("a style has a part") }

// An order's lots in each size, lowest first.
pub type Stock = Map<u32, List<Lot>>

// Each lot's pieces are in the order of `parts`.
pub fn take_stock(conveyor: Conveyor, order: OrderId, parts: [Part]) -> Stock {
  var pieces = Map<Cloth, List<Int>>()
  for _, carrier in conveyor.carriers {
    bundle = carrier.bundle
    if bundle.order != order { continue }

    held = bundle.cut_parts()
    edit counts = pieces.get_or_insert_by(bundle.cloth, () => List.filled(parts.size, 0))
    for at, part in parts {
      if held.has(part) { counts[at] += bundle.count }
    }
  }

  var stock = Stock()
  for cloth in pieces.keys().sorted_by(it => it.lot) {
    stock.get_or_insert(cloth.size, []).push(Lot { number: cloth.lot, pieces: pieces[cloth] })
  }

  stock
}

// Returns a line for each of the order's sizes, in ascending order.
pub fn find_progress(order: Order, stock: Stock) -> List<Progress> {
  order.wanted.keys().sorted().map(size => {
    wanted = order.wanted[size]
    finished = order.finished_in(size)
    coming = if stock.get(size) is some(lots) { lots.sum(lot => lot.garments()) } else { 0 }
    Progress { size, wanted, finished, coming, short: u32(max(wanted - finished - coming, 0)) }
  })
}
