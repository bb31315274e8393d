// Works out the fewest pieces to cut, so that an order is short of nothing.

import ./orders { Order }
import ./progress { Lot, Stock, find_progress }
import ./style { Part }

// Some pieces to cut for an order.
pub data Recut {
  size: u32,
  // If it's none, any lot will do, so long as all of this size's lines that have none share it.
  lot: u64?,
  // As the cutting room cuts it, before any join.
  part: Part,
  count: u32,
}

// Takes the parts that the stock was counted by.
pub fn find_recuts(order: Order, stock: Stock, parts: [Part]) -> List<Recut> {
  find_progress(order, stock).flat_map(line => {
    recuts_in(line.size, stock.get(line.size) else [], parts, line.short)
  })
}

fn recuts_in(size: u32, lots: [Lot], parts: [Part], short: u32) -> List<Recut> {
  plan = share_out(lots, parts.size, short)
  var recuts = List<Recut>()
  for at, lot in lots {
    recuts.append(top_up(size, lot.number, parts, lot.pieces, plan.targets[at]))
  }

  recuts + top_up(size, none, parts, List.filled(parts.size, 0), plan.whole)
}

// Returns the lines that bring each part's pieces up to `target`.
fn top_up(size: u32, lot: u64?, parts: [Part], pieces: [Int], target: Int) -> List<Recut> {
  var recuts = List<Recut>()
  for at, part in parts {
    if pieces[at] < target {
      recuts.push(Recut { size, lot, part, count: u32(target - pieces[at]) })
    }
  }

  recuts
}

// How many garments each lot is to make in all, and how many more are to be cut whole.
data Plan { targets: List<Int>, whole: Int }

// Gives each garment that's short to the lot in which it needs the fewest new pieces, or in a tie
// the first. In a lot with 1, 3 and 7 of its parts, each garment up to the third needs one piece,
// and each up to the seventh needs two. So they're given out a run at a time, cheapest first.
fn share_out(lots: [Lot], part_count: Int, short: u32) -> Plan {
  levels = lots.map(lot => lot.pieces.sorted())
  var targets = lots.map(lot => lot.garments()), left = Int(short)
  for new_pieces in 1..part_count {
    for at, level in levels {
      more = min(left, level[new_pieces] - targets[at])
      targets[at] += more
      left -= more
    }
  }

  Plan { targets, whole: left }
}
