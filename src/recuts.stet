// Works out the fewest pieces to cut, so that an order is short of nothing.

import ./orders { Order }
import ./progress { Lot, Progress, Stock, find_progress }
import ./style { Part }

// Some pieces to cut for an order.
pub data Recut {
  size: u32,
  // If it's none, any lot will do, so long as all of this size's lines that have none share it.
  lot: u64?,
  // As the cutting room cuts it, before any join.
  part: Part,
  count: u32,
}

// Takes the parts that the stock was counted by.
pub fn find_recuts(order: Order, stock: Stock, parts: [Part]) -> List<Recut> {
  proved require parts.size > 0
  proved require every _, lots in stock {
    every lot in lots { lot.pieces.size == parts.size }
  }

  claim are_just_enough(result, find_progress(order, stock), stock, parts)

  lines = find_progress(order, stock)
  prove lines.all_distinct(line => line.size)
  var recuts = List<Recut>()
  for done, line in lines {
    invariant are_just_enough(recuts, lines[..done], stock, parts)

    more = recuts_in(line.size, stock.get(line.size) else [], parts, line.short)
    prove recuts.filter(it => it.size == line.size) == []
    prove (recuts + more).filter(it => it.size == line.size) == more
    prove every earlier in lines[..done] {
      (recuts + more).filter(it => it.size == earlier.size)
        == recuts.filter(it => it.size == earlier.size)
    } by {
      prove more.filter(it => it.size == earlier.size) == []
    }

    recuts.append(more)
  }

  recuts
}

// Whether the lines for each size make up what it's short of, with the fewest pieces that would.
pub spec fn are_just_enough(
  recuts: [Recut],
  progress: [Progress],
  stock: Stock,
  parts: [Part],
) -> Bool {
  every it in recuts {
    it.count > 0 and any line in progress { line.size == it.size }
  }
    and every line in progress {
      are_best(
        recuts.filter(it => it.size == line.size),
        stock.get(line.size) else [],
        parts,
        line.coming + line.short,
      )
    }
}

// Whether they have all that the cheapest plan for that many garments calls for, and no more.
spec fn are_best(recuts: [Recut], lots: [Lot], parts: [Part], garments: Int) -> Bool {
  opaque

  any plan: Plan {
    plan.is_cheapest(lots, parts.size, garments)
      and recuts.sum(it => it.count) == plan.new_pieces(lots, parts.size)
      and tops_up(recuts, none, parts, List.filled(parts.size, 0), plan.whole)
      and every at, lot in lots {
        tops_up(recuts, lot.number, parts, lot.pieces, plan.targets[at])
      }
  }
}

// Whether there's a line for just what each part lacks of the target.
spec fn tops_up(recuts: [Recut], lot: u64?, parts: [Part], pieces: [Int], target: Int) -> Bool {
  pieces.size == parts.size and every at, part in parts {
    pieces[at] >= target or any it in recuts {
      it.lot == lot and it.part == part and it.count == target - pieces[at]
    }
  }
}

fn recuts_in(size: u32, lots: [Lot], parts: [Part], short: u32) -> List<Recut> {
  proved require parts.size > 0, every lot in lots { lot.pieces.size == parts.size }
  claim are_best(result, lots, parts, coming_from(lots) + short)
  claim every it in result { it.size == size and it.count > 0 }

  plan = share_out(lots, parts.size, short)
  var recuts = List<Recut>()
  for at, lot in lots {
    invariant every it in recuts { it.size == size and it.count > 0 }
    invariant recuts.sum(it => it.count)
      == range_list(0, at).sum(k => lacking(lots[k].pieces, plan.targets[k]))

    recuts.append(top_up(size, lot.number, parts, lot.pieces, plan.targets[at]))
  }

  nothing = List.filled(parts.size, 0)
  recuts.append(top_up(size, none, parts, nothing, plan.whole))
  prove lacking(nothing, plan.whole) == plan.whole * parts.size
  prove every at, lot in lots {
    tops_up(recuts, lot.number, parts, lot.pieces, plan.targets[at])
  }

  recuts
}

// Returns the lines that bring each part's pieces up to `target`.
fn top_up(size: u32, lot: u64?, parts: [Part], pieces: [Int], target: Int) -> List<Recut> {
  proved require pieces.size == parts.size
  claim tops_up(result, lot, parts, pieces, target)
  claim result.sum(it => it.count) == lacking(pieces, target)
  claim every it in result { it.size == size and it.count > 0 }

  var recuts = List<Recut>()
  for at, part in parts {
    if pieces[at] < target {
      recuts.push(Recut { size, lot, part, count: u32(target - pieces[at]) })
    }
  }

  recuts
}

// How many garments each lot is to make in all, and how many more are to be cut whole.
data Plan { targets: List<Int>, whole: Int }

spec fn Plan.garments(self) -> Int { @targets.sum() + @whole }

// Returns how many new pieces it takes to make some garments from those that there are.
spec fn lacking(pieces: [Int], garments: Int) -> Int { pieces.sum(have => max(garments - have, 0)) }

spec fn lacking_in(lots: [Lot], targets: [Int]) -> Int {
  range_list(0, min(lots.size, targets.size)).sum(at => lacking(lots[at].pieces, targets[at]))
}

spec fn Plan.new_pieces(self, lots: [Lot], part_count: Int) -> Int {
  lacking_in(lots, @targets) + @whole * part_count
}

spec fn Plan.makes(self, lots: [Lot], garments: Int) -> Bool {
  @targets.size == lots.size and @whole >= 0 and @garments() >= garments
}

// Whether it makes that many garments, and no other plan does so with fewer new pieces.
spec fn Plan.is_cheapest(self, lots: [Lot], part_count: Int, garments: Int) -> Bool {
  @makes(lots, garments) and every other: Plan {
    if other.makes(lots, garments) {
      @new_pieces(lots, part_count) <= other.new_pieces(lots, part_count)
    }
  }
}

spec fn coming_from(lots: [Lot]) -> Int { lots.sum(lot => lot.pieces.min() else 0) }

// Gives each garment that's short to the lot in which it needs the fewest new pieces, or in a tie
// the first. In a lot with 1, 3 and 7 of its parts, each garment up to the third needs one piece,
// and each up to the seventh needs two. So they're given out a run at a time, cheapest first.
fn share_out(lots: [Lot], part_count: Int, short: u32) -> Plan {
  proved require part_count > 0, every lot in lots { lot.pieces.size == part_count }
  claim result.is_cheapest(lots, part_count, coming_from(lots) + short)

  levels = lots.map(lot => lot.pieces.sorted())
  var targets = lots.map(lot => lot.garments()), left = Int(short)

  // How many new pieces the dearest garment so far has needed.
  spec var price = 0
  for new_pieces in 1..part_count {
    invariant targets.size == lots.size and left >= 0 and 0 <= price < new_pieces
    invariant targets.sum() + left == coming_from(lots) + short

    // While any garments are left to give out, each lot has had all of its cheaper runs.
    invariant every at, level in levels {
      stops_at(level, targets[at], price) and (left == 0 or targets[at] == level[new_pieces - 1])
    }

    spec price = if left > 0 { new_pieces } else { price }
    for at, level in levels {
      invariant targets.sum() + left == coming_from(lots) + short
      invariant left == 0 or price == new_pieces
      invariant every k, it in levels { stops_at(it, targets[k], price) }
      invariant every k in 0..at { left == 0 or targets[k] == levels[k][new_pieces] }

      more = min(left, level[new_pieces] - targets[at])
      targets[at] += more
      left -= more
    }
  }

  plan = Plan { targets, whole: left }
  proof is_cheapest_at(plan, lots, part_count, if left > 0 { part_count } else { price })
  plan
}

// Whether each new garment up to the target needs at most `price` pieces, and each beyond it would
// need at least that many. `level` is a lot's pieces, from fewest to most.
spec fn stops_at(level: [Int], target: Int, price: Int) -> Bool {
  every at, have in level {
    if at < price { have <= target } else { target <= have }
  }
}

// Each garment that's added to a lot costs at least the price, and each that's dropped saves at
// most that.
proof fn lot_gains_nothing(level: [Int], target: Int, other: Int, price: Int) {
  require 0 <= price <= level.size, stops_at(level, target, price)
  claim lacking(level, other) - lacking(level, target) >= price * (other - target)
  decreases level.size

  if level.size > 0 {
    lot_gains_nothing(level[..level.size - 1], target, other, min(price, level.size - 1))
  }
}

proof fn lots_gain_nothing(lots: [Lot], targets: [Int], others: [Int], price: Int, count: Int) {
  require targets.size == lots.size, others.size == lots.size, 0 <= count <= lots.size
  require every at, lot in lots {
    0 <= price <= lot.pieces.size and stops_at(lot.pieces.sorted(), targets[at], price)
  }

  claim range_list(0, count).sum(at => lacking(lots[at].pieces, others[at]))
      - range_list(0, count).sum(at => lacking(lots[at].pieces, targets[at]))
    >= price * (others[..count].sum() - targets[..count].sum())
  decreases count

  if count > 0 {
    last = count - 1
    lots_gain_nothing(lots, targets, others, price, last)
    level = lots[last].pieces.sorted()
    lot_gains_nothing(level, targets[last], others[last], price)
    prove lacking(level, targets[last]) == lacking(lots[last].pieces, targets[last])
    prove lacking(level, others[last]) == lacking(lots[last].pieces, others[last])
  }
}

// If every lot stops at one price, moving garments from one to another can't save a piece.
proof fn is_cheapest_at(plan: Plan, lots: [Lot], part_count: Int, price: Int) {
  require plan.targets.size == lots.size, plan.whole >= 0, 0 <= price <= part_count
  require plan.whole == 0 or price == part_count
  require every at, lot in lots {
    lot.pieces.size == part_count and stops_at(lot.pieces.sorted(), plan.targets[at], price)
  }

  claim plan.is_cheapest(lots, part_count, plan.garments())

  prove every other: Plan {
    if other.makes(lots, plan.garments()) {
      plan.new_pieces(lots, part_count) <= other.new_pieces(lots, part_count)
    }
  } by {
    lots_gain_nothing(lots, plan.targets, other.targets, price, lots.size)
    prove (other.whole - plan.whole) * part_count >= (other.whole - plan.whole) * price
  }
}
