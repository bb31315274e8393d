// A blouse line with two orders, and shorthand for working on it.

import ../sewing { Floor, Ticket }
import ../src/bundle { Cloth }
import ../src/orders { Quantity }
import ../src/samples { blouse, body, collar, joining, sleeves, stitching }
import ./floors { deliver, staff }

// Station 1 sews collars, and station 2 joins. Order 1 is due at 500 and order 2 at 200, and each
// wants 10 in size 40.
pub fn blouse_line() -> Floor {
  var floor = Floor()
  floor.add_style(1, blouse)
  staff(edit floor, 1, [stitching])
  staff(edit floor, 2, [joining])
  floor.set_order(1, 1, 500, wanting(10))
  floor.set_order(2, 1, 200, wanting(10))
  floor
}

pub fn wanting(count: u32, size: u32 = 40) -> List<Quantity> { [Quantity { size, count }] }

pub fn cut(
  edit floor: Floor,
  tag: u64,
  part: u32,
  order: u64?,
  count: u32 = 10,
  lot: u64 = 7,
  size: u32 = 40,
) {
  floor.add_bundle(Ticket { tag, style: 1, part, cloth: Cloth { size, lot }, count, order })
}

// Adds collars, and has station 1 sew them.
pub fn cut_sewn_collars(edit floor: Floor, tag: u64, order: u64?, count: u32 = 10) {
  cut(edit floor, tag, collar, order, count)
  expect deliver(edit floor) == [(tag, 1)]
  _ = floor.finish(1, [tag])
}

// Returns the order of each bundle on the floor, by ascending tag.
pub fn orders_of(floor: Floor) -> List<u64?> {
  floor.tags().map(tag => (floor.status(tag) else panic("its tag is listed")).ticket.order)
}

// Follows the library's advice until there's nothing left to sew.
pub fn sew_all(edit floor: Floor) {
  loop {
    _ = deliver(edit floor)
    station = [u32(1), 2].first_where(it => not floor.next_job(it).is_empty()) else return
    _ = floor.finish(station, floor.next_job(station))
  }
}

// Returns what's wanted, finished, coming and short in each size.
pub fn progress_of(floor: Floor, order: u64) -> List<(Int, Int, Int, Int)> {
  floor.progress(order).map(it => (Int(it.wanted), it.finished, it.coming, Int(it.short)))
}

// Returns each line's size, lot, part and count.
pub fn recuts_of(floor: Floor, order: u64) -> List<(u32, u64?, u32, u32)> {
  floor.recuts(order).map(it => (it.size, it.lot, it.part, it.count))
}

// Adds a bundle of each part, under three tags in a row.
pub fn cut_blouses(edit floor: Floor, tag: u64, order: u64?, count: u32, size: u32 = 40) {
  for part in [body, collar, sleeves] {
    cut(edit floor, tag + part - body, part, order, count, size: size)
  }
}
