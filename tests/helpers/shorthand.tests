// The shorthand that every example test uses to work on a floor.

import ../../sewing { Floor, Ticket }
import ../../src/bundle { Cloth }
import ../../src/conveyor { Tag }
import ../../src/crew { Percent, StationId }
import ../../src/orders { OrderId, Quantity }
import ../../src/style { Part, Skill, StyleId }

// Adds a station, with an operator who has the same number and can do all that its machine does.
pub fn staff(
  edit floor: Floor,
  station: StationId,
  skills: [Skill],
  capacity: u32 = 4,
  pace: Percent = 100,
) {
  floor.set_station(station, capacity, skills)
  for skill in skills { floor.set_skill(station, skill, pace) }
  floor.seat(station, station)
}

// Returns the quantities of an order that wants one size.
pub fn wanting(count: u32, size: u32 = 40) -> List<Quantity> { [Quantity { size, count }] }

// Adds one bundle from the cutting room.
pub fn cut(
  edit floor: Floor,
  tag: Tag,
  part: Part,
  count: u32 = 10,
  order: OrderId? = none,
  style: StyleId = 1,
  size: u32 = 40,
  lot: u64 = 7,
) {
  floor.add_bundle(Ticket { tag, style, part, cloth: Cloth { size, lot }, count, order })
}

// Adds a bundle under each tag from `first` to `last`, taking the parts in turn.
pub fn cut_several(
  edit floor: Floor,
  first: Int,
  last: Int,
  parts: [Part],
  count: u32 = 10,
  order: OrderId? = none,
  style: StyleId = 1,
  size: u32 = 40,
) {
  for tag in first..=last {
    cut(edit floor, u64(tag), parts[(tag - first) % parts.size], count, order, style, size)
  }
}

// Dispatches, and returns each move as a tag and a station. The bundles are then on their way.
pub fn dispatch(edit floor: Floor) -> List<(Tag, StationId)> {
  floor.dispatch().map(move => (move.tag, move.station))
}

// The same, but it also scans in each bundle that's sent.
pub fn deliver(edit floor: Floor) -> List<(Tag, StationId)> {
  moves = dispatch(edit floor)
  for (tag, station) in moves { floor.arrive(tag, station) }
  moves
}

// Returns the tags of the bundles that are in hand, in ascending order.
pub fn in_hand(floor: Floor) -> List<Tag> {
  floor.tags().filter(tag => floor.status(tag)?.is_in_hand == true)
}

// Returns the order of each bundle on the floor, by ascending tag.
pub fn orders_of(floor: Floor) -> List<OrderId?> {
  floor.tags().map(tag => (floor.status(tag) else panic("its tag is listed")).ticket.order)
}

// Returns what's wanted, finished, coming and short in each size.
pub fn progress_of(floor: Floor, order: OrderId) -> List<(Int, Int, Int, Int)> {
  floor.progress(order).map(it => (Int(it.wanted), it.finished, it.coming, Int(it.short)))
}

// Returns each line's size, lot, part and count.
pub fn recuts_of(floor: Floor, order: OrderId) -> List<(u32, u64?, Part, u32)> {
  floor.recuts(order).map(it => (it.size, it.lot, it.part, it.count))
}
