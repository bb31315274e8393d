// A plain model of what's on the floor. It shares the library's data types, but none of its logic.

import ../../src/bundle { Cloth }
import ../../src/conveyor { Place }
import ../../src/crew { Presence }
import ../../src/refusal { Refusal }
import ../../src/style { Operation }

// Every style in a random shift has this many.
pub const part_count = 4

// A bundle.
pub data Pile {
  style: u32,
  cloth: Cloth,
  order: u64?,
  // The cut parts that have been sewn together in each item.
  parts: Set<u32>,
  // The one that it's known as.
  part: u32,
  count: u32,
  // How many pieces had been cut before its oldest part.
  age: Int,
  // Who last did each operation.
  done: Map<Int, u32> = Map(),
  // How many items were reported for each operation that has to be redone.
  faulty: Map<Int, u32> = Map(),
  place: Place = :on_loop,
  // If it's in hand, who started it.
  starter: Starter? = none,
  // Whether the conveyor has been told to take it from the station that it's at.
  is_recalled: Bool = false,
}

pub data Starter { operator: u32, pace: Int }

pub data Seat { capacity: u32, machine: List<u32>, operator: u32? = none }

pub data Booking { style: u32, due_time: Int, wanted: Map<u32, u32> = Map() }

// Pieces of one batch may go into one garment.
pub data Batch { order: u64?, style: u32, cloth: Cloth }

pub fn Pile.batch(self) -> Batch { Batch { order: @order, style: @style, cloth: @cloth } }

pub data Model {
  styles: List<List<Operation>> = [],
  piles: Map<u64, Pile> = Map(),
  seats: Map<u32, Seat> = Map(),
  // By operator and skill.
  paces: Map<(u32, u32), u32> = Map(),
  absent: Map<u32, Presence> = Map(),
  orders: Map<u64, Booking> = Map(),
  // For each batch and part, the pieces that were cut or given to it, and not scrapped or given
  // away.
  good: Map<(Batch, u32), Int> = Map(),
  garments: Map<Batch, Int> = Map(),
  cut: Int = 0,
  scrapped: Int = 0,
}

// Returns the step of a pile's earliest fault, or else of its next operation.
pub fn Model.due_step(self, pile: Pile) -> Int? {
  operations = @styles[pile.style]
  pile.faulty.keys().min() else List.filled_by(operations.size, step => step).find_where(step => {
    not pile.done.has(step) and operations[step].parts.any(part => pile.parts.has(part))
  })
}

pub fn Model.operation(self, pile: Pile) -> read Operation {
  @styles[pile.style][@due_step(pile) else panic("finished piles leave")]
}

// Returns how fast a station would do a kind of work if its operator were working, or else 0.
pub fn Model.skill_at(self, seat: Seat, skill: u32) -> Int {
  operator = seat.operator else return 0
  if seat.machine.has(skill) { @paces.get((operator, skill)) else 0 } else { 0 }
}

// Returns how fast a station does a kind of work now, or else 0.
pub fn Model.pace_at(self, seat: Seat, skill: u32) -> Int {
  if seat.operator is some(operator) and @absent.has(operator) { 0 } else { @skill_at(seat, skill) }
}

pub fn Model.can_sew(self, station: u32, pile: Pile) -> Bool {
  @pace_at(@seats[station], @operation(pile).skill) > 0
}

pub fn Model.load(self, station: u32) -> Int {
  @piles.count((_, pile) => pile.place == :incoming(station) or pile.place == :waiting(station))
}

pub fn Model.in_hand(self, station: u32) -> List<u64> {
  @piles.keys()
    .filter(tag => @piles[tag].place == :waiting(station) and @piles[tag].starter is not none)
}

// Returns an operator's seat, if its station has a job in hand.
pub fn Model.busy_seat(self, operator: u32) -> Seat? {
  for station, seat in @seats {
    if seat.operator == operator and not @in_hand(station).is_empty() { return seat }
  }

  none
}

pub fn Model.may_cut(self, batch: Batch) -> Bool {
  order = batch.order else return true
  @orders.get(order) is some(it) and it.style == batch.style and it.wanted.has(batch.cloth.size)
}

pub fn Model.refusal_to_give(self, tag: u64, order: u64?) -> Refusal? {
  pile = @piles.get(tag) else return :unknown_bundle
  if order is some(id) {
    booking = @orders.get(id) else return :unknown_order
    if booking.style != pile.style { return :wrong_style }
    if not booking.wanted.has(pile.cloth.size) { return :unknown_size }
  }

  // What's being sewn together has to stay of one order.
  mates = @piles.filter((other, it) => {
    other != tag and it.place == pile.place and it.starter is not none and pile.starter is not none
  })

  if mates.any((_, it) => it.order != order) { :job_in_hand } else { none }
}

pub fn Model.may_sew(self, station: u32, tags: [u64]) -> Bool {
  started = @in_hand(station)
  if tags.any(tag => started.has(tag)) { return tags.sorted() == started.sorted() }

  piles = tags.map(tag => @piles[tag])
  first = piles.first() else return false
  step = @due_step(first) else return false
  if not @can_sew(station, first) or piles.any(it => it.place != :waiting(station)) { return false }
  if piles.any(it => not it.faulty.is_empty()) { return piles.size == 1 }

  parts = @styles[first.style][step].parts
  piles.size == parts.size
    and piles.all(it => it.batch() == first.batch() and @due_step(it) == step)
    and parts.all(part => piles.any(it => it.parts.has(part)))
}

pub fn Model.vacate(edit self, operator: u32) {
  for _, edit seat in @seats {
    if seat.operator == operator { seat.operator = none }
  }
}

pub fn Model.close_order(edit self, order: u64) {
  @orders.swap_remove(order)
  for _, edit pile in @piles {
    if pile.order == order { pile.order = none }
  }

  for (batch, part) in @good.keys().filter(key => key.0.order == order) {
    pieces = @good.swap_remove((batch, part)) else panic("it's a key")
    @good.get_or_insert((Batch { ..batch, order: none }, part), 0) += pieces
  }

  for batch in @garments.keys().filter(it => it.order == order) {
    made = @garments.swap_remove(batch) else panic("it's a key")
    @garments.get_or_insert(Batch { ..batch, order: none }, 0) += made
  }
}

pub fn Model.add(edit self, tag: u64, batch: Batch, part: u32, count: u32) {
  Batch { order, style, cloth } = batch
  @piles[tag] = Pile { style, cloth, order, parts: Set.of([part]), part, count, age: @cut }
  @good.get_or_insert((batch, part), 0) += count
  @cut += count
}

pub fn Model.give(edit self, tag: u64, order: u64?) {
  pile = @piles[tag]
  for part in pile.parts {
    @good[(pile.batch(), part)] -= pile.count
    @good.get_or_insert((Batch { ..pile.batch(), order }, part), 0) += pile.count
  }

  @piles[tag].order = order
}

// Takes a pile from any station. If it was in hand, nothing there is now.
pub fn Model.leave(edit self, tag: u64) {
  if @piles[tag].starter is not none and @piles[tag].place is :waiting(station) {
    for it in @in_hand(station) { @piles[it].starter = none }
  }

  @piles[tag].place = :on_loop
  @piles[tag].is_recalled = false
}

fn Model.take_out(edit self, tag: u64, count: u32) {
  if count == @piles[tag].count { @leave(tag) }
  @piles[tag].count -= count
  if @piles[tag].count == 0 { @piles.swap_remove(tag) }
}

pub fn Model.scrap(edit self, tag: u64, count: u32) {
  pile = @piles[tag]
  for part in pile.parts { @good[(pile.batch(), part)] -= count }
  @scrapped += count * pile.parts.size
  @take_out(tag, count)
}

pub fn Model.start(edit self, station: u32, tags: [u64]) {
  seat = @seats[station]
  operator = seat.operator else panic("it may be sewn")
  starter = Starter { operator, pace: @pace_at(seat, @operation(@piles[tags[0]]).skill) }
  for tag in tags {
    @piles[tag] = Pile { ..@piles[tag], starter, is_recalled: false }
  }
}

// Takes the pieces for a job out of its piles, and returns what they make. The rules leave a tie
// for its tag, so it's only on the floor once it's given to `put_out`.
pub fn Model.sew(edit self, station: u32, tags: [u64]) -> Pile {
  piles = tags.map(tag => @piles[tag])
  var made = Pile { ..piles[0], place: :on_loop, starter: none, is_recalled: false }
  step = @due_step(made) else panic("it may be sewn")
  if made.faulty.swap_remove(step) is none { made.part = @styles[made.style][step].parts[0] }
  for pile in piles {
    made.parts.add_all(pile.parts)
    for earlier, operator in pile.done { made.done[earlier] = operator }
    made.count = min(made.count, pile.count)
    made.age = min(made.age, pile.age)
  }

  made.done[step] =
    piles[0].starter?.operator else @seats[station].operator else panic("it may be sewn")

  for tag in tags {
    @leave(tag)
    @take_out(tag, made.count)
  }

  made
}

pub fn Model.is_finished(self, pile: Pile) -> Bool { pile.done.size == @styles[pile.style].size }

// Puts what was sewn on the loop, or counts it as garments if it's finished.
pub fn Model.put_out(edit self, tag: u64, made: Pile) {
  if @is_finished(made) {
    @garments.get_or_insert(made.batch(), 0) += made.count
  } else {
    @piles[tag] = made
  }
}
