// Drives a random shift, by making each report to both the library and the model.

import random
import ../../sewing { Floor, Ticket }
import ../../src/bundle { Cloth, Fault }
import ../../src/crew { Presence }
import ../../src/orders { Quantity }
import ../../src/style { Operation }
import ../checks/agreement { peek_at_recalls }
import ../checks/routing { expect_right_moves, expect_right_recalls }
import ../checks/suggested_moves {
  expect_idle_doubles_to_be_used, expect_no_pull_from_jobs_put_down, expect_possible,
  expect_real_delay, expect_work_for_helper,
}
import ../model/state { Batch, Booking, Model, Seat, part_count }
import ../model/suggestions { suggestion_for }

// There are few of each thing, so that they often meet.
const style_count = 3
pub const skill_count = 3
pub const station_count = 4
pub const operator_count = 4
pub const order_count = 3
pub const tag_count = 40
const cloths = [Cloth { size: 1, lot: 1 }, Cloth { size: 1, lot: 2 }, Cloth { size: 2, lot: 1 }]

pub data Shift {
  floor: Floor,
  model: Model = Model {},
  rng: random.Rng,
  // Some shifts never report an order.
  has_orders: Bool = false,
}

pub fn Shift.pick(edit self, n: Int) -> u32 { u32(@rng.below(n)) }

// Makes up a style, which joins its parts two or three at a time.
fn Shift.invent_style(edit self) -> List<Operation> {
  var operations = List<Operation>(), loose = List.filled_by(part_count, part => u32(part))
  while loose.size > 1 or @pick(2) == 0 {
    @rng.shuffle(edit loose)
    parts = copy loose.first_items(1 + @pick(3))
    loose.remove_range(1, parts.size)
    operations.push(Operation { skill: @pick(skill_count), seconds: @pick(9), parts })
  }

  operations
}

// Style 1 has the operations of style 0, so that only its number tells their parts apart.
pub fn Shift.new(seed: u64) -> Shift {
  var shift = Shift { floor: Floor(), rng: random.new(seed) }
  for style in 0..1 + shift.pick(style_count) {
    operations = if style == 1 { copy shift.model.styles[0] } else { shift.invent_style() }
    shift.floor.add_style(u32(style), operations)
    shift.model.styles.push(operations)
  }

  for station in 0..station_count { shift.set_station(u32(station), 4, [0, 1, 2]) }
  for operator in 0..operator_count {
    for skill in 0..skill_count {
      shift.set_skill(u32(operator), u32(skill), shift.pick(4) * 50)
    }

    if operator > 0 { shift.seat(u32(operator), u32(operator)) }
  }

  shift.has_orders = shift.pick(3) > 0
  for order in 0..order_count { shift.set_order(u64(order)) }
  shift
}

pub fn Shift.set_station(edit self, station: u32, capacity: u32, machine: List<u32>) {
  if capacity < @model.load(station) {
    expect @floor.set_station(station, capacity, machine) fails :over_capacity
    return
  }

  @floor.set_station(station, capacity, machine)
  @model.seats[station] = Seat { capacity, machine, operator: @model.seats.get(station)?.operator }
}

pub fn Shift.set_skill(edit self, operator: u32, skill: u32, pace: u32) {
  @floor.set_skill(operator, skill, pace)
  @model.paces[(operator, skill)] = pace
}

pub fn Shift.seat(edit self, operator: u32, station: u32) {
  is_taken = @model.seats[station].operator is some(other) and other != operator
  if is_taken or @model.absent.get(operator) == :off_shift {
    expect @floor.seat(operator, station) fails _
    return
  }

  @floor.seat(operator, station)
  @model.vacate(operator)
  @model.seats[station].operator = operator
}

pub fn Shift.set_presence(edit self, operator: u32, presence: Presence) {
  @floor.set_presence(operator, presence)
  if presence is :working {
    @model.absent.swap_remove(operator)
  } else {
    @model.absent[operator] = presence
  }

  if presence is :off_shift { @model.vacate(operator) }
}

pub fn Shift.set_order(edit self, order: u64) {
  if not @has_orders { return }

  (style, due_time) = (@pick(@model.styles.size), Int(@pick(3)) - 1)
  quantities = List.filled_by(@pick(3), _ => Quantity { size: 1 + @pick(2), count: @pick(16) })
  if @model.orders.get(order) is some(known) and known.style != style {
    expect @floor.set_order(order, style, due_time, quantities) fails :wrong_style
  } else if quantities is [a, b] and a.size == b.size {
    expect @floor.set_order(order, style, due_time, quantities) fails :repeated_size
  } else {
    @floor.set_order(order, style, due_time, quantities)
    edit booking = @model.orders.get_or_insert(order, Booking { style, due_time })
    booking.due_time = due_time
    for quantity in quantities { booking.wanted[quantity.size] = quantity.count }
  }
}

pub fn Shift.close_order(edit self, order: u64) {
  if not @model.orders.has(order) {
    expect @floor.close_order(order) fails :unknown_order
    return
  }

  @floor.close_order(order)
  @model.close_order(order)
}

// Picks a few times, since most picks that name an order would be refused.
pub fn Shift.pick_batch(edit self) -> Batch {
  loop {
    order = if @has_orders and @pick(8) > 0 { some(u64(@pick(order_count))) } else { none }
    batch = Batch { order, style: @pick(@model.styles.size), cloth: cloths[@pick(cloths.size)] }
    if @model.may_cut(batch) or @pick(30) == 0 { return batch }
  }
}

pub fn Shift.add_bundle(edit self, tag: u64, batch: Batch, part: u32, count: u32) {
  Batch { order, style, cloth } = batch
  ticket = Ticket { tag, style, part, cloth, count, order }
  if @model.piles.has(tag) {
    expect @floor.add_bundle(ticket) fails :tag_in_use
    return
  }

  if not @model.may_cut(batch) {
    expect @floor.add_bundle(ticket) fails :unknown_order | :wrong_style | :unknown_size
    return
  }

  @floor.add_bundle(ticket)
  @model.add(tag, batch, part, count)
}

pub fn Shift.give_bundle(edit self, tag: u64, order: u64?) {
  if @model.refusal_to_give(tag, order) is some(reason) {
    expect @floor.give_bundle(tag, order) fails same and same == reason
    return
  }

  @floor.give_bundle(tag, order)
  @model.give(tag, order)
}

pub fn Shift.pick_order(edit self) -> u64? {
  if @pick(4) > 0 { u64(@pick(order_count)) } else { none }
}

pub fn Shift.dispatch(edit self) {
  stalled = @floor.stalled()
  moves = @floor.dispatch()
  expect not stalled.any(stall => moves.any(move => move.tag == stall.tag))
  expect_right_moves(@model, moves)
  for move in moves {
    expect @model.piles[move.tag].place is :on_loop
      and @model.can_sew(move.station, @model.piles[move.tag])
    @model.piles[move.tag].place = :incoming(move.station)
  }
}

pub fn Shift.arrive(edit self, tag: u64) {
  if @model.piles[tag].place is not :incoming(station) { return }
  @floor.arrive(tag, station)
  @model.piles[tag].place = :waiting(station)
}

// Tells the conveyor what to take back, which it may be slow to do.
pub fn Shift.recall(edit self) -> List<u64> {
  tags = @floor.recalls()
  expect_right_recalls(@model, tags)
  for tag in tags { @model.piles[tag].is_recalled = true }
  tags
}

pub fn Shift.withdraw(edit self, tag: u64) {
  @floor.withdraw(tag)
  @model.leave(tag)
}

pub fn Shift.scrap(edit self, tag: u64) {
  count = 1 + @pick(@model.piles[tag].count)
  @floor.scrap(tag, count)
  @model.scrap(tag, count)
}

pub fn Shift.fail_inspection(edit self, tag: u64) {
  fault = Fault {
    step: @pick(@model.styles[@model.piles[tag].style].size),
    count: 1 + @pick(@model.piles[tag].count),
  }

  if not @model.piles[tag].done.has(fault.step) {
    expect @floor.fail_inspection(tag, [fault]) fails :not_sewn_yet
    return
  }

  @floor.fail_inspection(tag, [fault])
  @model.piles[tag].faulty[fault.step] = fault.count
  @model.leave(tag)
}

pub fn Shift.clear_fault(edit self, tag: u64) {
  step = @pick(@model.styles[@model.piles[tag].style].size)
  if @model.piles[tag].faulty.swap_remove(step) is none {
    expect @floor.clear_fault(tag, step) fails :no_such_fault
    return
  }

  @floor.clear_fault(tag, step)
  @model.leave(tag)
}

// Reports whatever it's given, and returns whether that was allowed.
pub fn Shift.start(edit self, station: u32, tags: List<u64>) -> Bool {
  if not @model.may_sew(station, tags) {
    _ = @floor.finish(station, tags) catch reason {
      expect @floor.start(station, tags) fails same and same == reason
      return false
    }

    panic("they may not be sewn")
  }

  if not @model.in_hand(station).is_empty() {
    expect @floor.start(station, tags) fails :job_in_hand
    return false
  }

  @floor.start(station, tags)
  @model.start(station, tags)
  true
}

// Reports whatever it's given, and returns whether that was allowed.
pub fn Shift.finish(edit self, station: u32, tags: List<u64>) -> Bool {
  if not @model.may_sew(station, tags) {
    expect @floor.finish(station, tags) fails _
    return false
  }

  piles = tags.map(tag => @model.piles[tag])
  made = @model.sew(station, tags)
  sewn = @floor.finish(station, tags)
  expect sewn.count == made.count and tags.has(sewn.tag) and not @model.piles.has(sewn.tag)

  // The work goes on under the smallest bundle's tag, or in a tie the main part's or the oldest's.
  ranks = piles.map(pile => (pile.count, pile.part != made.part, pile.age))
  expect tags.find(sewn.tag).map(at => ranks[at]) == ranks.min()
  expect sewn.is_finished == @model.is_finished(made)
  expect if sewn.is_finished { made.parts.size == part_count and made.faulty.is_empty() }
  @model.put_out(sewn.tag, made)
  true
}

// Does all that the library asks for, once. Returns whether anything was started, sewn or moved.
pub fn Shift.follow_advice(edit self) -> Bool {
  before = copy @model.piles
  for tag in @recall() { @withdraw(tag) }
  @dispatch()
  for tag in @model.piles.keys() { @arrive(tag) }
  for station in @model.seats.keys() {
    var started = @model.in_hand(station)
    @rng.shuffle(edit started)
    expect started.is_empty() or @finish(station, started)

    // Reporting a start is optional.
    tags = @floor.next_job(station)
    if tags.is_empty() { continue }
    expect if @pick(2) == 0 { @start(station, tags) } else { @finish(station, tags) }
  }

  @model.piles != before
}

// Following suggestions has to come to an end, or operators would be sent back and forth.
pub fn Shift.follow_suggestions(edit self) -> Bool {
  for moves in 0..100 {
    expect_no_pull_from_jobs_put_down(@floor, @model)
    for limit in [0, @pick(100)] {
      expect @floor.suggest_move(limit) == suggestion_for(@model, peek_at_recalls(@floor), limit)
    }

    suggestion = @floor.suggest_move(0) else return moves > 0
    expect_real_delay(@model, suggestion)
    expect_idle_doubles_to_be_used(@floor, @model, suggestion)
    expect_possible(@model, suggestion)
    if suggestion.replaces is some(other) {
      @floor.unseat(other)
      @model.vacate(other)
    }

    @seat(suggestion.operator, suggestion.station)
    var later = copy self
    for tag in later.recall() { later.withdraw(tag) }
    expect_work_for_helper(later.model, suggestion)
  }

  panic("the suggestions go around in circles")
}

// Cuts what the library lists, under tags that no other bundle has had.
pub fn Shift.recut(edit self, order: u64) {
  for it in @floor.recuts(order) {
    cloth = Cloth { size: it.size, lot: it.lot else 1 }
    batch = Batch { order, style: @model.orders[order].style, cloth }
    @add_bundle(u64(tag_count + @model.cut), batch, it.part, it.count)
  }
}
