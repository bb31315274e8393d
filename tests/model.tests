// Runs random shifts, and follows the cloth in a plain model that uses none of the library's logic.

import random
import ../sewing { Floor, Ticket }
import ../src/balance { Suggestion }
import ../src/bundle { Cloth, Fault }
import ../src/conveyor { Place }
import ../src/crew { Presence }
import ../src/orders { Quantity }
import ../src/refusal { Refusal }
import ../src/style { Operation }
import ./cutting { expect_just_enough, progress_for, recuts_for }
import ./plan {
  expect_no_needless_wait, expect_no_silent_stall, expect_real_delay, expect_right_job,
  expect_right_moves, expect_right_recalls, expect_work_for_helper, is_put_down, stall_for,
  suggestion_for,
}

// There are few of each thing, so that they often meet.
const style_count = 3
pub const part_count = 4
const skill_count = 3
const station_count = 4
const operator_count = 4
const order_count = 3
const tag_count = 40
const cloths = [Cloth { size: 1, lot: 1 }, Cloth { size: 1, lot: 2 }, Cloth { size: 2, lot: 1 }]

pub data Pile {
  style: u32,
  cloth: Cloth,
  order: u64?,
  // The cut parts that have been sewn together in each item.
  parts: Set<u32>,
  // The one that it's known as.
  part: u32,
  count: u32,
  // How many pieces had been cut before its oldest part.
  age: Int,
  // Who last did each operation.
  done: Map<Int, u32> = Map(),
  // How many items were reported for each operation that has to be redone.
  faulty: Map<Int, u32> = Map(),
  place: Place = :on_loop,
  // If it's in hand, who started it.
  starter: Starter? = none,
  // Whether the conveyor has been told to take it from the station that it's at.
  is_recalled: Bool = false,
}

pub data Starter { operator: u32, pace: Int }

pub data Seat { capacity: u32, machine: List<u32>, operator: u32? = none }

pub data Booking { style: u32, due: Int, wanted: Map<u32, u32> = Map() }

// Pieces of one batch may go into one garment.
pub data Batch { order: u64?, style: u32, cloth: Cloth }

pub fn Pile.batch(self) -> Batch { Batch { order: @order, style: @style, cloth: @cloth } }

pub data Shift {
  floor: Floor,
  rng: random.Rng,
  styles: List<List<Operation>> = [],
  piles: Map<u64, Pile> = Map(),
  seats: Map<u32, Seat> = Map(),
  // By operator and skill.
  paces: Map<(u32, u32), u32> = Map(),
  absent: Map<u32, Presence> = Map(),
  // Some shifts never report an order.
  has_orders: Bool = false,
  orders: Map<u64, Booking> = Map(),
  // For each batch and part, the pieces that were cut or given to it, and not scrapped or given
  // away.
  good: Map<(Batch, u32), Int> = Map(),
  garments: Map<Batch, Int> = Map(),
  cut: Int = 0,
  scrapped: Int = 0,
}

fn Shift.pick(edit self, n: Int) -> u32 { u32(@rng.below(n)) }

// Makes up a style, which joins its parts two or three at a time.
fn Shift.invent_style(edit self) -> List<Operation> {
  var operations = List<Operation>(), loose = List.filled_by(part_count, part => u32(part))
  while loose.size > 1 or @pick(2) == 0 {
    @rng.shuffle(edit loose)
    parts = copy loose.first_items(1 + @pick(3))
    loose.remove_range(1, parts.size)
    operations.push(Operation { skill: @pick(skill_count), seconds: @pick(9), parts })
  }

  operations
}

// Style 1 has the operations of style 0, so that only its number tells their parts apart.
fn Shift.new(seed: u64) -> Shift {
  var shift = Shift { floor: Floor(), rng: random.new(seed) }
  for style in 0..1 + shift.pick(style_count) {
    operations = if style == 1 { copy shift.styles[0] } else { shift.invent_style() }
    shift.floor.add_style(u32(style), operations)
    shift.styles.push(operations)
  }

  for station in 0..station_count { shift.set_station(u32(station), 4, [0, 1, 2]) }
  for operator in 0..operator_count {
    for skill in 0..skill_count {
      shift.set_skill(u32(operator), u32(skill), shift.pick(4) * 50)
    }

    if operator > 0 { shift.seat(u32(operator), u32(operator)) }
  }

  shift.has_orders = shift.pick(3) > 0
  for order in 0..order_count { shift.set_order(u64(order)) }
  shift
}

pub fn Shift.due(self, pile: Pile) -> Int? {
  operations = @styles[pile.style]
  pile.faulty.keys().min() else List.filled_by(operations.size, step => step).find_where(step => {
    not pile.done.has(step) and operations[step].parts.any(part => pile.parts.has(part))
  })
}

pub fn Shift.operation(self, pile: Pile) -> read Operation {
  @styles[pile.style][@due(pile) else panic("finished piles leave")]
}

// Returns how fast a station would do a kind of work if its operator were working, or else 0.
pub fn Shift.skill_at(self, seat: Seat, skill: u32) -> Int {
  operator = seat.operator else return 0
  if seat.machine.has(skill) { @paces.get((operator, skill)) else 0 } else { 0 }
}

// Returns how fast a station does a kind of work now, or else 0.
pub fn Shift.pace_at(self, seat: Seat, skill: u32) -> Int {
  if seat.operator is some(operator) and @absent.has(operator) { 0 } else { @skill_at(seat, skill) }
}

pub fn Shift.can_sew(self, station: u32, pile: Pile) -> Bool {
  @pace_at(@seats[station], @operation(pile).skill) > 0
}

pub fn Shift.load(self, station: u32) -> Int {
  @piles.count((_, pile) => pile.place == :incoming(station) or pile.place == :waiting(station))
}

fn Shift.set_station(edit self, station: u32, capacity: u32, machine: List<u32>) {
  if capacity < @load(station) {
    expect @floor.set_station(station, capacity, machine) fails :over_capacity
    return
  }

  @floor.set_station(station, capacity, machine)
  @seats[station] = Seat { capacity, machine, operator: @seats.get(station)?.operator }
}

fn Shift.set_skill(edit self, operator: u32, skill: u32, pace: u32) {
  @floor.set_skill(operator, skill, pace)
  @paces[(operator, skill)] = pace
}

fn Shift.vacate(edit self, operator: u32) {
  for _, edit seat in @seats {
    if seat.operator == operator { seat.operator = none }
  }
}

fn Shift.seat(edit self, operator: u32, station: u32) {
  is_taken = @seats[station].operator is some(other) and other != operator
  if is_taken or @absent.get(operator) == :off_shift {
    expect @floor.seat(operator, station) fails _
    return
  }

  @floor.seat(operator, station)
  @vacate(operator)
  @seats[station].operator = operator
}

fn Shift.set_presence(edit self, operator: u32, presence: Presence) {
  @floor.set_presence(operator, presence)
  if presence is :working { @absent.swap_remove(operator) } else { @absent[operator] = presence }
  if presence is :off_shift { @vacate(operator) }
}

fn Shift.set_order(edit self, order: u64) {
  if not @has_orders { return }

  (style, due) = (@pick(@styles.size), Int(@pick(3)) - 1)
  quantities = List.filled_by(@pick(3), _ => Quantity { size: 1 + @pick(2), count: @pick(16) })
  if @orders.get(order) is some(known) and known.style != style {
    expect @floor.set_order(order, style, due, quantities) fails :wrong_style
  } else if quantities is [a, b] and a.size == b.size {
    expect @floor.set_order(order, style, due, quantities) fails :repeated_size
  } else {
    @floor.set_order(order, style, due, quantities)
    edit booking = @orders.get_or_insert(order, Booking { style, due })
    booking.due = due
    for quantity in quantities { booking.wanted[quantity.size] = quantity.count }
  }
}

fn Shift.close_order(edit self, order: u64) {
  if @orders.swap_remove(order) is none {
    expect @floor.close_order(order) fails :unknown_order
    return
  }

  @floor.close_order(order)
  for _, edit pile in @piles {
    if pile.order == order { pile.order = none }
  }

  for (batch, part) in @good.keys().filter(key => key.0.order == order) {
    pieces = @good.swap_remove((batch, part)) else panic("it's a key")
    @good.get_or_insert((Batch { ..batch, order: none }, part), 0) += pieces
  }

  for batch in @garments.keys().filter(it => it.order == order) {
    made = @garments.swap_remove(batch) else panic("it's a key")
    @garments.get_or_insert(Batch { ..batch, order: none }, 0) += made
  }
}

fn Shift.may_cut(self, batch: Batch) -> Bool {
  order = batch.order else return true
  @orders.get(order) is some(it) and it.style == batch.style and it.wanted.has(batch.cloth.size)
}

// Picks a few times, since most picks that name an order would be refused.
fn Shift.pick_batch(edit self) -> Batch {
  loop {
    order = if @has_orders and @pick(8) > 0 { some(u64(@pick(order_count))) } else { none }
    batch = Batch { order, style: @pick(@styles.size), cloth: cloths[@pick(cloths.size)] }
    if @may_cut(batch) or @pick(30) == 0 { return batch }
  }
}

fn Shift.add_bundle(edit self, tag: u64, batch: Batch, part: u32, count: u32) {
  Batch { order, style, cloth } = batch
  ticket = Ticket { tag, style, part, cloth, count, order }
  if @piles.has(tag) {
    expect @floor.add_bundle(ticket) fails :tag_in_use
    return
  }

  if not @may_cut(batch) {
    expect @floor.add_bundle(ticket) fails :unknown_order | :wrong_style | :unknown_size
    return
  }

  @floor.add_bundle(ticket)
  @piles[tag] = Pile { style, cloth, order, parts: Set.of([part]), part, count, age: @cut }
  @good.get_or_insert((batch, part), 0) += count
  @cut += count
}

fn Shift.give_bundle(edit self, tag: u64, order: u64?) {
  if @refusal_to_give(tag, order) is some(reason) {
    expect @floor.give_bundle(tag, order) fails same and same == reason
    return
  }

  @floor.give_bundle(tag, order)
  pile = @piles[tag]
  for part in pile.parts {
    @good[(pile.batch(), part)] -= pile.count
    @good.get_or_insert((Batch { ..pile.batch(), order }, part), 0) += pile.count
  }

  @piles[tag].order = order
}

fn Shift.refusal_to_give(self, tag: u64, order: u64?) -> Refusal? {
  pile = @piles.get(tag) else return :unknown_bundle
  if order is some(id) {
    booking = @orders.get(id) else return :unknown_order
    if booking.style != pile.style { return :wrong_style }
    if not booking.wanted.has(pile.cloth.size) { return :unknown_size }
  }

  // What's being sewn together has to stay of one order.
  mates = @piles.filter((other, it) => {
    other != tag and it.place == pile.place and it.starter is not none and pile.starter is not none
  })

  if mates.any((_, it) => it.order != order) { :job_in_hand } else { none }
}

fn Shift.pick_order(edit self) -> u64? {
  if @pick(4) > 0 { u64(@pick(order_count)) } else { none }
}

// Tries to give all of one order's bundles to another. Either may be none.
fn Shift.pass_on(edit self) {
  (from, to) = (@pick_order(), @pick_order())
  for tag in @piles.keys() {
    if @piles[tag].order == from { @give_bundle(tag, to) }
  }
}

fn Shift.dispatch(edit self) {
  stalled = @floor.stalled()
  moves = @floor.dispatch()
  expect not stalled.any(stall => moves.any(move => move.tag == stall.tag))
  expect_right_moves(self, moves)
  for move in moves {
    expect @piles[move.tag].place is :on_loop and @can_sew(move.station, @piles[move.tag])
    @piles[move.tag].place = :incoming(move.station)
  }
}

fn Shift.arrive(edit self, tag: u64) {
  if @piles[tag].place is not :incoming(station) { return }
  @floor.arrive(tag, station)
  @piles[tag].place = :waiting(station)
}

pub fn Shift.in_hand(self, station: u32) -> List<u64> {
  @piles.keys()
    .filter(tag => @piles[tag].place == :waiting(station) and @piles[tag].starter is not none)
}

// Returns an operator's seat, if its station has a job in hand.
pub fn Shift.busy_seat(self, operator: u32) -> Seat? {
  for station, seat in @seats {
    if seat.operator == operator and not @in_hand(station).is_empty() { return seat }
  }

  none
}

// Takes a pile from any station. If it was in hand, nothing there is now.
fn Shift.leave(edit self, tag: u64) {
  if @piles[tag].starter is not none and @piles[tag].place is :waiting(station) {
    for it in @in_hand(station) { @piles[it].starter = none }
  }

  @piles[tag].place = :on_loop
  @piles[tag].is_recalled = false
}

// Tells the conveyor what to take back, which it may be slow to do.
fn Shift.recall(edit self) -> List<u64> {
  tags = @floor.recalls()
  expect_right_recalls(self, tags)
  for tag in tags { @piles[tag].is_recalled = true }
  tags
}

// Returns what would be recalled, without telling the conveyor.
pub fn Shift.peek_at_recalls(self) -> List<u64> {
  var floor = copy @floor
  floor.recalls()
}

fn Shift.withdraw(edit self, tag: u64) {
  @floor.withdraw(tag)
  @leave(tag)
}

fn Shift.take_out(edit self, tag: u64, count: u32) {
  if count == @piles[tag].count { @leave(tag) }
  @piles[tag].count -= count
  if @piles[tag].count == 0 { @piles.swap_remove(tag) }
}

fn Shift.scrap(edit self, tag: u64) {
  pile = @piles[tag]
  count = 1 + @pick(pile.count)
  @floor.scrap(tag, count)
  for part in pile.parts { @good[(pile.batch(), part)] -= count }
  @scrapped += count * pile.parts.size
  @take_out(tag, count)
}

fn Shift.fail_inspection(edit self, tag: u64) {
  fault = Fault {
    step: @pick(@styles[@piles[tag].style].size),
    count: 1 + @pick(@piles[tag].count),
  }

  if not @piles[tag].done.has(fault.step) {
    expect @floor.fail_inspection(tag, [fault]) fails :not_sewn_yet
    return
  }

  @floor.fail_inspection(tag, [fault])
  @piles[tag].faulty[fault.step] = fault.count
  @leave(tag)
}

fn Shift.clear_fault(edit self, tag: u64) {
  step = @pick(@styles[@piles[tag].style].size)
  if @piles[tag].faulty.swap_remove(step) is none {
    expect @floor.clear_fault(tag, step) fails :no_such_fault
    return
  }

  @floor.clear_fault(tag, step)
  @leave(tag)
}

fn Shift.may_sew(self, station: u32, tags: [u64]) -> Bool {
  started = @in_hand(station)
  if tags.any(tag => started.has(tag)) { return tags.sorted() == started.sorted() }

  piles = tags.map(tag => @piles[tag])
  first = piles.first() else return false
  step = @due(first) else return false
  if not @can_sew(station, first) or piles.any(it => it.place != :waiting(station)) { return false }
  if piles.any(it => not it.faulty.is_empty()) { return piles.size == 1 }

  parts = @styles[first.style][step].parts
  piles.size == parts.size
    and piles.all(it => it.batch() == first.batch() and @due(it) == step)
    and parts.all(part => piles.any(it => it.parts.has(part)))
}

// Reports whatever it's given, and returns whether that was allowed.
fn Shift.start(edit self, station: u32, tags: List<u64>) -> Bool {
  if not @may_sew(station, tags) {
    _ = @floor.finish(station, tags) catch reason {
      expect @floor.start(station, tags) fails same and same == reason
      return false
    }

    panic("they may not be sewn")
  }

  if not @in_hand(station).is_empty() {
    expect @floor.start(station, tags) fails :job_in_hand
    return false
  }

  @floor.start(station, tags)
  seat = @seats[station]
  operator = seat.operator else panic("it may be sewn")
  starter = Starter { operator, pace: @pace_at(seat, @operation(@piles[tags[0]]).skill) }
  for tag in tags {
    @piles[tag] = Pile { ..@piles[tag], starter, is_recalled: false }
  }

  true
}

// Reports whatever it's given, and returns whether that was allowed.
fn Shift.finish(edit self, station: u32, tags: List<u64>) -> Bool {
  if not @may_sew(station, tags) {
    expect @floor.finish(station, tags) fails _
    return false
  }

  piles = tags.map(tag => @piles[tag])
  var made = Pile { ..piles[0], place: :on_loop, starter: none, is_recalled: false }
  step = @due(made) else panic("it may be sewn")
  if made.faulty.swap_remove(step) is none { made.part = @styles[made.style][step].parts[0] }
  for pile in piles {
    made.parts.add_all(pile.parts)
    for earlier, operator in pile.done { made.done[earlier] = operator }
    made.count = min(made.count, pile.count)
    made.age = min(made.age, pile.age)
  }

  made.done[step] =
    piles[0].starter?.operator else @seats[station].operator else panic("it may be sewn")

  for tag in tags {
    @leave(tag)
    @take_out(tag, made.count)
  }

  sewn = @floor.finish(station, tags)
  expect sewn.count == made.count and tags.has(sewn.tag) and not @piles.has(sewn.tag)

  // The work goes on under the smallest bundle's tag, or in a tie the main part's or the oldest's.
  ranks = piles.map(pile => (pile.count, pile.part != made.part, pile.age))
  expect tags.find(sewn.tag).map(at => ranks[at]) == ranks.min()
  expect sewn.is_finished == (made.done.size == @styles[made.style].size)
  if sewn.is_finished {
    expect made.parts.size == part_count and made.faulty.is_empty()
    @garments.get_or_insert(made.batch(), 0) += made.count
  } else {
    @piles[sewn.tag] = made
  }

  true
}

// Does all that the library asks for, once. Returns whether anything was started, sewn or moved.
fn Shift.follow_advice(edit self) -> Bool {
  before = copy @piles
  for tag in @recall() { @withdraw(tag) }
  @dispatch()
  for tag in @piles.keys() { @arrive(tag) }
  for station in @seats.keys() {
    var started = @in_hand(station)
    @rng.shuffle(edit started)
    expect started.is_empty() or @finish(station, started)

    // Reporting a start is optional.
    tags = @floor.next_job(station)
    if tags.is_empty() { continue }
    expect if @pick(2) == 0 { @start(station, tags) } else { @finish(station, tags) }
  }

  @piles != before
}

// A job that's been put down can't be helped, so the same queue is helped as if it weren't there.
fn Shift.expect_no_pull_from_jobs_put_down(self) {
  var without = copy @floor
  for tag, pile in @piles {
    if is_put_down(self, pile) { without.scrap(tag, pile.count) }
  }

  expect @floor.suggest_move(0).map(it => (it.skill, it.seconds_before))
    == without.suggest_move(0).map(it => (it.skill, it.seconds_before))
}

// Nobody is sent to a blocked station if one just like it is free, or taken from a job if someone
// just like them is idle. The doubles have the highest number, so they'd lose a tie.
fn Shift.expect_idle_doubles_to_be_used(self, suggestion: Suggestion) {
  double: u32 = 99
  if not @in_hand(suggestion.station).is_empty() {
    var floor = copy @floor
    floor.set_station(
      double,
      @seats[suggestion.station].capacity,
      @seats[suggestion.station].machine,
    )
    expect floor.suggest_move(0) is some(it) and it.station != suggestion.station
  }

  if @busy_seat(suggestion.operator) is some(seat) {
    var floor = copy @floor
    floor.set_station(double, seat.capacity, seat.machine)
    for (operator, skill), pace in @paces {
      if operator == suggestion.operator { floor.set_skill(double, skill, pace) }
    }

    floor.seat(double, double)
    expect floor.suggest_move(0)?.operator != suggestion.operator
  }
}

// Following suggestions has to come to an end, or operators would be sent back and forth.
fn Shift.follow_suggestions(edit self) -> Bool {
  for moves in 0..100 {
    @expect_no_pull_from_jobs_put_down()
    for limit in [0, @pick(100)] {
      expect @floor.suggest_move(limit) == suggestion_for(self, limit)
    }

    suggestion = @floor.suggest_move(0) else return moves > 0
    expect_real_delay(self, suggestion)
    @expect_idle_doubles_to_be_used(suggestion)
    expect @seats[suggestion.station].operator == suggestion.replaces
    expect not @absent.has(suggestion.operator)
    expect @paces[(suggestion.operator, suggestion.skill)] > 0
    expect @seats[suggestion.station].machine.has(suggestion.skill)
    if suggestion.replaces is some(other) {
      @floor.unseat(other)
      @vacate(other)
    }

    @seat(suggestion.operator, suggestion.station)
    var later = copy self
    for tag in later.recall() { later.withdraw(tag) }
    expect_work_for_helper(later, suggestion)
  }

  panic("the suggestions go around in circles")
}

// Gets the stations sewing and then has an operator walk away, since suggestions are otherwise
// seldom asked for in mid-job.
fn Shift.interrupt(edit self, operator: u32) {
  @dispatch()
  for tag in @piles.keys() { @arrive(tag) }
  for station in @seats.keys() { _ = @start(station, @floor.next_job(station)) }
  @floor.unseat(operator)
  @vacate(operator)
  _ = @follow_suggestions()
}

// Cuts each part of one batch, since bundles that are cut one by one seldom make a set.
fn Shift.cut_garment(edit self) {
  batch = @pick_batch()
  for part in 0..part_count {
    @add_bundle(u64(@pick(tag_count)), batch, u32(part), 1 + @pick(4))
  }
}

// Cuts what the library lists, under tags that no other bundle has had.
fn Shift.recut(edit self, order: u64) {
  for it in @floor.recuts(order) {
    cloth = Cloth { size: it.size, lot: it.lot else 1 }
    batch = Batch { order, style: @orders[order].style, cloth }
    @add_bundle(u64(tag_count + @cut), batch, it.part, it.count)
  }
}

fn Shift.do_something(edit self) {
  tag = u64(@pick(tag_count))
  station = @pick(station_count)
  operator = @pick(operator_count)
  here = @piles.filter_map((it, pile) => if pile.place == :waiting(station) { it } else { none })
  match @pick(if @has_orders { 33 } else { 28 }) {
    0..=3 => @add_bundle(tag, @pick_batch(), @pick(part_count), 1 + @pick(4))
    4 => @cut_garment()
    5 | 6 => _ = @follow_advice()
    7 => @dispatch()
    8 => for it in @piles.keys() {
      if @pick(3) > 0 { @arrive(it) }
    }
    9 | 10 if here.size > 0 =>
      _ = @finish(station, List.filled_by(@pick(4), _ => here[@pick(here.size)]))
    11 if @piles.has(tag) => _ = @finish(station, [tag])
    12 if @piles.has(tag) => @scrap(tag)
    13 if @piles.has(tag) => @fail_inspection(tag)
    20 => for it in @piles.keys() {
      if @pick(4) == 0 { @fail_inspection(it) }
    }
    14 if @piles.has(tag) => @withdraw(tag)
    15 => @set_presence(
      operator,
      [Presence.working, :working, :working, :on_break, :off_shift][@pick(5)],
    )
    16 => @seat(operator, station)
    17 => @set_skill(operator, @pick(skill_count), @pick(4) * 50)
    18 => @set_station(station, @pick(7), [@pick(skill_count), @pick(skill_count)])
    19 => @interrupt(operator)
    21 if here.size > 0 =>
      _ = @start(station, List.filled_by(@pick(4), _ => here[@pick(here.size)]))
    22 => _ = @start(station, @floor.next_job(station).reversed())
    23 => _ = @finish(station, @in_hand(station))
    24 => for it in @piles.keys() { @clear_fault(it) }
    25 | 26 => _ = @recall()
    27 => for it in @recall() {
      if @pick(2) == 0 { @withdraw(it) }
    }
    29 if @pick(3) == 0 => @close_order(u64(@pick(order_count)))
    28 | 29 => @set_order(u64(@pick(order_count)))
    30 => @give_bundle(tag, @pick_order())
    31 => for it in @piles.keys() {
      if @piles[it].place is not :on_loop and @pick(3) == 0 { @give_bundle(it, @pick_order()) }
    }
    32 => @pass_on()
    else => _ = @follow_suggestions()
  }
}

fn Shift.expect_agreement(self) {
  expect @floor.tags() == @piles.keys().sorted()
  for tag, pile in @piles {
    status = @floor.status(tag) else panic("its tag is listed")
    expect status.place == pile.place and status.step == @due(pile)
    Pile { style, part, cloth, count, order, .. } = pile
    expect status.ticket == Ticket { tag, style, part, cloth, count, order }
    expect status.is_repair == not pile.faulty.is_empty()
    expect status.is_in_hand == (pile.starter is not none)
  }

  recalled = @peek_at_recalls()
  expect_right_recalls(self, recalled)
  for station, seat in @seats {
    expect @load(station) <= seat.capacity
    job = @floor.next_job(station)
    expect_right_job(self, station, job)
    expect_no_needless_wait(self, station, job, recalled)
  }

  expect @floor.stalled() == @piles.keys().sorted().filter_map(tag => stall_for(self, tag))

  for order, _ in @orders {
    expect @floor.progress(order) == progress_for(self, order)
    recuts = @floor.recuts(order)
    expect recuts == recuts_for(self, order)
    expect_just_enough(self, order, recuts, any_lot: u64(@cut % 3))
  }

  tally = @floor.tally()
  expect tally.cut == @cut and tally.scrapped == @scrapped
  expect tally.finished == @garments.values().sum() * part_count
  expect tally.in_progress == @piles.values().sum(pile => pile.count * pile.parts.size)
}

test "the floor agrees with the model, and never jams" (seed: u64) {
  set_time_limit(120s)
  var shift = Shift(seed)
  for _ in 0..200 {
    shift.do_something()
    shift.expect_agreement()
  }

  // If the breaks ended and nobody moved, all work would be done but what's listed as stalled.
  var settled = copy shift
  for operator, presence in shift.absent {
    if presence is :on_break { settled.set_presence(operator, :working) }
  }

  while settled.follow_advice() {}
  expect_no_silent_stall(settled, settled.floor.stalled())

  // However the shift went, one able operator can clear the floor. The others stay as they are.
  shift.set_station(9, 3, [0, 1, 2])
  for skill in 0..skill_count { shift.set_skill(9, u32(skill), 100) }
  while shift.follow_advice() or shift.follow_suggestions() { shift.expect_agreement() }

  // Every garment that had all of its parts is finished, and the spare parts are out of the way.
  for (batch, _) in shift.good.keys() {
    pieces = List.filled_by(part_count, part => shift.good.get((batch, u32(part))) else 0)
    expect (shift.garments.get(batch) else 0) == pieces.min()
  }

  expect shift.piles.all((_, pile) => pile.place is :on_loop)

  // Once the recuts are sewn too, each order has had all that it wants.
  for order in shift.orders.keys() { shift.recut(order) }
  while shift.follow_advice() or shift.follow_suggestions() {}
  shift.expect_agreement()
  for order, _ in shift.orders {
    expect progress_for(shift, order).all(line => line.finished >= line.wanted)
  }
}
