// Routes bundles of cut cloth between the sewing stations of a garment floor. The caller keeps the
// scanners, the conveyor and the clock. It reports what happens, and asks where bundles go next.

import ./src/balance { Suggestion, suggest_move }
import ./src/bundle { Bundle, Cloth, Count, Fault, reported_count, sew_or_repair }
import ./src/conveyor {
  Conveyor, InHand, Place, Tag, are_distinct, are_released, are_waiting, tags_make_job,
}
import ./src/crew { Crew, OperatorId, Percent, Presence, StationId, Worker }
import ./src/finishing {
  Sewn, are_alike, have_every_part, lack_only_next_step, restate_by_tags, smallest_input,
}
import ./src/orders {
  Order, OrderId, Orders, Quantity, check_order, credit_order, has_gained, may_be_for,
}
import ./src/progress { Progress, Stock, find_progress, is_progress, is_stock, take_stock }
import ./src/recalls { find_recalls, has_job_at }
import ./src/recuts { Recut, are_just_enough, find_recuts }
import ./src/refusal { Refusal }
import ./src/routing { Move, moves_carry_whole_jobs, can_sew, can_start, next_job, plan_moves }
import ./src/stalls { Stall, find_stalled, reason_for }
import ./src/style { Operation, Part, Skill, Style, StyleId }

// All that the library knows about one garment floor.
//
// The `every method` claims below are proved, though Stet's C header lists them as "not proved". It
// does that for any claim of this form, which is proved for each call and not for the type. A
// release fails if a call breaks one, and `stet prove --list-claims -v` shows each one's verdict.
pub type Floor {
  styles: Map<StyleId, Frozen<Style>> = Map(),
  orders: Orders = Map(),
  crew: Crew = Crew(),
  conveyor: Conveyor = Conveyor(),
  bundles_cut: Size = 0,
  pieces_cut: Size = 0,
  pieces_finished: Size = 0,
  pieces_scrapped: Size = 0,
}
  // **Accounting.**
  claim @pieces_cut == @conveyor.pieces() + @pieces_finished + @pieces_scrapped
  // **Matching.** A style's number stands for one list of operations, in each of its bundles.
  claim every id, style in @styles { style.id == id }
  claim every _, carrier in @conveyor.carriers {
    @styles.get(carrier.bundle.style.id) == carrier.bundle.style
  }
  // **Orders.** A bundle's order is open, is for its style and lists its size.
  claim every _, order in @orders { @styles.has(order.style) }
  claim every _, it in @conveyor.carriers {
    may_be_for(@orders, it.bundle.order, it.bundle.style.id, it.bundle.cloth.size)
  }
  claim every method except [set_order, close_order, finish] { identical(@orders, old @orders) }
  // **Accounting.** Each total is changed by just one call.
  claim every method except [add_bundle] { @pieces_cut == old @pieces_cut }
  claim every method except [scrap] { @pieces_scrapped == old @pieces_scrapped }
  claim every method except [finish] { @pieces_finished == old @pieces_finished }
  // The calls that are listed say which bundles they change. No other changes any.
  claim every method except [
    add_bundle,
    finish,
    fail_inspection,
    clear_fault,
    scrap,
    close_order,
    give_bundle,
  ] { @conveyor.keeps_bundles(old @conveyor, []) }
  // **No skipping.** Only `finish` records an operation or a repair, and only `clear_fault` calls a
  // repair off. Only `close_order` and `give_bundle` change a bundle's order.
  claim every method except [add_bundle, finish, clear_fault, close_order, give_bundle] {
    @conveyor.has_no_new_work(old @conveyor)
  }
  // A style keeps the operations that it was added with.
  claim every method {
    every id, style in old @styles { @styles.get(id) == style }
  }
  // **Capacity.** The conveyor keeps to it, and only the caller changes it.
  claim every method except [set_station] {
    every station: StationId {
      @conveyor.capacity(station) == (old @conveyor).capacity(station)
    }
  }
  // A place is only freed by a report that its bundle has left.
  claim every method except [finish, fail_inspection, clear_fault, withdraw, scrap] {
    @conveyor.keeps_places(old @conveyor, [])
  }
  // A bundle only gets a place from `dispatch`, and has only arrived once it's been scanned.
  claim every method except [dispatch, arrive] { @conveyor.has_no_new_places(old @conveyor) }
  // **In hand.** Only `start` puts a job in hand, and only the loss of a bundle ends that.
  claim every method except [start] { @conveyor.keeps_jobs(old @conveyor) }
  // **Recalls.** Only `recalls` makes one, and it stands until its bundle leaves or is started.
  claim every method except [recalls] { @conveyor.keeps_recalls(old @conveyor) }
  // **Skill.** Only a report about the crew changes it.
  claim every method except [set_station, set_skill, seat, unseat, set_presence] {
    identical(@crew, old @crew)
  }
  // **Refusals.** A refused call changes nothing.
  claim every method {
    if fails { identical(self, old self) }
  }

export fn Floor.new() -> Floor { Floor {} }

// Says what a refusal means. The text is constant, and has no zero byte after it.
export fn explain(refusal: Refusal) -> Str { refusal.message }

// Adds a style, with its operations in order. Following them has to make one garment.
export fn Floor.add_style(edit self, style: StyleId, operations: [Operation]) fails Refusal {
  claim if succeeds { @styles[style].operations == operations }

  if @styles.has(style) { fail :style_exists }
  @styles[style] = Frozen.of(Style(style, operations))
}

// Adds a station or changes one. `capacity` is how many bundles it holds, including those that are
// being sewn, and `machine` is the kinds of work that its machine can do.
export fn Floor.set_station(edit self, station: StationId, capacity: u32, machine: [Skill])
    fails Refusal {
  claim every id: StationId {
    @conveyor.capacity(id)
      == if succeeds and id == station { some(capacity) } else { (old @conveyor).capacity(id) }
  }

  claim every id: StationId {
    @crew.operator_at(id) == (old @crew).operator_at(id) and every skill: Skill {
      @crew.has_machine(id, skill)
        == if succeeds and id == station {
          machine.has(skill)
        } else {
          (old @crew).has_machine(id, skill)
        }
    }
  }

  claim identical(@crew.operators, old @crew.operators)

  @conveyor.set_capacity(station, capacity)
  @crew.set_machine(station, machine)
}

// Sets how fast an operator does a kind of work. A new operator is working, and has no station.
export fn Floor.set_skill(edit self, operator: OperatorId, skill: Skill, pace: Percent) {
  claim every id: OperatorId {
    @crew.presence(id) == (old @crew).presence(id) and every kind: Skill {
      @crew.pace(id, kind)
        == if id == operator and kind == skill { pace } else { (old @crew).pace(id, kind) }
    }
  }

  claim identical(@crew.stations, old @crew.stations)

  @crew.set_skill(operator, skill, pace)
}

// Moves an operator to an empty station, from any other that they're at.
export fn Floor.seat(edit self, operator: OperatorId, station: StationId) fails Refusal {
  claim if succeeds { @crew.has_moved(old @crew, operator, station) }
  claim identical(@crew.operators, old @crew.operators)

  @crew.seat(operator, station)
}

// Empties an operator's station, if they have one. They can still be suggested for another.
export fn Floor.unseat(edit self, operator: OperatorId) fails Refusal {
  claim if succeeds { @crew.has_moved(old @crew, operator, none) }
  claim identical(@crew.operators, old @crew.operators)

  @crew.unseat(operator)
}

// Reports the start or end of a break or a shift. Going off shift empties the operator's station.
export fn Floor.set_presence(edit self, operator: OperatorId, presence: Presence) fails Refusal {
  claim every id: OperatorId {
    @crew.presence(id)
        == if succeeds and id == operator { presence } else { (old @crew).presence(id) }
      and every skill: Skill { @crew.pace(id, skill) == (old @crew).pace(id, skill) }
  }

  claim if succeeds and presence is :off_shift {
    @crew.has_moved(old @crew, operator, none)
  } else {
    identical(@crew.stations, old @crew.stations)
  }

  @crew.set_presence(operator, presence)
}

// Adds an order, or changes its due time and the quantities of the sizes that are named. It keeps
// its other sizes and its progress. `due_time` is on your own clock, and smaller is sooner.
export fn Floor.set_order(
  edit self,
  order: OrderId,
  style: StyleId,
  due_time: Int,
  quantities: [Quantity],
) fails Refusal {
  spec was = (old @orders).get(order) else Order { style, due_time }

  claim succeeds
    == (@styles.has(style) and style == was.style and quantities.all_distinct(it => it.size))

  claim if succeeds {
    @orders.get(order) is some(now)
      and identical(now, Order { ..was, due_time, wanted: now.wanted })
      and now.wants(quantities, was.wanted)
  }

  claim every other: OrderId {
    other == order or identical(@orders.get(other), (old @orders).get(other))
  }

  if not @styles.has(style) { fail :unknown_style }
  @orders[order] =
    (@orders.get(order) else Order { style, due_time }).revised(style, due_time, quantities)
}

// Closes an order, finished or not, which frees its number. Its bundles stay where they are, with
// no order, and a job in hand stays in hand.
export fn Floor.close_order(edit self, order: OrderId) fails Refusal {
  claim succeeds == (old @orders).has(order)
  claim not @orders.has(order) and are_released(@conveyor.carriers, (old @conveyor).carriers, order)
  claim every other: OrderId {
    other == order or identical(@orders.get(other), (old @orders).get(other))
  }

  if not @orders.has(order) { fail :unknown_order }
  @conveyor.release(order)
  @orders.swap_remove(order)
}

// What the cutting room says about a bundle.
pub data Ticket {
  tag: Tag,
  style: StyleId,
  part: Part,
  cloth: Cloth,
  count: u32,
  // The order that it's for, if any.
  order: OrderId? = none,
}

// Reports that a bundle from the cutting room was scanned onto the loop.
export fn Floor.add_bundle(edit self, ticket: Ticket) fails Refusal {
  claim succeeds
    == (ticket.count > 0
      and not (old @conveyor).carriers.has(ticket.tag)
      and may_be_for(@orders, ticket.order, ticket.style, ticket.cloth.size)
      and @styles.get(ticket.style) is some(known)
      and any operation in known.operations { operation.parts.has(ticket.part) })

  claim if succeeds { @pieces_cut == old @pieces_cut + ticket.count }
  claim @conveyor.keeps_bundles(old @conveyor, [ticket.tag])

  claim every tag, carrier in @conveyor.carriers {
    (succeeds and tag == ticket.tag) or (old @conveyor).had_already(tag, carrier.bundle)
  }

  claim if succeeds {
    @conveyor.carriers.get(ticket.tag) is some(carrier)
      and carrier.bundle.cloth == ticket.cloth
      and carrier.bundle.order == ticket.order
      and carrier.bundle.style == @styles[ticket.style]
      and carrier.bundle.style.id == ticket.style
      and carrier.bundle.part == ticket.part
      and carrier.bundle.count == ticket.count
      and carrier.place is :on_loop
      and every sewer in carrier.bundle.sewn_by { sewer is none }
  }

  if @conveyor.carriers.has(ticket.tag) { fail :tag_in_use }
  style = @styles.get(ticket.style) else fail :unknown_style
  count = Count.of(ticket.count) else fail :no_pieces
  check_order(@orders, ticket.order, ticket.style, ticket.cloth.size)

  bundle = Bundle.cut(style, ticket.cloth, ticket.part, count, @bundles_cut, ticket.order)
  @conveyor.add(ticket.tag, bundle)
  @bundles_cut += 1
  @pieces_cut += count
}

// Gives a whole bundle to an order, or to none, as if it had been cut for that. It stays where it
// is, and nothing else changes. While it's in hand with others for a join, a change of order is
// refused as `job_in_hand`, so finish that job or withdraw one of its bundles first.
export fn Floor.give_bundle(edit self, tag: Tag, order: OrderId?) fails Refusal {
  spec before = old @conveyor

  claim succeeds
    == (before.carriers.get(tag) is some(was)
      and may_be_for(@orders, order, was.bundle.style.id, was.bundle.cloth.size)
      and (was.bundle.order == order or not before.is_being_joined(tag)))

  // That bundle's order is all that changes, so the tally and the finished garments stay.
  claim if succeeds { @conveyor.has_given(before, tag, order) }
  claim identical(self, Floor { ..old self, conveyor: @conveyor })
  claim if succeeds and before.carriers[tag].bundle.order == order { identical(self, old self) }

  // **In hand.** It never leaves a station with a job that it can't finish.
  claim every station, job in before.in_hand {
    @conveyor.in_hand.get(station) == job and tags_make_job(@conveyor.carriers, job.tags)
  }

  carrier = @conveyor.carriers.get(tag) else fail :unknown_bundle
  check_order(@orders, order, carrier.bundle.style.id, carrier.bundle.cloth.size)
  @conveyor.give(tag, order)
}

// Picks stations for the bundles on the loop, and returns the moves that the conveyor has to make.
// Each bundle holds a place at its station from now on. Call it after any report.
export fn Floor.dispatch(edit self) -> List<Move> {
  spec before = old @conveyor

  // **Capacity.** Every move that the caller is told to make counts against its station.
  claim every move in result { @conveyor.place(move.tag) == :incoming(move.station) }

  // A bundle that holds a place already keeps it.
  claim every tag: Tag {
    before.place(tag) == :on_loop or @conveyor.place(tag) == before.place(tag)
  }

  // Every bundle that it makes incoming is in the moves, once, and was on the loop.
  claim every tag: Tag {
    @conveyor.place(tag) == before.place(tag) or any move in result { move.tag == tag }
  }

  claim result.all_distinct(move => move.tag)
  claim every move in result { before.place(move.tag) == :on_loop }

  // **Skill.** Each goes to a station whose machine and working operator can do its operation.
  claim every move in result { can_sew(@crew, before, move.station, move.tag) }

  // **Matching.** A join's parts go as a whole set of one order, style, size and lot, to one
  // station.
  claim moves_carry_whole_jobs(before, result)

  moves = plan_moves(@crew, @conveyor, @orders)
  for move in moves {
    if not @conveyor.send(move.tag, move.station) { panic("a plan only uses free places") }
  }

  moves
}

// Reports a bundle's scan at a station. If that's refused, the conveyor has to pass it by.
export fn Floor.arrive(edit self, tag: Tag, station: StationId) fails Refusal {
  spec place = (old @conveyor).place(tag)
  claim succeeds == (place == :incoming(station) or place == :waiting(station))
  claim if succeeds { @conveyor.place(tag) == :waiting(station) }
  claim every other: Tag {
    other == tag or @conveyor.place(other) == (old @conveyor).place(other)
  }

  @conveyor.arrive(tag, station)
}

// Returns the tags of the bundles that a station should sew next, in the order of the operation's
// parts, or no tags if there's nothing that it should start. Parts are matched largest first,
// including those on their way, so one may wait for a match of a count that hasn't arrived. A job
// in hand is left out, and so is a recalled bundle. This is advice, and reserves nothing.
export fn Floor.next_job(self, station: StationId) -> List<Tag> fails Refusal {
  claim fails == not @crew.stations.has(station)
  claim if succeeds and result.size > 0 { can_start(@crew, @conveyor, station, result) }
  claim if succeeds {
    every tag in result { not @conveyor.recalled.has(tag) }
  }

  if not @crew.stations.has(station) { fail :unknown_station }
  next_job(@crew, @conveyor, @orders, station)?.tags else []
}

// Whether a station may report these bundles as sewn. They have to be its job in hand, or else a
// job that has none of those bundles and that its machine and working operator can do.
spec fn Floor.may_finish(self, station: StationId, tags: [Tag]) -> Bool {
  opaque

  are_distinct(tags)
    and are_waiting(@conveyor.carriers, station, tags)
    and if @conveyor.in_hand.get(station) is some(job) and any tag in tags { job.tags.has(tag) } {
      tags.size == job.tags.size and every tag: Tag { tags.has(tag) == job.tags.has(tag) }
    } else {
      tags_make_job(@conveyor.carriers, tags) and can_sew(@crew, @conveyor, station, tags[0])
    }
}

// Returns who would be on record for sewing these bundles, or else why they can't be sewn.
fn Floor.sewer_for(self, station: StationId, tags: [Tag], inputs: [Bundle]) -> Worker
    fails Refusal {
  proved require are_distinct(tags), are_waiting(@conveyor.carriers, station, tags)
  proved require inputs.size == tags.size
  proved require tags.size == 0 or identical(inputs[0], @conveyor.carriers[tags[0]].bundle)
  claim @may_finish(station, tags) == (succeeds and tags_make_job(@conveyor.carriers, tags))
  claim if succeeds {
    tags.size > 0
      and if @conveyor.is_in_hand(tags[0]) {
        @conveyor.in_hand.get(station)?.starter == result
      } else {
        @crew.can_do(station, inputs[0].operation().skill)
          and @crew.operator_at(station) == result.operator
      }
  }

  first = inputs.first() else fail :wrong_parts
  if @conveyor.starter_of(station, tags) is some(starter) { return starter }
  @crew.worker(station, first.operation().skill) else fail :cannot_sew
}

// Reports that a station has started a job, whose bundles may be in any order. This is optional.
// It's accepted just when `finish` would be, unless the station has a job in hand already. The job
// is in hand until it's finished, or any of its bundles leaves the station or is wholly scrapped.
export fn Floor.start(edit self, station: StationId, tags: [Tag]) fails Refusal {
  spec before = old @conveyor

  claim succeeds == ((old self).may_finish(station, tags) and not before.in_hand.has(station))

  // **Skill.**
  claim if succeeds {
    every tag in tags { can_sew(@crew, before, station, tag) }
  }

  // The job is on record with the station's operator, and takes no other job's place.
  claim if succeeds {
    not before.in_hand.has(station)
      and @conveyor.in_hand.get(station) is some(job)
      and job.tags == tags
      and job.starter.operator == @crew.operator_at(station)
  }

  claim every other: StationId {
    other == station or @conveyor.in_hand.get(other) == before.in_hand.get(other)
  }

  inputs = @conveyor.waiting_bundles(station, tags)
  starter = @sewer_for(station, tags, inputs)
  _ = sew_or_repair(inputs, starter.operator)  // This refuses what `finish` would.
  @conveyor.start(station, InHand { tags, starter })
}

// Reports that a station has done the next operation or repair on a bundle, or has joined several,
// which may be in any order. They all leave the station. A join uses the same count from each. Any
// that have pieces left go back to the loop for another match, and the others' tags are freed.
//
// A job in hand is accepted whatever has since been reported about the crew or the machine, as the
// work of whoever started it. Its bundles can't be finished apart, or with others.
export fn Floor.finish(edit self, station: StationId, tags: [Tag]) -> Sewn fails Refusal {
  spec before = old @conveyor

  claim succeeds == (old self).may_finish(station, tags)

  // A job that `next_job` gives is accepted.
  claim if can_start(@crew, before, station, tags) { succeeds }

  // **Matching.**
  claim if succeeds { are_alike(before, tags) }

  // **No skipping.**
  claim if succeeds and result.is_finished { lack_only_next_step(before, tags) }
  claim if succeeds { have_every_part(before, tags) }
  claim if succeeds { result.is_only_new_work(@conveyor, before, tags) }

  // **Repairs.**
  claim if succeeds { result.mends_only_due_fault(@conveyor, before, tags) }

  // The work is on record as that of whoever started it, or else of the station's operator.
  claim if succeeds and not result.is_finished {
    @conveyor.carriers[result.tag].bundle.sewn_by[before.carriers[tags[0]].bundle.due_step()]
      == if before.is_in_hand(tags[0]) {
        some(before.in_hand[station].starter.operator)
      } else {
        @crew.stations[station].operator
      }
  }

  // **Capacity.**
  claim @conveyor.keeps_places(before, tags)

  // **Skill.** For a job in hand, `start` saw to this.
  claim if succeeds and not before.is_in_hand(tags[0]) {
    @crew.worker(station, before.carriers[tags[0]].bundle.operation().skill) is not none
  }

  // **Accounting.**
  claim if succeeds {
    @pieces_finished == old @pieces_finished + result.pieces_finished(before, tags)
  }

  // **Orders.** Finished garments count toward their own order and size, and no other.
  claim if succeeds and result.is_finished and before.carriers[tags[0]].bundle.order is some(id) {
    has_gained(@orders, old @orders, id, before.carriers[tags[0]].bundle.cloth.size, result.count)
  } else {
    identical(@orders, old @orders)
  }

  // Only the job's bundles are touched, and they were all at this station.
  claim @conveyor.keeps_bundles(before, tags)
  claim if succeeds { are_waiting(before.carriers, station, tags) }
  claim if succeeds { result.takes_same_count(@conveyor, before, tags) }

  inputs = @conveyor.waiting_bundles(station, tags)
  worker = @sewer_for(station, tags, inputs)
  made = sew_or_repair(inputs, worker.operator)

  // What's known of `made` is in terms of the inputs, and the claims are in terms of their tags.
  proof restate_by_tags(before, tags, inputs, made)

  tag = tags[smallest_input(inputs, made)]
  sewn = Sewn { tag, count: made.count, is_finished: made.is_finished() }
  if sewn.is_finished {
    @pieces_finished += made.count * made.pieces_each
    credit_order(edit @orders, made.order, made.cloth.size, made.count)
  }

  // The claim about whose work it was looks up this entry, once `made` is on the loop.
  prove made.sewn_by[before.carriers[tags[0]].bundle.due_step()] == worker.operator
  @conveyor.replace_inputs(tags, tag, made)
  sewn
}

// Reports that a bundle failed an inspection, and puts it on the loop. It goes back to have each
// faulty operation redone, earliest first, and then returns to the operation that it was due for.
// This ends any recall of it, and any job that has it in hand.
export fn Floor.fail_inspection(edit self, tag: Tag, faults: [Fault]) fails Refusal {
  claim @conveyor.keeps_places(old @conveyor, [tag])

  // It's accepted just if each fault is in work that the bundle has had, on items that it holds.
  claim succeeds
    == (faults.size > 0 and every fault in faults {
      (old @conveyor).has_had(tag, fault.step) and 0 < fault.count <= (old @conveyor).count(tag)
    })

  claim if succeeds { @conveyor.place(tag) == :on_loop }
  claim @conveyor.keeps_bundles(old @conveyor, [tag])
    and @conveyor.count(tag) == (old @conveyor).count(tag)

  // Each fault is on record with the count that was last reported for it.
  claim if succeeds {
    every step: Size {
      @conveyor.carriers[tag].bundle.faults.get(step)
        == (reported_count(faults, step) else (old @conveyor).carriers[tag].bundle.faults.get(step))
    }
  }

  carrier = @conveyor.carriers.get(tag) else fail :unknown_bundle
  faulty = carrier.bundle.with_faults(faults)
  @conveyor.return_to_loop(tag, faulty)
}

// Calls off the repair of one operation, as when its faulty items were scrapped or the report was a
// mistake, and puts the bundle on the loop. `step` is the operation's position in the style's list.
// This ends any recall of the bundle, and any job that has it in hand.
export fn Floor.clear_fault(edit self, tag: Tag, step: u32) fails Refusal {
  spec before = old @conveyor

  claim succeeds == (before.carriers.get(tag) is some(was) and was.bundle.faults.has(step))
  claim if succeeds { @conveyor.place(tag) == :on_loop }
  claim @conveyor.keeps_places(before, [tag]) and @conveyor.keeps_bundles(before, [tag])

  // **No skipping.** That fault is all that the bundle loses, and it's credited with no work.
  claim if succeeds {
    @conveyor.carriers[tag].bundle.is_same_but_for_faults(before.carriers[tag].bundle)
  }

  claim if succeeds {
    every other: Size {
      @conveyor.carriers[tag].bundle.faults.get(other)
        == if other == step { none } else { before.carriers[tag].bundle.faults.get(other) }
    }
  }

  carrier = @conveyor.carriers.get(tag) else fail :unknown_bundle
  cleared = carrier.bundle.without_fault(step)
  @conveyor.return_to_loop(tag, cleared)
}

// Returns the bundles that the conveyor should take back to the loop, because their station can no
// longer sew them or their set was broken up. A job in hand is never recalled.
//
// This changes the floor, since a recall stands. A bundle that has been listed stays listed until
// it leaves its station or is started, even if the reason passes. Meanwhile it keeps its place, but
// there it matches nothing, adds nothing to the backlog and is in no next job.
export fn Floor.recalls(edit self) -> List<Tag> {
  spec before = old @conveyor

  claim every tag in result { not @conveyor.is_in_hand(tag) }

  // **Recalls.** It lists each one that stands, and each one that it lists stands from now on.
  claim every tag in before.recalled { result.has(tag) }
  claim every tag: Tag { @conveyor.recalled.has(tag) == result.has(tag) }
  claim identical(@conveyor.carriers, before.carriers)

  // **No jams.** A bundle that's left to hold a place isn't waiting for a match, a machine or a
  // skill, and isn't counting on a match that was already leaving.
  claim every tag, carrier in @conveyor.carriers {
    if carrier.place.station() is some(station) {
      @conveyor.is_in_hand(tag) or result.has(tag) or has_job_at(@crew, before, station, tag)
    }
  }

  tags = find_recalls(@crew, @conveyor)
  @conveyor.recall(tags)
  tags
}

// Reports that a bundle is back on the loop without having been sewn. Any bundle can be withdrawn.
// This ends any recall of it, and any job that has it in hand.
export fn Floor.withdraw(edit self, tag: Tag) fails Refusal {
  claim @conveyor.keeps_places(old @conveyor, [tag])

  claim if (old @conveyor).carriers.has(tag) {
    succeeds and @conveyor.place(tag) == :on_loop
  } else {
    fails
  }

  if not @conveyor.carriers.has(tag) { fail :unknown_bundle }
  @conveyor.return_to_loop(tag)
}

// Reports that `count` of a bundle's items were thrown out, with all that was joined to them. If
// that's all of them, the bundle is gone. Otherwise it stays where it is.
export fn Floor.scrap(edit self, tag: Tag, count: u32) fails Refusal {
  claim @conveyor.keeps_places(old @conveyor, if @conveyor.carriers.has(tag) { [] } else { [tag] })
  claim if succeeds {
    @pieces_scrapped
      == old @pieces_scrapped + count * (old @conveyor).carriers[tag].bundle.pieces_each
  }

  claim succeeds == (0 < count <= (old @conveyor).count(tag))
  claim if succeeds { @conveyor.count(tag) == (old @conveyor).count(tag) - count }
  claim @conveyor.keeps_bundles(old @conveyor, [tag])

  carrier = @conveyor.carriers.get(tag) else fail :unknown_bundle
  if count == 0 { fail :no_pieces }
  if count > carrier.bundle.count { fail :too_many_pieces }

  @pieces_scrapped += count * carrier.bundle.pieces_each
  @conveyor.take_out(tag, count)
}

// Suggests moving an operator, if the work that's ready for some skill would take more than
// `limit_seconds` to clear, and it includes a job that they could get. Call `seat` if they do move.
// The times are estimates, since they share out even the work that's staying at its station.
export fn Floor.suggest_move(self, limit_seconds: u32) -> Suggestion? {
  // **Help.** A suggested operator always has work that they could get.
  claim if result is some(it) {
    it.has_work(@crew, @conveyor, find_recalls(@crew, @conveyor))
  }

  suggest_move(@crew, @conveyor, limit_seconds)
}

// Returns the stalled bundles, in ascending order of tag. They're those on the loop, matched or
// not, whose next operation or repair no station could take, and those in hand whose starter has
// left.
export fn Floor.stalled(self) -> List<Stall> {
  claim every stall in result { stall.is_right(@crew, @conveyor) }
  claim every tag, _ in @conveyor.carriers {
    reason_for(@crew, @conveyor, tag) is none or any stall in result { stall.tag == tag }
  }

  find_stalled(@crew, @conveyor)
}

// Returns how an order stands in each of its sizes, in ascending order.
export fn Floor.progress(self, order: OrderId) -> List<Progress> fails Refusal {
  claim succeeds == @orders.has(order)
  claim if succeeds {
    any stock: Stock {
      is_stock(stock, @conveyor, order, @styles[@orders[order].style].parts())
        and is_progress(result, @orders[order], stock)
    }
  }

  known = @orders.get(order) else fail :unknown_order
  find_progress(known, take_stock(@conveyor, order, @styles[known.style].parts()))
}

// Returns the fewest pieces to cut so that an order is short of nothing, by size, lot and part.
// Spare pieces are used up first. Whole garments come last in their size, and have no lot.
export fn Floor.recuts(self, order: OrderId) -> List<Recut> fails Refusal {
  claim succeeds == @orders.has(order)
  claim if succeeds {
    any stock: Stock {
      is_stock(stock, @conveyor, order, @styles[@orders[order].style].parts())
        and are_just_enough(
          result,
          find_progress(@orders[order], stock),
          stock,
          @styles[@orders[order].style].parts(),
        )
    }
  }

  known = @orders.get(order) else fail :unknown_order
  parts = @styles[known.style].parts()
  find_recuts(known, take_stock(@conveyor, order, parts), parts)
}

// Counts of cut pieces, so a finished shirt of three parts counts as three.
pub data Tally { cut: Int, in_progress: Int, finished: Int, scrapped: Int }

// Counts the pieces in every bundle on the floor, and gives the totals so far for the rest.
export fn Floor.tally(self) -> Tally {
  claim result.cut == result.in_progress + result.finished + result.scrapped
  claim result.cut == @pieces_cut and result.in_progress == @conveyor.pieces()
  claim result.finished == @pieces_finished

  Tally {
    cut: @pieces_cut,
    in_progress: @conveyor.pieces_in_progress(),
    finished: @pieces_finished,
    scrapped: @pieces_scrapped,
  }
}

pub data Status {
  // What the bundle is now, after any joins and scrap.
  ticket: Ticket,
  place: Place,
  // The position of its next operation in the style's list.
  step: Int,
  // Whether that operation is being redone.
  is_repair: Bool,
  // Whether it's in a job that its station has started. If so, its place is `waiting`.
  is_in_hand: Bool,
}

// Says what and where a bundle is, if one on the floor has that tag.
export fn Floor.status(self, tag: Tag) -> Status? {
  claim (result is not none) == @conveyor.carriers.has(tag)
  claim if result is some(status) and @conveyor.carriers.get(tag) is some(found) {
    status.ticket.tag == tag
      and status.ticket.style == found.bundle.style.id
      and status.ticket.part == found.bundle.part
      and status.ticket.cloth == found.bundle.cloth
      and status.ticket.count == found.bundle.count
      and status.ticket.order == found.bundle.order
      and status.place == found.place
      and status.step == found.bundle.due_step()
      and status.is_repair == (found.bundle.faults.size > 0)
      and status.is_in_hand == @conveyor.is_in_hand(tag)
  }

  carrier = try @conveyor.carriers.get(tag)
  bundle = carrier.bundle
  ticket = Ticket {
    tag,
    style: bundle.style.id,
    part: bundle.part,
    cloth: bundle.cloth,
    count: bundle.count,
    order: bundle.order,
  }

  Status {
    ticket,
    place: carrier.place,
    step: bundle.due_step(),
    is_repair: bundle.needs_repair(),
    is_in_hand: @conveyor.is_in_hand(tag),
  }
}

// Returns the tag of every bundle on the floor, in ascending order.
export fn Floor.tags(self) -> List<Tag> { @conveyor.carriers.keys().sorted() }
