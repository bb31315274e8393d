// What may happen next in a random shift, and how likely each thing is.

import ../../src/crew { Presence }
import ../model/state { part_count }
import ./driver { Shift, operator_count, order_count, skill_count, station_count, tag_count }

// Each action's chance is in proportion to its weight. A shift that has no orders leaves out those
// that need them.
table Action               | weight: Int | needs_orders: Bool {
  cut_bundle               | 12          | false
  cut_garment              | 3           | false
  follow_advice            | 6           | false
  dispatch                 | 3           | false
  scan_most                | 3           | false
  start_next_job           | 3           | false
  start_any_waiting        | 3           | false
  finish_job_in_hand       | 3           | false
  finish_any_waiting       | 6           | false
  finish_one               | 3           | false
  scrap_one                | 3           | false
  fail_one                 | 3           | false
  fail_some                | 3           | false
  clear_faults             | 3           | false
  recall                   | 6           | false
  recall_and_withdraw_some | 3           | false
  withdraw_one             | 3           | false
  set_presence             | 3           | false
  seat                     | 3           | false
  set_skill                | 3           | false
  set_station              | 3           | false
  interrupt                | 3           | false
  set_order                | 5           | true
  close_order              | 1           | true
  give_one                 | 3           | true
  give_some_at_stations    | 3           | true
  pass_on                  | 3           | true
}

fn pick_action(edit shift: Shift) -> Action {
  lots = Action.all
    .filter(action => shift.has_orders or not action.needs_orders)
    .flat_map(action => List.filled(action.weight, action))

  lots[shift.pick(lots.size)]
}

pub fn do_something(edit shift: Shift) {
  tag = u64(shift.pick(tag_count))
  station = shift.pick(station_count)
  operator = shift.pick(operator_count)
  tags = shift.model.piles.keys()
  waiting = tags.filter(it => shift.model.piles[it].place == :waiting(station))

  match pick_action(edit shift) {
    // These have no bundle to work on, so their turns go to suggestions.
    :start_any_waiting | :finish_any_waiting if waiting.is_empty() => _ = shift.follow_suggestions()
    :finish_one | :scrap_one | :fail_one | :withdraw_one if not tags.has(tag) =>
      _ = shift.follow_suggestions()

    :cut_bundle =>
      shift.add_bundle(tag, shift.pick_batch(), shift.pick(part_count), 1 + shift.pick(4))
    :cut_garment => cut_garment(edit shift)
    :follow_advice => _ = shift.follow_advice()
    :dispatch => shift.dispatch()
    :scan_most => for it in tags {
      if shift.pick(3) > 0 { shift.arrive(it) }
    }

    :start_next_job => _ = shift.start(station, shift.floor.next_job(station).reversed())
    :start_any_waiting => _ = shift.start(station, pick_a_few(edit shift, waiting))
    :finish_job_in_hand => _ = shift.finish(station, shift.model.in_hand(station))
    :finish_any_waiting => _ = shift.finish(station, pick_a_few(edit shift, waiting))
    :finish_one => _ = shift.finish(station, [tag])

    :scrap_one => shift.scrap(tag)
    :fail_one => shift.fail_inspection(tag)
    :fail_some => for it in tags {
      if shift.pick(4) == 0 { shift.fail_inspection(it) }
    }
    :clear_faults => for it in tags { shift.clear_fault(it) }

    :recall => _ = shift.recall()
    :recall_and_withdraw_some => for it in shift.recall() {
      if shift.pick(2) == 0 { shift.withdraw(it) }
    }
    :withdraw_one => shift.withdraw(tag)

    :set_presence => shift.set_presence(
      operator,
      [Presence.working, :working, :working, :on_break, :off_shift][shift.pick(5)],
    )
    :seat => shift.seat(operator, station)
    :set_skill => shift.set_skill(operator, shift.pick(skill_count), shift.pick(4) * 50)
    :set_station =>
      shift.set_station(station, shift.pick(7), [shift.pick(skill_count), shift.pick(skill_count)])
    :interrupt => interrupt(edit shift, operator)

    :set_order => shift.set_order(u64(shift.pick(order_count)))
    :close_order => shift.close_order(u64(shift.pick(order_count)))
    :give_one => shift.give_bundle(tag, shift.pick_order())
    :give_some_at_stations => for it in tags {
      if shift.model.piles[it].place is not :on_loop and shift.pick(3) == 0 {
        shift.give_bundle(it, shift.pick_order())
      }
    }
    :pass_on => pass_on(edit shift)
  }
}

// Returns up to three of these tags, which may repeat and needn't make a job.
fn pick_a_few(edit shift: Shift, tags: [u64]) -> List<u64> {
  List.filled_by(shift.pick(4), _ => tags[shift.pick(tags.size)])
}

// Cuts each part of one batch, since bundles that are cut one by one seldom make a set.
fn cut_garment(edit shift: Shift) {
  batch = shift.pick_batch()
  for part in 0..part_count {
    shift.add_bundle(u64(shift.pick(tag_count)), batch, u32(part), 1 + shift.pick(4))
  }
}

// Gets the stations sewing and then has an operator walk away, since suggestions are otherwise
// seldom asked for in mid-job.
fn interrupt(edit shift: Shift, operator: u32) {
  shift.dispatch()
  for tag in shift.model.piles.keys() { shift.arrive(tag) }
  for station in shift.model.seats.keys() {
    _ = shift.start(station, shift.floor.next_job(station))
  }

  shift.floor.unseat(operator)
  shift.model.vacate(operator)
  _ = shift.follow_suggestions()
}

// Tries to give all of one order's bundles to another. Either may be none.
fn pass_on(edit shift: Shift) {
  (from, to) = (shift.pick_order(), shift.pick_order())
  for tag in shift.model.piles.keys() {
    if shift.model.piles[tag].order == from { shift.give_bundle(tag, to) }
  }
}
