import ./src/samples { body, collar, hemming, inspecting, joining, shirt, sleeves, stitching }

const navy = Cloth { size: 40, lot: 7 }

fn shirt_floor() -> Floor {
  var floor = Floor()
  floor.add_style(1, shirt)
  floor
}

fn Floor.cut(edit self, tag: Tag, part: Part, count: u32 = 10, cloth: Cloth = navy) {
  @add_bundle(Ticket { tag, style: 1, part, cloth, count })
}

// Adds a station, with an operator who has the same number and can do all that its machine does.
fn Floor.staff(edit self, station: StationId, capacity: u32, skills: [Skill], pace: Percent = 100) {
  @set_station(station, capacity, skills)
  for skill in skills { @set_skill(station, skill, pace) }
  @seat(station, station)
}

// Dispatches, and returns each move as a tag and a station.
fn Floor.moves(edit self) -> List<(Tag, StationId)> {
  @dispatch().map(move => (move.tag, move.station))
}

// Dispatches, and scans in each bundle that's sent.
fn Floor.deliver(edit self) {
  for move in @dispatch() { @arrive(move.tag, move.station) }
}

// Station 1 does all that a shirt needs, and has the body, collar and sleeves, as tags 1 to 3,
// ready to join.
fn floor_at_join(bodies: u32 = 10, collars: u32 = 10, sleeve_pairs: u32 = 10) -> Floor {
  var floor = shirt_floor()
  floor.staff(1, 9, [stitching, hemming, joining, inspecting])
  floor.cut(1, body, bodies)
  floor.cut(2, collar, collars)
  floor.cut(3, sleeves, sleeve_pairs)
  floor.deliver()
  for tag in [u64(1), 2, 3] { _ = floor.finish(1, [tag]) }
  floor.deliver()
  floor
}

// Style 2 has just a join, so its bundles are ready for that as soon as they're cut.
fn Floor.cut_pair(edit self, first_tag: Tag, second_tag: Tag) {
  if not @styles.has(2) {
    @add_style(2, [Operation { skill: joining, seconds: 5, parts: [0, 1] }])
  }

  @add_bundle(Ticket { tag: first_tag, style: 2, part: 0, cloth: navy, count: 10 })
  @add_bundle(Ticket { tag: second_tag, style: 2, part: 1, cloth: navy, count: 10 })
}

test "faulty shirts go back for each repair, earliest first, and then to inspection again" {
  var floor = floor_at_join()
  _ = floor.finish(1, [1, 2, 3])
  floor.deliver()
  floor.fail_inspection(1, [Fault { step: 3, count: 1 }, Fault { step: 0, count: 2 }])
  expect floor.finish(1, [1]) fails :not_at_station

  for (step, is_repair) in [(0, true), (3, true), (4, false)] {
    expect floor.status(1) is some(status) and status.step == step and status.is_repair == is_repair
    floor.deliver()
    expect floor.finish(1, [1]).is_finished == not is_repair
  }

  expect floor.tally() == Tally { cut: 30, in_progress: 0, finished: 30, scrapped: 0 }
}

test "a repair goes to whoever did the work, or to someone else if they're away" {
  var floor = floor_at_join()
  floor.staff(2, 9, [stitching], 500)
  floor.fail_inspection(2, [Fault { step: 0, count: 10 }])
  is_away = each(false, true)
  if is_away { floor.set_presence(1, :on_break) }
  expect floor.moves() == [(2, if is_away { 2 } else { 1 })]
}

test "a repair that fails goes back to whoever made the repair" {
  var floor = floor_at_join()
  floor.staff(2, 9, [stitching], 50)
  floor.set_presence(1, :on_break)
  floor.fail_inspection(2, [Fault { step: 0, count: 1 }])
  floor.deliver()
  _ = floor.finish(2, [2])

  floor.set_presence(1, :working)
  floor.fail_inspection(2, [Fault { step: 0, count: 1 }])
  expect floor.moves() == [(2, 2)]
}

// Unseats operator 1, and returns how long the stitching would take if they sat down again.
fn Floor.stitching_seconds(edit self) -> F64? {
  @unseat(1)
  @suggest_move(0)?.seconds_after
}

test "a repair takes the time of the faulty items, by the last report, that are still there" {
  var floor = floor_at_join()
  floor.scrap(1, 10)
  floor.fail_inspection(2, [Fault { step: 0, count: 3 }])
  expect floor.stitching_seconds() == 90.0
  floor.fail_inspection(2, [Fault { step: 0, count: 2 }])
  expect floor.stitching_seconds() == 60.0
  floor.fail_inspection(2, [Fault { step: 0, count: 9 }, Fault { step: 0, count: 5 }])
  expect floor.stitching_seconds() == 150.0
  floor.scrap(2, 6)
  expect floor.stitching_seconds() == 120.0
}

test "a repair goes ahead of older work" {
  var floor = shirt_floor()
  floor.staff(1, 1, [stitching])
  floor.cut(1, sleeves)
  floor.cut(2, collar)
  floor.deliver()
  _ = floor.finish(1, [2])
  floor.staff(1, 1, [stitching, hemming])
  floor.fail_inspection(2, [Fault { step: 0, count: 1 }])
  expect floor.moves() == [(2, 1)]
}

test "a faulty part isn't joined until it's repaired" {
  var floor = floor_at_join()
  floor.fail_inspection(2, [Fault { step: 0, count: 1 }])
  floor.deliver()
  expect floor.finish(1, each([u64(1), 2, 3], [u64(2), 1, 3])) fails :wrong_parts
  _ = floor.finish(1, [2])
  expect floor.status(2)?.step == 3
}

test "a fault has to be in work that the bundle has had" {
  var floor = floor_at_join()
  good = Fault { step: 0, count: 1 }
  expect floor.fail_inspection(9, [good]) fails :unknown_bundle
  expect floor.fail_inspection(2, []) fails :no_faults
  expect floor.fail_inspection(2, [
    good,
    Fault { step: each(u32(1), 3, 99), count: 1 },
  ]) fails :not_sewn_yet
  expect floor.fail_inspection(2, [Fault { step: 0, count: 0 }]) fails :no_pieces
  expect floor.fail_inspection(2, [Fault { step: 0, count: 11 }]) fails :too_many_pieces
  expect floor.finish(1, [1, 2, 3]).count == 10
}

// Takes a bundle through its hemming, at a station that does nothing else.
fn Floor.hem(edit self, tag: Tag) {
  @staff(99, 9, [hemming])
  @deliver()
  _ = @finish(99, [tag])
}

test "a collar that a waiting body lacks goes ahead of older ones in other sizes and lots" {
  var floor = shirt_floor()
  floor.cut(1, collar, 10, Cloth { ..navy, lot: 8 })
  floor.cut(2, collar, 10, Cloth { ..navy, size: 42 })
  floor.cut(3, collar)
  floor.cut(4, body)
  floor.hem(4)
  floor.staff(1, 2, [stitching])
  expect floor.moves() == [(3, 1), (1, 1)]
}

test "a part isn't favored once the join has enough of it" {
  var floor = floor_at_join(each(u32(9), 10), 10, 10)
  floor.cut(4, collar, 10, Cloth { ..navy, lot: 8 })
  floor.cut(5, collar)
  expect floor.moves() == [(4, 1), (5, 1)]
}

test "a part that awaits repair isn't ready, so another is favored in its place" {
  var floor = floor_at_join()
  floor.fail_inspection(2, [Fault { step: 0, count: 1 }])
  floor.cut(4, collar, 10, Cloth { ..navy, lot: 8 })
  floor.cut(5, collar)
  expect floor.moves() == [(2, 1), (5, 1), (4, 1)]
}

test "a part whose own join has to be redone isn't ready for the next one" {
  stand: Part = 4
  var floor = Floor()
  floor.add_style(1, [
    Operation { skill: joining, seconds: 5, parts: [collar, stand] },
    Operation { skill: hemming, seconds: 5, parts: [body] },
    Operation { skill: stitching, seconds: 5, parts: [body, collar] },
  ])

  floor.staff(1, 2, [joining])
  floor.cut(1, collar)
  floor.cut(2, stand)
  floor.deliver()
  _ = floor.finish(1, [1, 2])
  floor.staff(1, 2, [hemming])
  floor.cut(3, body, 10, Cloth { ..navy, lot: 8 })
  floor.cut(4, body)

  // While the collar is sound it waits for body 4, which then goes first.
  is_faulty = each(false, true)
  if is_faulty { floor.fail_inspection(1, [Fault { step: 0, count: 1 }]) }
  expect floor.moves() == if is_faulty { [(3, 1), (4, 1)] } else { [(4, 1), (3, 1)] }
}

test "a part isn't favored for a garment of another style" {
  var floor = shirt_floor()
  floor.add_style(2, shirt)
  floor.add_bundle(Ticket { tag: 1, style: 2, part: collar, cloth: navy, count: 10 })
  floor.cut(2, collar)
  floor.cut(3, body)
  floor.hem(3)
  floor.staff(1, 2, [stitching])
  expect floor.moves() == [(2, 1), (1, 1)]
}

test "a part is favored for a garment that waits two joins ahead" {
  stand: Part = 4
  var floor = Floor()
  floor.add_style(1, [
    Operation { skill: stitching, seconds: 5, parts: [stand] },
    Operation { skill: joining, seconds: 5, parts: [collar, stand] },
    Operation { skill: joining, seconds: 5, parts: [body, collar] },
  ])

  floor.staff(1, 1, [stitching])
  floor.cut(1, stand, 10, Cloth { ..navy, lot: 8 })
  floor.cut(2, stand)
  floor.cut(3, body)
  expect floor.moves() == [(2, 1)]
}

test "a station's own queue is reordered when a garment starts to wait" {
  var floor = shirt_floor()
  floor.staff(1, 9, [stitching])
  floor.cut(1, collar, 10, Cloth { ..navy, lot: 8 })
  floor.cut(2, collar)
  floor.cut(3, body)
  floor.deliver()
  expect floor.next_job(1) == [1]
  floor.hem(3)
  expect floor.next_job(1) == [2]
}

test "a station has a job only when all of it has arrived, and the operator is there" {
  var floor = shirt_floor()
  floor.staff(1, 2, [joining])
  floor.cut_pair(2, 1)
  _ = floor.dispatch()
  floor.arrive(1, 1)
  expect floor.next_job(1) == []
  floor.arrive(2, 1)
  expect floor.next_job(1) == [2, 1]
  floor.set_presence(1, :on_break)
  expect floor.next_job(1) == []
  expect floor.next_job(9) fails :unknown_station
}

test "a set that has arrived doesn't wait for a full one that's on its way" {
  var floor = shirt_floor()
  floor.staff(1, 4, [joining])
  floor.cut_pair(1, 2)
  floor.scrap(2, 1)
  floor.deliver()
  floor.cut_pair(3, 4)
  expect floor.moves() == [(3, 1), (4, 1)]
  expect floor.next_job(1) == [1, 2]
}

// Station 1 has bundles 3 and 2 to join. The older bundle 1 is on its way there, with 4.
fn floor_with_overtaken_part() -> Floor {
  var floor = shirt_floor()
  floor.cut_pair(1, 2)
  floor.cut_pair(3, 4)
  floor.staff(1, 4, [joining])
  _ = floor.dispatch()
  for tag in [u64(3), 2] { floor.arrive(tag, 1) }
  floor
}

test "a set that has arrived doesn't wait for an older part that's on its way" {
  expect floor_with_overtaken_part().next_job(1) == [3, 2]
}

test "a spare part that's on its way is recalled, and not one just like it that has arrived" {
  var floor = floor_with_overtaken_part()
  floor.scrap(4, 10)
  expect floor.recalls() == [1] and floor.next_job(1) == [3, 2]
}

test "a remnant that has arrived doesn't split a full bundle whose match is on its way" {
  var floor = shirt_floor()
  floor.staff(1, 4, [joining])
  floor.cut_pair(1, 2)
  floor.cut_pair(3, 4)
  for tag in [u64(3), 4] { floor.scrap(tag, 8) }
  _ = floor.dispatch()
  for tag in [u64(1), 4] { floor.arrive(tag, 1) }
  expect floor.next_job(1) == []
}

test "the rest of a broken set is recalled, and holds its places until it's withdrawn" {
  var floor = floor_at_join()
  floor.set_station(1, 3, [joining])
  expect floor.recalls() == []
  match each(0..3) {
    0 => floor.scrap(2, 10)
    1 => floor.fail_inspection(2, [Fault { step: 0, count: 1 }])
    else => floor.withdraw(2)
  }

  floor.cut_pair(4, 5)
  expect floor.recalls() == [1, 3] and floor.moves() == []
  for tag in floor.recalls() { floor.withdraw(tag) }
  expect floor.recalls() == [] and floor.moves() != []
  expect floor.withdraw(9) fails :unknown_bundle
}

test "waiting and incoming work is recalled from a station that can no longer do it" {
  var floor = shirt_floor()
  floor.staff(1, 2, [stitching])
  floor.set_station(2, 2, [])
  floor.cut(1, collar)
  floor.deliver()
  floor.cut(2, collar)
  _ = floor.dispatch()
  match each(0..4) {
    0 => floor.set_presence(1, :off_shift)
    1 => floor.seat(1, 2)
    2 => floor.set_skill(1, stitching, 0)
    else => floor.set_station(1, 2, [hemming])
  }

  expect floor.recalls() == [1, 2]
  floor.withdraw(2)
  expect floor.arrive(2, 1) fails :wrong_station
}

test "work waits through a break unless someone else could do it" {
  var floor = floor_at_join()
  floor.set_presence(1, :on_break)
  floor.staff(2, 2, [joining])
  expect floor.recalls() == []
  floor.set_station(2, 3, [joining])
  is_at_lunch = each(false, true)
  if is_at_lunch { floor.set_presence(2, :on_break) }
  expect floor.recalls() == if is_at_lunch { [] } else { [1, 2, 3] }
}

// Operator 1 has 1,200 seconds of collars to stitch. Operators 2 and 3 hem, and 3 could also
// stitch, at station 4.
fn floor_with_queue(bodies: u32) -> Floor {
  var floor = shirt_floor()
  floor.staff(1, 2, [stitching])
  floor.staff(2, 2, [hemming])
  floor.staff(3, 2, [hemming])
  floor.set_skill(3, stitching, 50)
  floor.set_station(4, 2, [stitching])
  for tag in 1..=4 { floor.cut(u64(tag), collar) }
  floor.cut(5, body, bodies)
  floor.deliver()
  floor
}

test "an operator is suggested once a queue is over the limit" {
  var floor = floor_with_queue(10)
  expect floor.suggest_move(1200) is none
  expect floor.suggest_move(1199) == Suggestion {
    operator: 3,
    station: 4,
    replaces: none,
    skill: stitching,
    seconds_before: 1200.0,
    seconds_after: 800.0,
  }

  floor.seat(3, 4)
  expect floor.suggest_move(0) is none
}

test "nobody is moved if that would leave as long a queue behind them" {
  expect floor_with_queue(59).suggest_move(60) is not none
  expect floor_with_queue(60).suggest_move(60) is none

  var floor = floor_with_queue(1)
  floor.set_presence(2, :off_shift)
  floor.set_station(2, 2, [])
  expect floor.suggest_move(60) is none
}

test "the operator has to be working, and a station able to take the work" {
  var floor = floor_with_queue(10)
  match each(0..4) {
    0 => floor.set_presence(3, :on_break)
    1 => {
      floor.set_skill(7, stitching, 1)
      floor.seat(7, 4)
    }
    2 => floor.set_station(4, 2, [joining])
    else => floor.set_station(4, 0, [stitching])
  }

  expect floor.suggest_move(600) is none
}

test "an operator with no station is suggested before an equal one who has" {
  var floor = floor_with_queue(10)
  floor.set_skill(7, stitching, 50)
  expect floor.suggest_move(600)?.operator == 7
}

test "work that nobody can sew is over any limit" {
  var floor = shirt_floor()
  floor.staff(1, 1, [joining])
  floor.set_station(2, 2, [joining])
  floor.cut_pair(1, 2)
  expect floor.suggest_move(u32.max_value()) == Suggestion {
    operator: 1,
    station: 2,
    replaces: none,
    skill: joining,
    seconds_before: F64.infinity(),
    seconds_after: 50.0,
  }
}

test "an operator who can't do the work gives up the only machine for it" {
  var floor = shirt_floor()
  floor.staff(1, 2, [stitching], 0)
  floor.set_skill(2, stitching, 100)
  floor.cut(1, collar)
  expect floor.suggest_move(600) is some(move) and move.operator == 2 and move.replaces == 1

  floor.set_station(5, 2, [stitching])
  expect floor.suggest_move(600) is some(move) and move.station == 5 and move.replaces is none

  floor.unseat(1)
  floor.seat(2, 1)
  expect floor.moves() == [(1, 1)]
  expect floor.unseat(9) fails :unknown_operator
}

test "a join that needs the one large station doesn't make its skill's other work look slow" {
  var floor = shirt_floor()
  floor.add_style(2, [Operation { skill: stitching, seconds: 6, parts: [body, collar, sleeves] }])
  for station in 1..=9 { floor.staff(u32(station), 2, [stitching]) }
  floor.staff(10, 3, [stitching])
  floor.set_station(11, 3, [stitching])
  floor.set_skill(11, stitching, 100)

  // Ten operators share 6,000 seconds of collars, and one of them has a join of 60.
  for tag in 1..=20 { floor.cut(u64(tag), collar) }
  for part in [body, collar, sleeves] {
    floor.add_bundle(Ticket { tag: 100 + part, style: 2, part, cloth: navy, count: 10 })
  }

  expect floor.suggest_move(606) is none
  expect floor.suggest_move(605)?.seconds_before == 606.0
}
