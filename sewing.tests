import ./src/samples { body, collar, hemming, inspecting, joining, shirt, sleeves, stitching }

const navy = Cloth { size: 40, lot: 7 }

fn shirt_floor() -> Floor {
  var floor = Floor()
  floor.add_style(1, shirt)
  floor
}

fn Floor.cut(edit self, tag: Tag, part: Part, count: u32 = 10, cloth: Cloth = navy) {
  @add_bundle(Ticket { tag, style: 1, part, cloth, count })
}

// Adds a station, with an operator who has the same number and can do all that its machine does.
fn Floor.staff(edit self, station: StationId, capacity: u32, skills: [Skill], pace: Percent = 100) {
  @set_station(station, capacity, skills)
  for skill in skills { @set_skill(station, skill, pace) }
  @seat(station, station)
}

// Dispatches, and returns each move as a tag and a station.
fn Floor.moves(edit self) -> List<(Tag, StationId)> {
  @dispatch().map(move => (move.tag, move.station))
}

// Dispatches, and scans in each bundle that's sent.
fn Floor.deliver(edit self) {
  for move in @dispatch() { @arrive(move.tag, move.station) }
}

// Station 1 does all that a shirt needs, and has the body, collar and sleeves, as tags 1 to 3,
// ready to join.
fn floor_at_join(bodies: u32 = 10, collars: u32 = 10, sleeve_pairs: u32 = 10) -> Floor {
  var floor = shirt_floor()
  floor.staff(1, 9, [stitching, hemming, joining, inspecting])
  floor.cut(1, body, bodies)
  floor.cut(2, collar, collars)
  floor.cut(3, sleeves, sleeve_pairs)
  floor.deliver()
  for tag in [u64(1), 2, 3] { _ = floor.finish(1, [tag]) }
  floor.deliver()
  floor
}

// Style 2 has just a join, so its bundles are ready for that as soon as they're cut.
fn Floor.cut_pair(edit self, first_tag: Tag, second_tag: Tag) {
  if not @styles.has(2) {
    @add_style(2, [Operation { skill: joining, seconds: 5, parts: [0, 1] }])
  }

  @add_bundle(Ticket { tag: first_tag, style: 2, part: 0, cloth: navy, count: 10 })
  @add_bundle(Ticket { tag: second_tag, style: 2, part: 1, cloth: navy, count: 10 })
}

test "a station has a job only when all of it has arrived, and the operator is there" {
  var floor = shirt_floor()
  floor.staff(1, 2, [joining])
  floor.cut_pair(2, 1)
  _ = floor.dispatch()
  floor.arrive(1, 1)
  expect floor.next_job(1) == []
  floor.arrive(2, 1)
  expect floor.next_job(1) == [2, 1]
  floor.set_presence(1, :on_break)
  expect floor.next_job(1) == []
  expect floor.next_job(9) fails :unknown_station
}

test "a set that has arrived doesn't wait for a full one that's on its way" {
  var floor = shirt_floor()
  floor.staff(1, 4, [joining])
  floor.cut_pair(1, 2)
  floor.scrap(2, 1)
  floor.deliver()
  floor.cut_pair(3, 4)
  expect floor.moves() == [(3, 1), (4, 1)]
  expect floor.next_job(1) == [1, 2]
}

// Station 1 has bundles 3 and 2 to join. The older bundle 1 is on its way there, with 4.
fn floor_with_overtaken_part() -> Floor {
  var floor = shirt_floor()
  floor.cut_pair(1, 2)
  floor.cut_pair(3, 4)
  floor.staff(1, 4, [joining])
  _ = floor.dispatch()
  for tag in [u64(3), 2] { floor.arrive(tag, 1) }
  floor
}

test "a set that has arrived doesn't wait for an older part that's on its way" {
  expect floor_with_overtaken_part().next_job(1) == [3, 2]
}

test "a spare part that's on its way is recalled, and not one just like it that has arrived" {
  var floor = floor_with_overtaken_part()
  floor.scrap(4, 10)
  expect floor.recalls() == [1] and floor.next_job(1) == [3, 2]
}

test "a remnant that has arrived doesn't split a full bundle whose match is on its way" {
  var floor = shirt_floor()
  floor.staff(1, 4, [joining])
  floor.cut_pair(1, 2)
  floor.cut_pair(3, 4)
  for tag in [u64(3), 4] { floor.scrap(tag, 8) }
  _ = floor.dispatch()
  for tag in [u64(1), 4] { floor.arrive(tag, 1) }
  expect floor.next_job(1) == []
}

test "the rest of a broken set is recalled, and holds its places until it's withdrawn" {
  var floor = floor_at_join()
  floor.set_station(1, 3, [joining])
  expect floor.recalls() == []
  match each(0..3) {
    0 => floor.scrap(2, 10)
    1 => floor.fail_inspection(2, [Fault { step: 0, count: 1 }])
    else => floor.withdraw(2)
  }

  floor.cut_pair(4, 5)
  expect floor.recalls() == [1, 3] and floor.moves() == []
  for tag in floor.recalls() { floor.withdraw(tag) }
  expect floor.recalls() == [] and floor.moves() != []
  expect floor.withdraw(9) fails :unknown_bundle
}

test "waiting and incoming work is recalled from a station that can no longer do it" {
  var floor = shirt_floor()
  floor.staff(1, 2, [stitching])
  floor.set_station(2, 2, [])
  floor.cut(1, collar)
  floor.deliver()
  floor.cut(2, collar)
  _ = floor.dispatch()
  match each(0..4) {
    0 => floor.set_presence(1, :off_shift)
    1 => floor.seat(1, 2)
    2 => floor.set_skill(1, stitching, 0)
    else => floor.set_station(1, 2, [hemming])
  }

  expect floor.recalls() == [1, 2]
  floor.withdraw(2)
  expect floor.arrive(2, 1) fails :wrong_station
}

test "work waits through a break unless someone else could do it" {
  var floor = floor_at_join()
  floor.set_presence(1, :on_break)
  floor.staff(2, 2, [joining])
  expect floor.recalls() == []
  floor.set_station(2, 3, [joining])
  is_at_lunch = each(false, true)
  if is_at_lunch { floor.set_presence(2, :on_break) }
  expect floor.recalls() == if is_at_lunch { [] } else { [1, 2, 3] }
}

// Operator 1 has 1,200 seconds of collars to stitch. Operators 2 and 3 hem, and 3 could also
// stitch, at station 4.
fn floor_with_queue(bodies: u32) -> Floor {
  var floor = shirt_floor()
  floor.staff(1, 2, [stitching])
  floor.staff(2, 2, [hemming])
  floor.staff(3, 2, [hemming])
  floor.set_skill(3, stitching, 50)
  floor.set_station(4, 2, [stitching])
  for tag in 1..=4 { floor.cut(u64(tag), collar) }
  floor.cut(5, body, bodies)
  floor.deliver()
  floor
}

test "an operator is suggested once a queue is over the limit" {
  var floor = floor_with_queue(10)
  expect floor.suggest_move(1200) is none
  expect floor.suggest_move(1199) == Suggestion {
    operator: 3,
    station: 4,
    replaces: none,
    skill: stitching,
    seconds_before: 1200.0,
    seconds_after: 800.0,
  }

  floor.seat(3, 4)
  expect floor.suggest_move(0) is none
}

test "nobody is moved if that would leave as long a queue behind them" {
  expect floor_with_queue(59).suggest_move(60) is not none
  expect floor_with_queue(60).suggest_move(60) is none

  var floor = floor_with_queue(1)
  floor.set_presence(2, :off_shift)
  floor.set_station(2, 2, [])
  expect floor.suggest_move(60) is none
}

test "the operator has to be working, and a station able to take the work" {
  var floor = floor_with_queue(10)
  match each(0..4) {
    0 => floor.set_presence(3, :on_break)
    1 => {
      floor.set_skill(7, stitching, 1)
      floor.seat(7, 4)
    }
    2 => floor.set_station(4, 2, [joining])
    else => floor.set_station(4, 0, [stitching])
  }

  expect floor.suggest_move(600) is none
}

test "an operator with no station is suggested before an equal one who has" {
  var floor = floor_with_queue(10)
  floor.set_skill(7, stitching, 50)
  expect floor.suggest_move(600)?.operator == 7
}

test "work that nobody can sew is over any limit" {
  var floor = shirt_floor()
  floor.staff(1, 1, [joining])
  floor.set_station(2, 2, [joining])
  floor.cut_pair(1, 2)
  expect floor.suggest_move(u32.max_value()) == Suggestion {
    operator: 1,
    station: 2,
    replaces: none,
    skill: joining,
    seconds_before: F64.infinity(),
    seconds_after: 50.0,
  }
}

test "an operator who can't do the work gives up the only machine for it" {
  var floor = shirt_floor()
  floor.staff(1, 2, [stitching], 0)
  floor.set_skill(2, stitching, 100)
  floor.cut(1, collar)
  expect floor.suggest_move(600) is some(move) and move.operator == 2 and move.replaces == 1

  floor.set_station(5, 2, [stitching])
  expect floor.suggest_move(600) is some(move) and move.station == 5 and move.replaces is none

  floor.unseat(1)
  floor.seat(2, 1)
  expect floor.moves() == [(1, 1)]
  expect floor.unseat(9) fails :unknown_operator
}

test "a join that needs the one large station doesn't make its skill's other work look slow" {
  var floor = shirt_floor()
  floor.add_style(2, [Operation { skill: stitching, seconds: 6, parts: [body, collar, sleeves] }])
  for station in 1..=9 { floor.staff(u32(station), 2, [stitching]) }
  floor.staff(10, 3, [stitching])
  floor.set_station(11, 3, [stitching])
  floor.set_skill(11, stitching, 100)

  // Ten operators share 6,000 seconds of collars, and one of them has a join of 60.
  for tag in 1..=20 { floor.cut(u64(tag), collar) }
  for part in [body, collar, sleeves] {
    floor.add_bundle(Ticket { tag: 100 + part, style: 2, part, cloth: navy, count: 10 })
  }

  expect floor.suggest_move(606) is none
  expect floor.suggest_move(605)?.seconds_before == 606.0
}
