// When a move is suggested, and which one.

import ../sewing { Floor }
import ../src/balance { Suggestion }
import ../src/crew { OperatorId, StationId }
import ../src/samples { body, collar, hemming, joining, sleeves, stitching }
import ../src/style { Operation, Skill }
import ./helpers/floors { hemmed, shirt_floor, three_parts, two_parts, vest, workshop }
import ./helpers/shorthand { cut, cut_several, deliver, dispatch, staff }

const limit = 1200

// Operator 1 has 1,200 seconds of collars to stitch. Operators 2 and 3 hem, and 3 could also
// stitch, at station 4.
fn floor_with_queue(bodies: u32) -> Floor {
  var floor = shirt_floor()
  staff(edit floor, 1, [stitching], capacity: 2)
  staff(edit floor, 2, [hemming], capacity: 2)
  staff(edit floor, 3, [hemming], capacity: 2)
  floor.set_skill(3, stitching, 50)
  floor.set_station(4, 2, [stitching])
  cut_several(edit floor, 1, 4, [collar])
  cut(edit floor, 5, body, bodies)
  _ = deliver(edit floor)
  floor
}

test "an operator is suggested once a queue is over the limit" {
  var floor = floor_with_queue(10)
  expect floor.suggest_move(1200) is none
  expect floor.suggest_move(1199) == Suggestion {
    operator: 3,
    station: 4,
    replaces: none,
    skill: stitching,
    seconds_before: 1200.0,
    seconds_after: 800.0,
  }

  floor.seat(3, 4)
  expect floor.suggest_move(0) is none
}

test "nobody is moved if that would leave as long a queue behind them" {
  expect floor_with_queue(59).suggest_move(60) is not none
  expect floor_with_queue(60).suggest_move(60) is none

  var floor = floor_with_queue(1)
  floor.set_presence(2, :off_shift)
  floor.set_station(2, 2, [])
  expect floor.suggest_move(60) is none
}

test "the operator has to be working, and a station able to take the work" {
  var floor = floor_with_queue(10)
  match each(0..4) {
    0 => floor.set_presence(3, :on_break)
    1 => {
      floor.set_skill(7, stitching, 1)
      floor.seat(7, 4)
    }
    2 => floor.set_station(4, 2, [joining])
    else => floor.set_station(4, 0, [stitching])
  }

  expect floor.suggest_move(600) is none
}

test "an operator with no station is suggested before an equal one who has" {
  var floor = floor_with_queue(10)
  floor.set_skill(7, stitching, 50)
  expect floor.suggest_move(600)?.operator == 7
}

test "work that nobody can sew is over any limit" {
  var floor = shirt_floor()
  staff(edit floor, 1, [joining], capacity: 1)
  floor.set_station(2, 2, [joining])
  cut_several(edit floor, 1, 2, [body, collar], style: vest)
  expect floor.suggest_move(u32.max_value()) == Suggestion {
    operator: 1,
    station: 2,
    replaces: none,
    skill: joining,
    seconds_before: F64.infinity(),
    seconds_after: 50.0,
  }
}

test "an operator who can't do the work gives up the only machine for it" {
  var floor = shirt_floor()
  staff(edit floor, 1, [stitching], capacity: 2, pace: 0)
  floor.set_skill(2, stitching, 100)
  cut(edit floor, 1, collar)
  expect floor.suggest_move(600) is some(move) and move.operator == 2 and move.replaces == 1

  floor.set_station(5, 2, [stitching])
  expect floor.suggest_move(600) is some(move) and move.station == 5 and move.replaces is none

  floor.unseat(1)
  floor.seat(2, 1)
  expect dispatch(edit floor) == [(1, 1)]
  expect floor.unseat(9) fails :unknown_operator
}

test "a join that needs the one large station doesn't make its skill's other work look slow" {
  var floor = shirt_floor()
  floor.add_style(2, [Operation { skill: stitching, seconds: 6, parts: [body, collar, sleeves] }])
  for station in 1..=9 { staff(edit floor, u32(station), [stitching], capacity: 2) }
  staff(edit floor, 10, [stitching], capacity: 3)
  floor.set_station(11, 3, [stitching])
  floor.set_skill(11, stitching, 100)

  // Ten operators share 6,000 seconds of collars, and one of them has a join of 60.
  cut_several(edit floor, 1, 20, [collar])
  cut_several(edit floor, 101, 103, [body, collar, sleeves], style: 2)

  expect floor.suggest_move(606) is none
  expect floor.suggest_move(605)?.seconds_before == 606.0
}

// A move to an empty station, for work that nobody can sew now.
fn rescue(
  operator: OperatorId,
  station: StationId,
  skill: Skill,
  seconds_after: F64,
) -> Suggestion {
  Suggestion {
    operator,
    station,
    replaces: none,
    skill,
    seconds_before: F64.infinity(),
    seconds_after,
  }
}

test "an operator counts in full toward each kind of work that their station does" {
  var floor = workshop([stitching, stitching], [[stitching, hemming]])
  floor.set_station(1, 4, [stitching, hemming])
  floor.set_skill(2, stitching, 100)
  cut_several(edit floor, 1, 2, [body])
  cut_several(edit floor, 3, 4, [body], style: hemmed)
  expect floor.suggest_move(limit) is none
  expect floor.suggest_move(limit - 1)
    == Suggestion { ..rescue(2, 2, stitching, 600.0), seconds_before: 1200.0 }
}

test "no help is sent for a job in hand whose starter is on a break" {
  var floor = workshop(
    [stitching, hemming, hemming, stitching],
    [[stitching], [hemming], [stitching, hemming]],
  )
  cut(edit floor, 1, body)
  cut_several(edit floor, 2, 25, [body], style: hemmed)
  _ = deliver(edit floor)
  floor.start(1, [1])
  floor.set_presence(1, :on_break)
  expect floor.suggest_move(limit) is none
}

test "a job that was left unfinished doesn't hold back a move that's needed" {
  var floor = workshop([stitching, hemming, stitching], [[stitching], [stitching, hemming]])
  floor.seat(2, 3)
  cut(edit floor, 1, body)
  cut(edit floor, 2, body, style: hemmed)
  _ = deliver(edit floor)
  floor.start(1, [1])
  floor.set_presence(1, :off_shift)
  expect floor.suggest_move(limit) == rescue(2, 2, hemming, 600.0)
}

test "no help is sent for work that's all staying at another station, or on its way there" {
  var floor = workshop([stitching, stitching], [[stitching], [stitching]])
  floor.unseat(2)
  cut_several(edit floor, 1, 4, [body])
  if each(true, false) { _ = deliver(edit floor) } else { _ = floor.dispatch() }
  expect floor.suggest_move(limit) is none

  cut(edit floor, 5, body)
  expect floor.suggest_move(limit)
    == Suggestion { ..rescue(2, 2, stitching, 1500.0), seconds_before: 3000.0 }
}

test "a recalled bundle is work that a helper could get, even if its station can sew it again" {
  var floor = workshop([stitching, stitching], [[stitching], [stitching]])
  floor.unseat(2)
  cut_several(edit floor, 1, 4, [body])
  _ = deliver(edit floor)
  floor.unseat(1)
  expect floor.recalls() == [1, 2, 3, 4]
  floor.seat(1, 1)
  expect floor.suggest_move(limit)
    == Suggestion { ..rescue(2, 2, stitching, 1200.0), seconds_before: 2400.0 }
}

test "the rest of a broken set isn't staying, even before it's listed as recalled" {
  var floor = workshop([stitching, stitching], [[stitching], [stitching]])
  floor.unseat(2)
  cut_several(edit floor, 1, 4, [body, collar], style: two_parts)
  _ = deliver(edit floor)
  floor.scrap(4, 10)
  expect floor.suggest_move(0) is none
  cut(edit floor, 5, collar, style: two_parts)
  expect floor.suggest_move(0)?.operator == 2
}

test "the job that a helper could get has to fit their station" {
  var floor = workshop([stitching, stitching], [[stitching], [stitching]])
  floor.unseat(2)
  cut_several(edit floor, 1, 4, [body])
  cut_several(edit floor, 5, 7, [body, collar, sleeves], style: three_parts)
  expect deliver(edit floor).size == 4
  floor.set_station(2, 2, [stitching])
  expect floor.suggest_move(limit) is none
  floor.set_station(2, 3, [stitching])
  expect floor.suggest_move(limit)
    == Suggestion { ..rescue(2, 2, stitching, 1500.0), seconds_before: 3000.0 }
}

test "a helper is sent to a station that's blocked by an unfinished job only if no other will do" {
  var floor = workshop([stitching, stitching], [[stitching], [stitching]], capacity: 2)
  floor.unseat(2)
  cut_several(edit floor, 1, 20, [body, collar], style: two_parts)
  _ = deliver(edit floor)
  floor.start(1, [1, 2])
  floor.set_presence(1, :off_shift)
  expect floor.suggest_move(limit) == rescue(2, 2, stitching, 5400.0)
  floor.set_station(2, 2, [hemming])
  expect floor.suggest_move(limit) == rescue(2, 1, stitching, 5400.0)
}

test "an idle operator is moved before one who is in mid-job" {
  var floor =
    workshop([stitching, stitching, hemming], [[stitching, hemming], [stitching, hemming]])
  cut(edit floor, 1, body)
  cut_several(edit floor, 2, 7, [body], style: hemmed)
  _ = deliver(edit floor)
  floor.start(1, [1])
  expect floor.suggest_move(limit) == rescue(2, 3, hemming, 3600.0)
}

test "an empty station with an unfinished job is chosen before one that someone has to give up" {
  var floor = workshop([stitching, stitching], [[stitching], [stitching]])
  floor.set_skill(2, stitching, 0)
  floor.set_skill(3, stitching, 100)
  cut_several(edit floor, 1, 6, [body])
  _ = deliver(edit floor)
  floor.start(1, [1])
  floor.set_presence(1, :off_shift)
  expect floor.suggest_move(limit) == rescue(3, 1, stitching, 3000.0)
}

test "a station with no job in hand matters more than an operator who isn't in mid-job" {
  var floor = workshop([], [])
  staff(edit floor, 1, [stitching])
  floor.set_station(1, 4, [stitching, hemming])
  floor.set_station(2, 4, [stitching])
  staff(edit floor, 3, [hemming])
  floor.set_skill(3, stitching, 100)
  staff(edit floor, 4, [stitching])
  cut_several(edit floor, 1, 2, [body])
  expect deliver(edit floor) == [(1, 1), (2, 4)]
  floor.start(1, [1])
  floor.start(4, [2])
  floor.set_presence(1, :off_shift)
  floor.set_station(4, 4, [])

  // Operator 3 is idle, but could only keep up the hemming from station 1, which is blocked.
  cut(edit floor, 3, body)
  cut(edit floor, 4, body, style: hemmed)
  expect floor.suggest_move(limit) == rescue(4, 2, stitching, 600.0)
}
