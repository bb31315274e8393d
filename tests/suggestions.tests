// Suggestions that have to be of real help.

import ../sewing { Ticket }
import ../src/balance { Suggestion }
import ../src/bundle { Cloth }
import ./floors { deliver }
import ./workshop { add_bundles, workshop }

const limit = 1200

// A move to an empty station, for work that nobody can sew now.
fn rescue(operator: u32, station: u32, skill: u32, seconds_after: F64) -> Suggestion {
  Suggestion {
    operator,
    station,
    replaces: none,
    skill,
    seconds_before: F64.infinity(),
    seconds_after,
  }
}

test "no help is sent for a job in hand whose starter is on a break" {
  var floor = workshop([1, 2, 2, 1], [[1], [2], [1, 2]])
  add_bundles(edit floor, 1, 1, 1)
  add_bundles(edit floor, 2, 2, 25)
  _ = deliver(edit floor)
  floor.start(1, [1])
  floor.set_presence(1, :on_break)
  expect floor.suggest_move(limit) is none
}

test "a job that was left unfinished doesn't hold back a move that's needed" {
  var floor = workshop([1, 2, 1], [[1], [1, 2]])
  floor.seat(2, 3)
  add_bundles(edit floor, 1, 1, 1)
  add_bundles(edit floor, 2, 2, 2)
  _ = deliver(edit floor)
  floor.start(1, [1])
  floor.set_presence(1, :off_shift)
  expect floor.suggest_move(limit) == rescue(2, 2, 2, 600.0)
}

test "no help is sent for work that's all staying at another station, or on its way there" {
  var floor = workshop([1, 1], [[1], [1]])
  floor.unseat(2)
  add_bundles(edit floor, 1, 1, 4)
  if each(true, false) { _ = deliver(edit floor) } else { _ = floor.dispatch() }
  expect floor.suggest_move(limit) is none

  add_bundles(edit floor, 1, 5, 5)
  expect floor.suggest_move(limit)
    == Suggestion { ..rescue(2, 2, 1, 1500.0), seconds_before: 3000.0 }
}

test "a recalled bundle is work that a helper could get, even if its station can sew it again" {
  var floor = workshop([1, 1], [[1], [1]])
  floor.unseat(2)
  add_bundles(edit floor, 1, 1, 4)
  _ = deliver(edit floor)
  floor.unseat(1)
  expect floor.recalls() == [1, 2, 3, 4]
  floor.seat(1, 1)
  expect floor.suggest_move(limit)
    == Suggestion { ..rescue(2, 2, 1, 1200.0), seconds_before: 2400.0 }
}

test "the rest of a broken set isn't staying, even before it's listed as recalled" {
  var floor = workshop([1, 1], [[1], [1]])
  floor.unseat(2)
  add_bundles(edit floor, 3, 1, 4)
  _ = deliver(edit floor)
  floor.scrap(4, 10)
  expect floor.suggest_move(0) is none
  floor.add_bundle(Ticket {
    tag: 5,
    style: 3,
    part: 2,
    cloth: Cloth { size: 40, lot: 7 },
    count: 10,
  })

  expect floor.suggest_move(0)?.operator == 2
}

test "the job that a helper could get has to fit their station" {
  var floor = workshop([1, 1], [[1], [1]])
  floor.unseat(2)
  add_bundles(edit floor, 1, 1, 4)
  add_bundles(edit floor, 4, 5, 7)
  expect deliver(edit floor).size == 4
  floor.set_station(2, 2, [1])
  expect floor.suggest_move(limit) is none
  floor.set_station(2, 3, [1])
  expect floor.suggest_move(limit)
    == Suggestion { ..rescue(2, 2, 1, 1500.0), seconds_before: 3000.0 }
}

test "a helper is sent to a station that's blocked by an unfinished job only if no other will do" {
  var floor = workshop([1, 1], [[1], [1]], capacity: 2)
  floor.unseat(2)
  add_bundles(edit floor, 3, 1, 20)
  _ = deliver(edit floor)
  floor.start(1, [1, 2])
  floor.set_presence(1, :off_shift)
  expect floor.suggest_move(limit) == rescue(2, 2, 1, 5400.0)
  floor.set_station(2, 2, [2])
  expect floor.suggest_move(limit) == rescue(2, 1, 1, 5400.0)
}

test "an idle operator is moved before one who is in mid-job" {
  var floor = workshop([1, 1, 2], [[1, 2], [1, 2]])
  add_bundles(edit floor, 1, 1, 1)
  add_bundles(edit floor, 2, 2, 7)
  _ = deliver(edit floor)
  floor.start(1, [1])
  expect floor.suggest_move(limit) == rescue(2, 3, 2, 3600.0)
}
