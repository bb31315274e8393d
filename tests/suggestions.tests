// Suggestions that have to be of real help.

import ../src/balance { Suggestion }
import ../src/crew { OperatorId, StationId }
import ../src/samples { body, collar, hemming, sleeves, stitching }
import ../src/style { Skill }
import ./helpers/floors { hemmed, three_parts, two_parts, workshop }
import ./helpers/shorthand { cut, cut_several, deliver }

const limit = 1200

// A move to an empty station, for work that nobody can sew now.
fn rescue(
  operator: OperatorId,
  station: StationId,
  skill: Skill,
  seconds_after: F64,
) -> Suggestion {
  Suggestion {
    operator,
    station,
    replaces: none,
    skill,
    seconds_before: F64.infinity(),
    seconds_after,
  }
}

test "no help is sent for a job in hand whose starter is on a break" {
  var floor = workshop(
    [stitching, hemming, hemming, stitching],
    [[stitching], [hemming], [stitching, hemming]],
  )
  cut(edit floor, 1, body)
  cut_several(edit floor, 2, 25, [body], style: hemmed)
  _ = deliver(edit floor)
  floor.start(1, [1])
  floor.set_presence(1, :on_break)
  expect floor.suggest_move(limit) is none
}

test "a job that was left unfinished doesn't hold back a move that's needed" {
  var floor = workshop([stitching, hemming, stitching], [[stitching], [stitching, hemming]])
  floor.seat(2, 3)
  cut(edit floor, 1, body)
  cut(edit floor, 2, body, style: hemmed)
  _ = deliver(edit floor)
  floor.start(1, [1])
  floor.set_presence(1, :off_shift)
  expect floor.suggest_move(limit) == rescue(2, 2, hemming, 600.0)
}

test "no help is sent for work that's all staying at another station, or on its way there" {
  var floor = workshop([stitching, stitching], [[stitching], [stitching]])
  floor.unseat(2)
  cut_several(edit floor, 1, 4, [body])
  if each(true, false) { _ = deliver(edit floor) } else { _ = floor.dispatch() }
  expect floor.suggest_move(limit) is none

  cut(edit floor, 5, body)
  expect floor.suggest_move(limit)
    == Suggestion { ..rescue(2, 2, stitching, 1500.0), seconds_before: 3000.0 }
}

test "a recalled bundle is work that a helper could get, even if its station can sew it again" {
  var floor = workshop([stitching, stitching], [[stitching], [stitching]])
  floor.unseat(2)
  cut_several(edit floor, 1, 4, [body])
  _ = deliver(edit floor)
  floor.unseat(1)
  expect floor.recalls() == [1, 2, 3, 4]
  floor.seat(1, 1)
  expect floor.suggest_move(limit)
    == Suggestion { ..rescue(2, 2, stitching, 1200.0), seconds_before: 2400.0 }
}

test "the rest of a broken set isn't staying, even before it's listed as recalled" {
  var floor = workshop([stitching, stitching], [[stitching], [stitching]])
  floor.unseat(2)
  cut_several(edit floor, 1, 4, [body, collar], style: two_parts)
  _ = deliver(edit floor)
  floor.scrap(4, 10)
  expect floor.suggest_move(0) is none
  cut(edit floor, 5, collar, style: two_parts)
  expect floor.suggest_move(0)?.operator == 2
}

test "the job that a helper could get has to fit their station" {
  var floor = workshop([stitching, stitching], [[stitching], [stitching]])
  floor.unseat(2)
  cut_several(edit floor, 1, 4, [body])
  cut_several(edit floor, 5, 7, [body, collar, sleeves], style: three_parts)
  expect deliver(edit floor).size == 4
  floor.set_station(2, 2, [stitching])
  expect floor.suggest_move(limit) is none
  floor.set_station(2, 3, [stitching])
  expect floor.suggest_move(limit)
    == Suggestion { ..rescue(2, 2, stitching, 1500.0), seconds_before: 3000.0 }
}

test "a helper is sent to a station that's blocked by an unfinished job only if no other will do" {
  var floor = workshop([stitching, stitching], [[stitching], [stitching]], capacity: 2)
  floor.unseat(2)
  cut_several(edit floor, 1, 20, [body, collar], style: two_parts)
  _ = deliver(edit floor)
  floor.start(1, [1, 2])
  floor.set_presence(1, :off_shift)
  expect floor.suggest_move(limit) == rescue(2, 2, stitching, 5400.0)
  floor.set_station(2, 2, [hemming])
  expect floor.suggest_move(limit) == rescue(2, 1, stitching, 5400.0)
}

test "an idle operator is moved before one who is in mid-job" {
  var floor =
    workshop([stitching, stitching, hemming], [[stitching, hemming], [stitching, hemming]])
  cut(edit floor, 1, body)
  cut_several(edit floor, 2, 7, [body], style: hemmed)
  _ = deliver(edit floor)
  floor.start(1, [1])
  expect floor.suggest_move(limit) == rescue(2, 3, hemming, 3600.0)
}
