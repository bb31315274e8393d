import ./samples { hemming, joining, stitching }

const ann: OperatorId = 1
const bo: OperatorId = 2

// Ann is at station 1, and station 2 is empty.
fn two_stations() -> Crew {
  var crew = Crew()
  for station in [u32(1), 2] { crew.set_machine(station, [stitching, hemming]) }
  crew.set_skill(ann, stitching, 120)
  crew.set_skill(ann, joining, 100)
  crew.set_skill(bo, hemming, 90)
  crew.seat(ann, 1)
  crew
}

test "work needs both the machine and the skill" {
  var crew = two_stations()
  expect crew.worker(1, stitching) == Worker { operator: ann, pace: 120, is_working: true }
  expect crew.worker(1, hemming) is none and crew.worker(1, joining) is none
  expect crew.worker(2, stitching) is none and crew.worker(9, stitching) is none

  crew.set_machine(1, [joining])
  expect crew.worker(1, stitching) is none and crew.worker(1, joining) is not none
  crew.set_skill(ann, joining, 0)
  expect crew.worker(1, joining) is none
}

test "an operator keeps their station through a break, but not after their shift" {
  var crew = two_stations()
  crew.set_presence(ann, :on_break)
  expect crew.worker(1, stitching) is none and crew.qualified(1, stitching) is not none
  crew.set_presence(ann, :working)
  expect crew.worker(1, stitching) is not none

  crew.set_presence(ann, :off_shift)
  expect crew.station_of(ann) is none
  expect crew.seat(ann, 1) fails :off_shift
}

test "an operator is at one station, and a station has one operator" {
  var crew = two_stations()
  expect crew.seat(bo, 1) fails :station_taken
  crew.seat(ann, 1)
  crew.seat(ann, 2)
  crew.seat(bo, 1)
  expect crew.station_of(ann) == 2 and crew.station_of(bo) == 1
}

test "unknown operators and stations are refused" {
  var crew = two_stations()
  expect crew.seat(9, 2) fails :unknown_operator
  expect crew.seat(ann, 9) fails :unknown_station
  expect crew.set_presence(9, :on_break) fails :unknown_operator
}
