import ./bundle { Cloth }
import ./samples { collar, shirt }
import ./style { Style }

// Station 1 holds two bundles, and bundles 1 to 3 are on the loop.
fn three_bundles() -> Conveyor {
  var conveyor = Conveyor()
  conveyor.set_capacity(1, 2)
  for tag in 1..=3 {
    bundle = Bundle.cut(Frozen.of(Style(1, shirt)), Cloth { size: 40, lot: 7 }, collar, 10, tag)
    conveyor.add(u64(tag), bundle)
  }

  conveyor
}

test "incoming bundles take up a station's places, as waiting ones do" {
  var conveyor = three_bundles()
  expect conveyor.send(1, 1) and conveyor.send(2, 1) and not conveyor.send(3, 1)
  conveyor.arrive(1, 1)
  expect not conveyor.send(3, 1)
  _ = conveyor.remove(each(u64(1), 2))
  expect conveyor.send(3, 1)
}

test "a bundle is sent once, and only to a station that exists" {
  var conveyor = three_bundles()
  expect not conveyor.send(1, 9) and not conveyor.send(9, 1)
  expect conveyor.send(1, 1) and not conveyor.send(1, 1)
}

test "only the station that a bundle was sent to accepts it" {
  var conveyor = three_bundles()
  expect conveyor.arrive(1, 1) fails :wrong_station
  expect conveyor.send(1, 1)
  expect conveyor.arrive(1, 2) fails :wrong_station
  expect conveyor.arrive(9, 1) fails :unknown_bundle
  for _ in 0..2 { conveyor.arrive(1, 1) }
  expect conveyor.carriers[1].place == :waiting(1) and conveyor.rails[1].used == 1
}

test "a capacity can't go below what the station has" {
  var conveyor = three_bundles()
  expect conveyor.send(1, 1)
  expect conveyor.set_capacity(1, 0) fails :over_capacity
  conveyor.set_capacity(1, 1)
  expect not conveyor.send(2, 1)
}
