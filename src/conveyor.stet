// Where each bundle is, and how full each station is.

import ./bundle { Bundle }
import ./crew { StationId }
import ./refusal { Refusal }

// The number that a scanner reads from a bundle. It may be used again once that bundle is gone.
pub type Tag = u64

// A bundle is `waiting` from its scan at a station until it leaves, even while it's being sewn.
pub type Place = on_loop | incoming(StationId) | waiting(StationId)

pub fn Place.station(self) -> StationId? {
  match self {
    :on_loop => none
    :incoming(station) | :waiting(station) => station
  }
}

pub data Carrier { bundle: Bundle, place: Place }
pub data Rail { capacity: u32, used: u32 }

pub type Conveyor {
  pub readonly carriers: Map<Tag, Carrier> = Map(),
  pub readonly rails: Map<StationId, Rail> = Map(),
}
  // **Capacity.**
  claim every station, rail in @rails { load(@carriers, station) == rail.used <= rail.capacity }
  claim every _, carrier in @carriers {
    if carrier.place.station() is some(station) { @rails.has(station) }
  }

spec fn load(carriers: Map<Tag, Carrier>, station: StationId) -> Int {
  carriers.values().count(it => it.place == :incoming(station) or it.place == :waiting(station))
}

pub spec fn Conveyor.pieces(self) -> Int { @carriers.values().sum(it => it.bundle.pieces()) }

pub fn Conveyor.new() -> Conveyor {
  claim result.pieces() == 0

  Conveyor {}
}

// Adds a station, or changes how many bundles it can hold.
pub fn Conveyor.set_capacity(edit self, station: StationId, capacity: u32) fails Refusal {
  claim identical(@carriers, old @carriers)
  claim if fails { identical(self, old self) } else { @rails[station].capacity == capacity }

  used = @rails.get(station)?.used else 0
  if used > capacity { fail :over_capacity }
  @rails[station] = Rail { capacity, used }
}

// Puts a bundle on the loop.
pub fn Conveyor.add(edit self, tag: Tag, take bundle: Bundle) {
  require not @carriers.has(tag)
  claim @pieces() == old @pieces() + old bundle.pieces()
  claim identical(@carriers.get(tag), Carrier { bundle: old bundle, place: :on_loop })
  claim every other: Tag {
    other == tag or identical(@carriers.get(other), (old @carriers).get(other))
  }

  @carriers[tag] = Carrier { bundle, place: :on_loop }
}

// Takes a bundle off the conveyor, which frees its place at any station.
pub fn Conveyor.remove(edit self, tag: Tag) -> Bundle {
  require @carriers.has(tag)
  claim identical(result, (old @carriers)[tag].bundle) and not @carriers.has(tag)
  claim @pieces() == old @pieces() - result.pieces()
  claim every other: Tag {
    other == tag or identical(@carriers.get(other), (old @carriers).get(other))
  }

  carrier = @carriers.swap_remove(tag) else panic("the tag is required to be in use")
  if carrier.place.station() is some(station) { @rails[station].used -= 1 }
  carrier.bundle
}

// Sends a bundle from the loop to a station. Returns false if either isn't free.
pub fn Conveyor.send(edit self, tag: Tag, station: StationId) -> Bool {
  claim @pieces() == old @pieces()

  edit carrier = @carriers.get(tag) else return false
  edit rail = @rails.get(station) else return false
  if carrier.place is not :on_loop or rail.used == rail.capacity { return false }
  carrier.place = :incoming(station)
  rail.used += 1
  true
}

// A scanner may read a tag twice, so a bundle that's there already is accepted.
pub fn Conveyor.arrive(edit self, tag: Tag, station: StationId) fails Refusal {
  claim @pieces() == old @pieces()
  claim if fails { identical(self, old self) }

  edit carrier = @carriers.get(tag) else fail :unknown_bundle
  if carrier.place.station() != station { fail :wrong_station }
  carrier.place = :waiting(station)
}

// Takes some garments' pieces out of a bundle where it is, and removes it if that empties it.
pub fn Conveyor.take_out(edit self, tag: Tag, count: u32) {
  require @carriers.has(tag), count <= @carriers[tag].bundle.count
  claim @pieces() == old @pieces() - count * (old @carriers)[tag].bundle.pieces_each
  claim @carriers.has(tag) == (count < (old @carriers)[tag].bundle.count)
  claim every other: Tag {
    other == tag or identical(@carriers.get(other), (old @carriers).get(other))
  }

  match @carriers[tag].bundle.without(count) {
    some(rest) => @carriers[tag].bundle = rest
    none => _ = @remove(tag)
  }
}

pub fn Conveyor.count_pieces(self) -> Int {
  claim result == @pieces()

  var total = 0
  for _, carrier in @carriers { total += carrier.bundle.count * carrier.bundle.pieces_each }
  total
}

// Looks up a tag that was read from this conveyor.
pub fn Conveyor.bundle(self, tag: Tag) -> read Bundle {
  (@carriers.get(tag) else panic("the tag came from this conveyor")).bundle
}

// Returns the tags that are waiting at each station or on their way to it, and under none, those on
// the loop.
pub fn Conveyor.tags_by_station(self) -> Map<StationId?, List<Tag>> {
  var tags = Map<StationId?, List<Tag>>()
  for tag, carrier in @carriers { tags.get_or_insert(carrier.place.station(), []).push(tag) }
  tags
}
