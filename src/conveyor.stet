// Where each bundle is, and how full each station is. The rest of what the conveyor keeps track of
// is in its parts, in src/conveyor/. Each file has its code first, and then its specs and lemmas.

part conveyor/giving, conveyor/in_hand, conveyor/matching, conveyor/pieces
part conveyor/recalled, conveyor/work_done

import ./bundle { Bundle, bundles_make_job }
import ./crew { StationId, Worker }
import ./orders { OrderId }
import ./refusal { Refusal }

// The number that a scanner reads from a bundle. It may be used again once that bundle is gone.
pub type Tag = u64

// A bundle is `waiting` from its scan at a station until it leaves, even while it's being sewn.
pub type Place = on_loop | incoming(StationId) | waiting(StationId)

pub fn Place.station(self) -> StationId? {
  match self {
    :on_loop => none
    :incoming(station) | :waiting(station) => station
  }
}

pub data Carrier { bundle: Bundle, place: Place } where not bundle.is_finished()

// A station's places. A bundle uses one from when it's sent there until it leaves.
pub data Rail { capacity: u32, used: u32 }

pub type Conveyor {
  pub readonly carriers: Map<Tag, Carrier> = Map(),
  pub readonly rails: Map<StationId, Rail> = Map(),
  pub readonly in_hand: Map<StationId, InHand> = Map(),
  // The bundles that the conveyor has been told to take back, and that still hold their places.
  pub readonly recalled: Set<Tag> = Set(),
}
  // **Capacity.**
  claim every station, rail in @rails { load(@carriers, station) == rail.used <= rail.capacity }
  claim every _, carrier in @carriers {
    if carrier.place.station() is some(station) { @rails.has(station) }
  }
  // **In hand.** A job in hand is a whole job, and is all at its station.
  claim every station, job in @in_hand { are_waiting(@carriers, station, job.tags) }
  claim every _, job in @in_hand { tags_make_job(@carriers, job.tags) }
  // **Recalls.**
  claim every tag in @recalled { @is_recallable(tag) }
  // **Capacity.** Only one call changes it.
  claim every method except [set_capacity] {
    every station: StationId { @capacity(station) == (old self).capacity(station) }
  }

pub fn Conveyor.new() -> Conveyor {
  claim result.pieces() == 0

  Conveyor {}
}

// Adds a station, or changes how many bundles it can hold.
pub fn Conveyor.set_capacity(edit self, station: StationId, capacity: u32) fails Refusal {
  claim identical(@carriers, old @carriers)
  claim if fails { identical(self, old self) } else { @capacity(station) == capacity }
  claim every other: StationId {
    other == station or @capacity(other) == (old self).capacity(other)
  }

  used = @rails.get(station)?.used else 0
  if used > capacity { fail :over_capacity }
  @rails[station] = Rail { capacity, used }
}

// Puts a bundle on the loop.
pub fn Conveyor.add(edit self, tag: Tag, take bundle: Bundle) {
  require not @carriers.has(tag), not bundle.is_finished()
  claim @pieces() == old @pieces() + old bundle.pieces()
  claim identical(@carriers.get(tag), Carrier { bundle: old bundle, place: :on_loop })
  claim every other: Tag {
    other == tag or identical(@carriers.get(other), (old @carriers).get(other))
  }

  @carriers[tag] = Carrier { bundle, place: :on_loop }
}

// Takes a bundle off the conveyor, which frees its place at any station and ends any recall. If it
// was in hand, the rest of its job no longer is.
pub fn Conveyor.remove(edit self, tag: Tag) -> Bundle {
  require @carriers.has(tag)
  claim identical(result, (old @carriers)[tag].bundle) and not @carriers.has(tag)
  claim @pieces() == old @pieces() - result.pieces()
  claim @keeps_jobs(old self) and @keeps_recalls(old self)
  claim every other: Tag {
    other == tag or identical(@carriers.get(other), (old @carriers).get(other))
  }

  @end_job_with(tag)
  @recalled.swap_remove(tag)
  carrier = @carriers.swap_remove(tag) else panic("the tag is required to be in use")
  if carrier.place.station() is some(station) { @rails[station].used -= 1 }
  prove every _, job in @in_hand {
    not job.tags.has(tag) and tags_make_job(old @carriers, job.tags)
  }

  prove every _, job in @in_hand { tags_make_job(@carriers, job.tags) } by {
    still_makes_job(old @carriers, @carriers, job.tags)
  }

  carrier.bundle
}

// Puts a bundle back on the loop from wherever it is. That frees its place, and ends any recall of
// it and any job that has it in hand. If `changed` is given, it goes back as that.
pub fn Conveyor.return_to_loop(edit self, tag: Tag, take changed: Bundle? = none) {
  require @carriers.has(tag)

  bundle = @remove(tag)
  @add(tag, changed else bundle)
}

// Sends a bundle from the loop to a station. Returns false if either isn't free.
pub fn Conveyor.send(edit self, tag: Tag, station: StationId) -> Bool {
  claim @pieces() == old @pieces() and @has_no_new_work(old self)
  claim @keeps_bundles(old self, [])
  claim result
    == ((old self).place(tag) == :on_loop
      and (old @rails).get(station) is some(was)
      and was.used < was.capacity)
  claim if result {
    (old self).place(tag) == :on_loop and @place(tag) == :incoming(station)
  }

  claim every other: Tag {
    (result and other == tag) or @place(other) == (old self).place(other)
  }

  edit carrier = @carriers.get(tag) else return false
  edit rail = @rails.get(station) else return false
  if carrier.place is not :on_loop or rail.used == rail.capacity { return false }
  carrier.place = :incoming(station)
  rail.used += 1
  true
}

// A scanner may read a tag twice, so a bundle that's there already is accepted.
pub fn Conveyor.arrive(edit self, tag: Tag, station: StationId) fails Refusal {
  claim @pieces() == old @pieces() and @has_no_new_work(old self)
  claim @keeps_places(old self, []) and @keeps_bundles(old self, [])
  claim if fails { identical(self, old self) } else { @place(tag) == :waiting(station) }

  edit carrier = @carriers.get(tag) else fail :unknown_bundle
  if carrier.place.station() != station { fail :wrong_station }
  carrier.place = :waiting(station)
}

// Looks up a tag that was read from this conveyor.
pub fn Conveyor.bundle(self, tag: Tag) -> read Bundle {
  (@carriers.get(tag) else panic("the tag came from this conveyor")).bundle
}

pub fn Conveyor.has_arrived(self, tag: Tag) -> Bool {
  @carriers.get(tag) is some(carrier) and carrier.place is :waiting(_)
}

// Returns the tags that are waiting at each station or on their way to it, and under none, those on
// the loop.
pub fn Conveyor.tags_by_station(self) -> Map<StationId?, List<Tag>> {
  claim every station, there in result {
    every tag in there {
      @carriers.get(tag) is some(it) and it.place.station() == station
    }
  }

  claim every tag, it in @carriers {
    result.get(it.place.station()) is some(there) and there.has(tag)
  }

  var tags = Map<StationId?, List<Tag>>()
  for tag, carrier in @carriers { tags.get_or_insert(carrier.place.station(), []).push(tag) }
  tags
}

pub spec fn Conveyor.capacity(self, station: StationId) -> u32? { @rails.get(station)?.capacity }

// Whether a station is large enough, when it's empty, for a job of `width` bundles.
pub spec fn Conveyor.can_hold(self, station: StationId, width: Int) -> Bool {
  @capacity(station) is some(capacity) and capacity >= width
}

spec fn load(carriers: Map<Tag, Carrier>, station: StationId) -> Int {
  carriers.values().count(it => it.place == :incoming(station) or it.place == :waiting(station))
}

pub spec fn Conveyor.place(self, tag: Tag) -> Place? { @carriers.get(tag)?.place }

// Whether every bundle that held a place at a station still does, apart from those that left.
pub spec fn Conveyor.keeps_places(self, before: Conveyor, left: [Tag]) -> Bool {
  every tag, was in before.carriers {
    was.place is :on_loop
      or left.has(tag)
      or (@carriers.get(tag) is some(now) and now.place.station() == was.place.station())
  }
}

// Whether each bundle is on the loop, or else just where it was.
pub spec fn Conveyor.has_no_new_places(self, before: Conveyor) -> Bool {
  every tag, now in @carriers { now.place is :on_loop or before.place(tag) == now.place }
}
