// Where each bundle is, and how full each station is.

part conveyor/in_hand
part conveyor/giving
part conveyor/recalled

import ./bundle { Bundle, are_one_job }
import ./crew { StationId, Worker }
import ./orders { OrderId }
import ./refusal { Refusal }

// The number that a scanner reads from a bundle. It may be used again once that bundle is gone.
pub type Tag = u64

// A bundle is `waiting` from its scan at a station until it leaves, even while it's being sewn.
pub type Place = on_loop | incoming(StationId) | waiting(StationId)

pub fn Place.station(self) -> StationId? {
  match self {
    :on_loop => none
    :incoming(station) | :waiting(station) => station
  }
}

pub data Carrier { bundle: Bundle, place: Place } where not bundle.is_finished()
pub data Rail { capacity: u32, used: u32 }

pub type Conveyor {
  pub readonly carriers: Map<Tag, Carrier> = Map(),
  pub readonly rails: Map<StationId, Rail> = Map(),
  pub readonly in_hand: Map<StationId, InHand> = Map(),
  // The bundles that the conveyor has been told to take back, and that still hold their places.
  pub readonly recalled: Set<Tag> = Set(),
}
  // **Capacity.**
  claim every station, rail in @rails { load(@carriers, station) == rail.used <= rail.capacity }
  claim every _, carrier in @carriers {
    if carrier.place.station() is some(station) { @rails.has(station) }
  }
  claim every station, job in @in_hand { are_waiting(@carriers, station, job.tags) }
  claim every _, job in @in_hand { go_together(@carriers, job.tags) }
  claim every tag in @recalled { @is_recallable(tag) }
  claim every method except [set_capacity] {
    every station: StationId { @capacity(station) == (old self).capacity(station) }
  }

pub spec fn Conveyor.capacity(self, station: StationId) -> u32? { @rails.get(station)?.capacity }

// Whether a station is large enough, when it's empty, for a job of `width` bundles.
pub spec fn Conveyor.can_hold(self, station: StationId, width: Int) -> Bool {
  @capacity(station) is some(capacity) and capacity >= width
}

spec fn load(carriers: Map<Tag, Carrier>, station: StationId) -> Int {
  carriers.values().count(it => it.place == :incoming(station) or it.place == :waiting(station))
}

pub spec fn are_waiting(carriers: Map<Tag, Carrier>, station: StationId, tags: [Tag]) -> Bool {
  every tag in tags { carriers.get(tag)?.place == :waiting(station) }
}

// Whether these bundles, in any order, are what one operation takes: a bundle for repair by itself,
// or else one of each part, all due for that operation and in one order, style, size and lot.
pub spec fn go_together(carriers: Map<Tag, Carrier>, tags: [Tag]) -> Bool {
  opaque

  tags.size > 0 and every tag in tags {
    carriers.get(tag) is some(it)
      and tags.size == it.bundle.width()
      and if it.bundle.faults.size == 0 {
        every other in tags {
          carriers.get(other) is some(mate) and mate.bundle.is_level_with(it.bundle)
        }
          and every part in it.bundle.style.operations[it.bundle.step].parts {
            any other in tags { carriers.get(other)?.bundle.part == part }
          }
      }
  }
}

proof fn go_together_in_any_order(carriers: Map<Tag, Carrier>, first: [Tag], second: [Tag]) {
  require go_together(carriers, first), first.size == second.size
  require every tag in first { second.has(tag) }
  require every tag in second { first.has(tag) }
  claim go_together(carriers, second)
}

proof fn still_go_together(before: Map<Tag, Carrier>, now: Map<Tag, Carrier>, tags: [Tag]) {
  require go_together(before, tags)
  require every tag in tags { identical(now.get(tag), before.get(tag)) }
  claim go_together(now, tags)
}

pub spec fn Conveyor.place(self, tag: Tag) -> Place? { @carriers.get(tag)?.place }

// Whether every bundle that held a place at a station still does, apart from those that left.
pub spec fn Conveyor.keeps_places(self, before: Conveyor, left: [Tag]) -> Bool {
  every tag, was in before.carriers {
    was.place is :on_loop
      or left.has(tag)
      or (@carriers.get(tag) is some(now) and now.place.station() == was.place.station())
  }
}

// Whether each bundle is on the loop, or else just where it was.
pub spec fn Conveyor.has_no_new_places(self, before: Conveyor) -> Bool {
  every tag, now in @carriers { now.place is :on_loop or before.place(tag) == now.place }
}

// Whether bundles with one style number all have the same operations.
pub spec fn Conveyor.styles_agree(self) -> Bool {
  every _, a in @carriers {
    every _, b in @carriers {
      if a.bundle.style.id == b.bundle.style.id { a.bundle.style == b.bundle.style }
    }
  }
}

pub spec fn Conveyor.pieces(self) -> Int { @carriers.values().sum(it => it.bundle.pieces()) }

pub spec fn Conveyor.pieces_each(self, tag: Tag) -> Int {
  @carriers.get(tag)?.bundle.pieces_each else 0
}

// Returns how many garments a bundle has its part for, or 0 if it isn't on the floor.
pub spec fn Conveyor.count(self, tag: Tag) -> Int { @carriers.get(tag)?.bundle.count else 0 }

// Whether the same bundles are on the floor, wherever they are, apart from those with these tags.
pub spec fn Conveyor.keeps_bundles(self, before: Conveyor, changed: [Tag]) -> Bool {
  every tag: Tag {
    changed.has(tag) or identical(@carriers.get(tag)?.bundle, before.carriers.get(tag)?.bundle)
  }
}

pub spec fn Conveyor.has_had(self, tag: Tag, step: Int) -> Bool {
  @carriers.get(tag) is some(carrier) and carrier.bundle.has_had(step)
}

// Whether a bundle was there before, in the same cloth and order, with the same operations done,
// and with no fault that it has since lost.
pub spec fn Conveyor.had_already(self, tag: Tag, bundle: Bundle) -> Bool {
  @carriers.get(tag) is some(was)
    and was.bundle.cloth == bundle.cloth
    and was.bundle.order == bundle.order
    and was.bundle.style == bundle.style
    and was.bundle.sewn_by == bundle.sewn_by
    and every step, _ in was.bundle.faults { bundle.faults.has(step) }
}

// Whether no bundle has been added, relabeled or credited with an operation or repair since
// `before`.
pub spec fn Conveyor.has_no_new_work(self, before: Conveyor) -> Bool {
  every tag, carrier in @carriers { before.had_already(tag, carrier.bundle) }
}

// Whether a bundle is in the cloth and order of those with these tags, and has had just the
// operations that they had, and the one that they were due for.
pub spec fn Conveyor.would_make(self, tags: [Tag], made: Bundle) -> Bool {
  tags.size > 0
    and @carriers.get(tags[0]) is some(first)
    and made.cloth == first.bundle.cloth
    and made.order == first.bundle.order
    and made.style == first.bundle.style
    and every step in 0..made.sewn_by.size {
      made.has_had(step) == (step == first.bundle.due() or any tag in tags { @has_had(tag, step) })
    }
}

pub fn Conveyor.new() -> Conveyor {
  claim result.pieces() == 0

  Conveyor {}
}

// Adds a station, or changes how many bundles it can hold.
pub fn Conveyor.set_capacity(edit self, station: StationId, capacity: u32) fails Refusal {
  claim identical(@carriers, old @carriers)
  claim if fails { identical(self, old self) } else { @capacity(station) == capacity }
  claim every other: StationId {
    other == station or @capacity(other) == (old self).capacity(other)
  }

  used = @rails.get(station)?.used else 0
  if used > capacity { fail :over_capacity }
  @rails[station] = Rail { capacity, used }
}

// Puts a bundle on the loop.
pub fn Conveyor.add(edit self, tag: Tag, take bundle: Bundle) {
  require not @carriers.has(tag), not bundle.is_finished()
  claim @pieces() == old @pieces() + old bundle.pieces()
  claim identical(@carriers.get(tag), Carrier { bundle: old bundle, place: :on_loop })
  claim every other: Tag {
    other == tag or identical(@carriers.get(other), (old @carriers).get(other))
  }

  @carriers[tag] = Carrier { bundle, place: :on_loop }
}

// Takes a bundle off the conveyor, which frees its place at any station and ends any recall. If it
// was in hand, the rest of its job no longer is.
pub fn Conveyor.remove(edit self, tag: Tag) -> Bundle {
  require @carriers.has(tag)
  claim identical(result, (old @carriers)[tag].bundle) and not @carriers.has(tag)
  claim @pieces() == old @pieces() - result.pieces()
  claim @keeps_jobs(old self) and @keeps_recalls(old self)
  claim every other: Tag {
    other == tag or identical(@carriers.get(other), (old @carriers).get(other))
  }

  @end_job_with(tag)
  @recalled.swap_remove(tag)
  carrier = @carriers.swap_remove(tag) else panic("the tag is required to be in use")
  if carrier.place.station() is some(station) { @rails[station].used -= 1 }
  prove every _, job in @in_hand {
    not job.tags.has(tag) and go_together(old @carriers, job.tags)
  }

  prove every _, job in @in_hand { go_together(@carriers, job.tags) } by {
    still_go_together(old @carriers, @carriers, job.tags)
  }

  carrier.bundle
}

// Sends a bundle from the loop to a station. Returns false if either isn't free.
pub fn Conveyor.send(edit self, tag: Tag, station: StationId) -> Bool {
  claim @pieces() == old @pieces() and @has_no_new_work(old self)
  claim @keeps_bundles(old self, [])
  claim result
    == ((old self).place(tag) == :on_loop
      and (old @rails).get(station) is some(was)
      and was.used < was.capacity)
  claim if result {
    (old self).place(tag) == :on_loop and @place(tag) == :incoming(station)
  }

  claim every other: Tag {
    (result and other == tag) or @place(other) == (old self).place(other)
  }

  edit carrier = @carriers.get(tag) else return false
  edit rail = @rails.get(station) else return false
  if carrier.place is not :on_loop or rail.used == rail.capacity { return false }
  carrier.place = :incoming(station)
  rail.used += 1
  true
}

// A scanner may read a tag twice, so a bundle that's there already is accepted.
pub fn Conveyor.arrive(edit self, tag: Tag, station: StationId) fails Refusal {
  claim @pieces() == old @pieces() and @has_no_new_work(old self)
  claim @keeps_places(old self, []) and @keeps_bundles(old self, [])
  claim if fails { identical(self, old self) } else { @place(tag) == :waiting(station) }

  edit carrier = @carriers.get(tag) else fail :unknown_bundle
  if carrier.place.station() != station { fail :wrong_station }
  carrier.place = :waiting(station)
}

// Takes some garments' pieces out of a bundle where it is, and removes it if that empties it.
pub fn Conveyor.take_out(edit self, tag: Tag, count: u32) {
  require @carriers.has(tag), count <= @carriers[tag].bundle.count
  claim @pieces() == old @pieces() - count * (old @carriers)[tag].bundle.pieces_each
  claim @has_no_new_work(old self)
  claim if @carriers.has(tag) { @place(tag) == (old self).place(tag) }
  claim @carriers.has(tag) == (count < (old @carriers)[tag].bundle.count)
  claim every other: Tag {
    other == tag or identical(@carriers.get(other), (old @carriers).get(other))
  }

  match @carriers[tag].bundle.without(count) {
    some(rest) => @carriers[tag].bundle = rest
    none => _ = @remove(tag)
  }
}

// Returns copies of the bundles that a station says it has sewn together.
pub fn Conveyor.waiting_bundles(self, station: StationId, tags: [Tag]) -> List<Bundle>
    fails Refusal {
  claim succeeds == (are_distinct(tags) and every tag in tags { @place(tag) == :waiting(station) })
  claim if succeeds { result.size == tags.size }
  claim if succeeds { go_together(@carriers, tags) == are_one_job(result) }
  claim if succeeds {
    result.sum(it => it.pieces_each) == tags.sum(tag => @pieces_each(tag))
  }

  claim if succeeds {
    every at, tag in tags {
      @carriers.has(tag) and identical(result[at], @carriers[tag].bundle)
    }
  }

  if tags.any(tag => not @carriers.has(tag)) { fail :unknown_bundle }
  if tags.any(tag => @carriers[tag].place != :waiting(station)) { fail :not_at_station }
  if not are_distinct(tags) { fail :wrong_parts }
  tags.map(tag => @carriers[tag].bundle)
}

pub fn are_distinct(tags: [Tag]) -> Bool {
  every later in 0..tags.size {
    every earlier in 0..later { tags[earlier] != tags[later] }
  }
}

// Takes the pieces for `count` garments out of each bundle, and puts any rest back on the loop.
pub fn Conveyor.use_up(edit self, tags: [Tag], count: u32) {
  proved require are_distinct(tags)
  proved require every tag in tags { @carriers.has(tag) and count <= @carriers[tag].bundle.count }
  spec before = old self
  claim @pieces() == before.pieces() - count * tags.sum(tag => before.pieces_each(tag))
  claim @has_no_new_work(before) and @keeps_places(before, tags) and @keeps_bundles(before, tags)
  claim @has_no_new_places(before) and @keeps_jobs(before) and @keeps_recalls(before)
  claim every tag in tags {
    @count(tag) == before.count(tag) - count and (@place(tag) else :on_loop) == :on_loop
  }

  for at, tag in tags {
    invariant @pieces() == before.pieces() - count * tags[..at].sum(it => before.pieces_each(it))
    invariant @has_no_new_work(before) and @keeps_places(before, tags)
    invariant @keeps_bundles(before, tags) and @has_no_new_places(before) and @keeps_jobs(before)
    invariant @keeps_recalls(before)
    invariant every it in tags[..at] {
      @count(it) == before.count(it) - count and (@place(it) else :on_loop) == :on_loop
    }

    invariant every later in at..tags.size {
      identical(@carriers.get(tags[later]), before.carriers.get(tags[later]))
    }

    if @remove(tag).without(count) is some(rest) { @add(tag, rest) }
  }
}

pub fn Conveyor.count_pieces(self) -> Int {
  claim result == @pieces()

  var total = 0
  for _, carrier in @carriers { total += carrier.bundle.count * carrier.bundle.pieces_each }
  total
}

// Looks up a tag that was read from this conveyor.
pub fn Conveyor.bundle(self, tag: Tag) -> read Bundle {
  (@carriers.get(tag) else panic("the tag came from this conveyor")).bundle
}

pub fn Conveyor.has_arrived(self, tag: Tag) -> Bool {
  @carriers.get(tag) is some(carrier) and carrier.place is :waiting(_)
}

// Returns the tags that are waiting at each station or on their way to it, and under none, those on
// the loop.
pub fn Conveyor.tags_by_station(self) -> Map<StationId?, List<Tag>> {
  claim every station, there in result {
    every tag in there {
      @carriers.get(tag) is some(it) and it.place.station() == station
    }
  }

  claim every tag, it in @carriers {
    result.get(it.place.station()) is some(there) and there.has(tag)
  }

  var tags = Map<StationId?, List<Tag>>()
  for tag, carrier in @carriers { tags.get_or_insert(carrier.place.station(), []).push(tag) }
  tags
}
