// Changes to a bundle's order, by giving it to another or by closing the one that it has.

part of conveyor

// Changes a bundle's order, where it is. That's refused while it's being joined to others, since
// their job could then be neither finished nor recalled.
pub fn Conveyor.give(edit self, tag: Tag, order: OrderId?) fails Refusal {
  require @carriers.has(tag)
  spec is_same = (old @carriers)[tag].bundle.order == order
  claim succeeds == (is_same or not (old self).is_being_joined(tag))
  claim if fails or is_same { identical(self, old self) }
  claim if succeeds { @has_given(old self, tag, order) }
  claim @pieces() == old @pieces()

  if @carriers[tag].bundle.order == order { return }
  if @is_being_joined(tag) { fail :job_in_hand }
  @carriers[tag].bundle.give_to(order)
}

// Leaves an order's bundles where they are, with no order.
pub fn Conveyor.release(edit self, order: OrderId) {
  claim @pieces() == old @pieces() and are_released(@carriers, old @carriers, order)

  spec before = old self
  tags = @carriers.keys()
  for at, tag in tags {
    invariant @pieces() == before.pieces()
    invariant every station, rail in @rails { load(@carriers, station) == rail.used }
    invariant every it: Tag { @carriers.has(it) == before.carriers.has(it) }
    invariant every done in 0..at {
      @carriers[tags[done]].is_released(before.carriers[tags[done]], order)
    }

    invariant every later in at..tags.size {
      identical(@carriers[tags[later]], before.carriers[tags[later]])
    }

    edit bundle = @carriers[tag].bundle
    if bundle.order == order { bundle.give_to(none) }
  }

  prove are_released(@carriers, before.carriers, order)
  prove every _, job in @in_hand { tags_make_job(@carriers, job.tags) } by {
    makes_job_once_released(before.carriers, @carriers, order, job.tags)
  }
}

// Whether one bundle has this order now, and nothing else has changed.
pub spec fn Conveyor.has_given(self, before: Conveyor, tag: Tag, order: OrderId?) -> Bool {
  @carriers.get(tag) is some(now)
    and before.carriers.get(tag) is some(was)
    and now.bundle.order == order
    and now.bundle.is_same_but_for_order(was.bundle)
    and now.place == was.place
    and identical(@rails, before.rails)
    and identical(@in_hand, before.in_hand)
    and identical(@recalled, before.recalled)
    and every other: Tag {
      other == tag or identical(@carriers.get(other), before.carriers.get(other))
    }
}

// Whether an order's bundles have lost it, and nothing else about any bundle has changed.
pub spec fn are_released(
  now: Map<Tag, Carrier>,
  before: Map<Tag, Carrier>,
  order: OrderId,
) -> Bool {
  every tag: Tag {
    now.has(tag) == before.has(tag) and if now.has(tag) { now[tag].is_released(before[tag], order) }
  }
}

spec fn Carrier.is_released(self, was: Carrier, order: OrderId) -> Bool {
  @place == was.place
    and @bundle.is_same_but_for_order(was.bundle)
    and @bundle.order == if was.bundle.order == order { none } else { was.bundle.order }
}

proof fn makes_job_once_released(
  before: Map<Tag, Carrier>,
  now: Map<Tag, Carrier>,
  order: OrderId,
  tags: [Tag],
) {
  require tags_make_job(before, tags), are_released(now, before, order)
  claim tags_make_job(now, tags)
}
