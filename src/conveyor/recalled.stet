// The recalls that stand. src/recalls.stet decides which bundles to recall.

part of conveyor

// Records that the conveyor has been told to take these bundles back from their stations.
pub fn Conveyor.recall(edit self, tags: [Tag]) {
  proved require every tag in tags { @is_recallable(tag) }

  @recalled.extend(tags)
}

// Returns those of a station's bundles that are free to be matched there, being neither in hand nor
// recalled.
pub fn Conveyor.matchable(self, queue: [Tag]) -> List<Tag> {
  claim every tag in result {
    queue.has(tag) and not @is_in_hand(tag) and not @recalled.has(tag)
  }

  queue.filter(tag => not @is_in_hand(tag) and not @recalled.has(tag))
}

// Whether a bundle is at a station or on its way to one, and isn't in hand.
pub spec fn Conveyor.is_recallable(self, tag: Tag) -> Bool {
  @carriers.get(tag) is some(it)
    and it.place.station() is some(station)
    and not (@in_hand.get(station) is some(job) and job.tags.has(tag))
}

// Whether the recalls that stand are just the earlier ones whose bundles have neither left their
// stations nor been started.
pub spec fn Conveyor.keeps_recalls(self, before: Conveyor) -> Bool {
  every tag: Tag {
    @recalled.has(tag) == (before.recalled.has(tag) and @is_recallable(tag))
  }
}
