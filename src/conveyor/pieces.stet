// Takes pieces out of bundles, and counts those that are left.

part of conveyor

// Takes some garments' pieces out of a bundle where it is, and removes it if that empties it.
pub fn Conveyor.take_out(edit self, tag: Tag, count: u32) {
  require @carriers.has(tag), count <= @carriers[tag].bundle.count
  claim @pieces() == old @pieces() - count * (old @carriers)[tag].bundle.pieces_each
  claim @has_no_new_work(old self)
  claim if @carriers.has(tag) { @place(tag) == (old self).place(tag) }
  claim @carriers.has(tag) == (count < (old @carriers)[tag].bundle.count)
  claim every other: Tag {
    other == tag or identical(@carriers.get(other), (old @carriers).get(other))
  }

  match @carriers[tag].bundle.without(count) {
    some(rest) => @carriers[tag].bundle = rest
    none => _ = @remove(tag)
  }
}

// Takes the pieces that went into `made` out of these bundles, and puts it on the loop as `tag`,
// which has to be one that this frees. If it's finished, it leaves the floor instead.
pub fn Conveyor.replace_inputs(edit self, tags: [Tag], tag: Tag, take made: Bundle) {
  proved require are_distinct(tags), tags.has(tag), @count(tag) == made.count
  proved require every it in tags { made.count <= @count(it) }
  proved require made.pieces_each == tags.sum(it => @pieces_each(it))
  spec before = old self
  spec sewn = old made
  claim @pieces() == before.pieces() - if sewn.is_finished() { sewn.pieces() } else { 0 }
  claim @keeps_places(before, tags) and @keeps_bundles(before, tags) and @has_no_new_places(before)
  claim @keeps_jobs(before) and @keeps_recalls(before)
  claim if sewn.is_finished() {
    not @carriers.has(tag)
  } else {
    identical(@carriers.get(tag), Carrier { bundle: sewn, place: :on_loop })
  }

  claim every other in tags {
    other == tag or @count(other) == before.count(other) - sewn.count
  }

  claim every other, carrier in @carriers {
    other == tag or before.had_already(other, carrier.bundle)
  }

  @use_up(tags, made.count)
  if not made.is_finished() { @add(tag, made) }
}

// Takes the pieces for `count` garments out of each bundle, and puts any rest back on the loop.
fn Conveyor.use_up(edit self, tags: [Tag], count: u32) {
  proved require are_distinct(tags)
  proved require every tag in tags { @carriers.has(tag) and count <= @carriers[tag].bundle.count }
  spec before = old self
  claim @pieces() == before.pieces() - count * tags.sum(tag => before.pieces_each(tag))
  claim @has_no_new_work(before) and @keeps_places(before, tags) and @keeps_bundles(before, tags)
  claim @has_no_new_places(before) and @keeps_jobs(before) and @keeps_recalls(before)
  claim every tag in tags {
    @count(tag) == before.count(tag) - count and (@place(tag) else :on_loop) == :on_loop
  }

  for at, tag in tags {
    invariant @pieces() == before.pieces() - count * tags[..at].sum(it => before.pieces_each(it))
    invariant @has_no_new_work(before) and @keeps_places(before, tags)
    invariant @keeps_bundles(before, tags) and @has_no_new_places(before) and @keeps_jobs(before)
    invariant @keeps_recalls(before)
    invariant every it in tags[..at] {
      @count(it) == before.count(it) - count and (@place(it) else :on_loop) == :on_loop
    }

    invariant every later in at..tags.size {
      identical(@carriers.get(tags[later]), before.carriers.get(tags[later]))
    }

    if @remove(tag).without(count) is some(rest) { @add(tag, rest) }
  }
}

// Counts the cut pieces in every bundle on the floor, so a joined item counts once for each.
pub fn Conveyor.pieces_in_progress(self) -> Int {
  claim result == @pieces()

  var total = 0
  for _, carrier in @carriers { total += carrier.bundle.count * carrier.bundle.pieces_each }
  total
}

pub spec fn Conveyor.pieces(self) -> Int { @carriers.values().sum(it => it.bundle.pieces()) }

pub spec fn Conveyor.pieces_each(self, tag: Tag) -> Int {
  @carriers.get(tag)?.bundle.pieces_each else 0
}

// Returns how many garments a bundle has its part for, or 0 if it isn't on the floor.
pub spec fn Conveyor.count(self, tag: Tag) -> Int { @carriers.get(tag)?.bundle.count else 0 }
