// The bundles that a station names in a report, and whether they make a job.

part of conveyor

// Returns copies of the bundles that a station says it has sewn together.
pub fn Conveyor.waiting_bundles(self, station: StationId, tags: [Tag]) -> List<Bundle>
    fails Refusal {
  claim succeeds == (are_distinct(tags) and every tag in tags { @place(tag) == :waiting(station) })
  claim if succeeds { result.size == tags.size }
  claim if succeeds { tags_make_job(@carriers, tags) == bundles_make_job(result) }
  claim if succeeds {
    result.sum(it => it.pieces_each) == tags.sum(tag => @pieces_each(tag))
  }

  claim if succeeds {
    every at, tag in tags {
      @carriers.has(tag) and identical(result[at], @carriers[tag].bundle)
    }
  }

  if tags.any(tag => not @carriers.has(tag)) { fail :unknown_bundle }
  if tags.any(tag => @carriers[tag].place != :waiting(station)) { fail :not_at_station }
  if not are_distinct(tags) { fail :wrong_parts }
  tags.map(tag => @carriers[tag].bundle)
}

pub fn are_distinct(tags: [Tag]) -> Bool {
  every later in 0..tags.size {
    every earlier in 0..later { tags[earlier] != tags[later] }
  }
}

pub spec fn are_waiting(carriers: Map<Tag, Carrier>, station: StationId, tags: [Tag]) -> Bool {
  every tag in tags { carriers.get(tag)?.place == :waiting(station) }
}

// Whether the bundles with these tags, in any order, are what one operation takes: a bundle for
// repair by itself, or else one of each part, all due for that operation and in one order, style,
// size and lot.
//
// `bundles_make_job` says the same of copies of the bundles, and `tags_make_job_in_part_order` also
// asks that the tags follow the operation's list of parts.
pub spec fn tags_make_job(carriers: Map<Tag, Carrier>, tags: [Tag]) -> Bool {
  opaque

  tags.size > 0 and every tag in tags {
    carriers.get(tag) is some(it)
      and tags.size == it.bundle.width()
      and if it.bundle.faults.size == 0 {
        every other in tags {
          carriers.get(other) is some(mate) and mate.bundle.is_level_with(it.bundle)
        }
          and every part in it.bundle.style.operations[it.bundle.step].parts {
            any other in tags { carriers.get(other)?.bundle.part == part }
          }
      }
  }
}

// Whether bundles with one style number all have the same operations.
pub spec fn Conveyor.styles_agree(self) -> Bool {
  every _, a in @carriers {
    every _, b in @carriers {
      if a.bundle.style.id == b.bundle.style.id { a.bundle.style == b.bundle.style }
    }
  }
}

proof fn makes_job_in_any_order(carriers: Map<Tag, Carrier>, first: [Tag], second: [Tag]) {
  require tags_make_job(carriers, first), first.size == second.size
  require every tag in first { second.has(tag) }
  require every tag in second { first.has(tag) }
  claim tags_make_job(carriers, second)
}

proof fn still_makes_job(before: Map<Tag, Carrier>, now: Map<Tag, Carrier>, tags: [Tag]) {
  require tags_make_job(before, tags)
  require every tag in tags { identical(now.get(tag), before.get(tag)) }
  claim tags_make_job(now, tags)
}
