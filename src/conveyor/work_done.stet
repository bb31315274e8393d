// Spec functions for what has been done to each bundle, by which claims rule out skipped work.

part of conveyor

// Whether the same bundles are on the floor, wherever they are, apart from those with these tags.
pub spec fn Conveyor.keeps_bundles(self, before: Conveyor, changed: [Tag]) -> Bool {
  every tag: Tag {
    changed.has(tag) or identical(@carriers.get(tag)?.bundle, before.carriers.get(tag)?.bundle)
  }
}

pub spec fn Conveyor.has_had(self, tag: Tag, step: Int) -> Bool {
  @carriers.get(tag) is some(carrier) and carrier.bundle.has_had(step)
}

// Whether a bundle was there before, in the same cloth and order, with the same operations done,
// and with no fault that it has since lost.
pub spec fn Conveyor.had_already(self, tag: Tag, bundle: Bundle) -> Bool {
  @carriers.get(tag) is some(was)
    and was.bundle.cloth == bundle.cloth
    and was.bundle.order == bundle.order
    and was.bundle.style == bundle.style
    and was.bundle.sewn_by == bundle.sewn_by
    and every step, _ in was.bundle.faults { bundle.faults.has(step) }
}

// Whether no bundle has been added, relabeled or credited with an operation or repair since
// `before`.
pub spec fn Conveyor.has_no_new_work(self, before: Conveyor) -> Bool {
  every tag, carrier in @carriers { before.had_already(tag, carrier.bundle) }
}

// Whether a bundle is in the cloth and order of those with these tags, and has had just the
// operations that they had, and the one that they were due for.
pub spec fn Conveyor.would_make(self, tags: [Tag], made: Bundle) -> Bool {
  tags.size > 0
    and @carriers.get(tags[0]) is some(first)
    and made.cloth == first.bundle.cloth
    and made.order == first.bundle.order
    and made.style == first.bundle.style
    and every step in 0..made.sewn_by.size {
      made.has_had(step)
        == (step == first.bundle.due_step() or any tag in tags { @has_had(tag, step) })
    }
}
