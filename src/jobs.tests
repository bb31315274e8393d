import ./bundle { Count }
import ./style { Operation, Style }

// Part 2 is hemmed, and parts 1 and 2 are joined to part 0 in turn.
const pocket: List<Operation> = [
  Operation { skill: 1, seconds: 5, parts: [2] },
  Operation { skill: 2, seconds: 7, parts: [0, 1] },
  Operation { skill: 2, seconds: 7, parts: [0, 2] },
]

// Takes each bundle's part, count and lot. Its tag is its position.
fn jobs_of(bundles: List<(Part, Count, u64)>) -> List<Job> {
  var conveyor = Conveyor()
  for tag, (part, count, lot) in bundles {
    conveyor.add(
      u64(tag),
      Bundle.cut(Frozen.of(Style(1, pocket)), Cloth { size: 1, lot }, part, count, tag),
    )
  }

  jobs_among(conveyor, conveyor.carriers.keys())
}

test "a bundle that needs no others is a job by itself" {
  expect jobs_of([(2, 10, 1)]) == [Job { tags: [0], step: 0, skill: 1, seconds: 50.0, serial: 0 }]
}

test "a join is a job once each of its parts is there, in one lot" {
  expect jobs_of([(0, 10, 1), (0, 10, 1), (1, 10, 2)]).is_empty()
  expect jobs_of([(1, 10, 2), (0, 10, 1), (0, 8, 2)])
    == [Job { tags: [2, 0], step: 1, skill: 2, seconds: 56.0, serial: 0 }]
}

test "full bundles go together before remnants, and older ones before newer" {
  expect jobs_of([(0, 1, 1), (0, 10, 1), (0, 10, 1), (1, 10, 1)]).map(job => job.tags) == [[1, 3]]
  expect jobs_of([(0, 1, 1), (0, 10, 1), (1, 10, 1), (1, 2, 1)]).map(job => job.tags)
    == [[1, 2], [0, 3]]
}
