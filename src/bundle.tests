import ./samples { body, collar, shirt, sleeves }

const navy = Cloth { size: 40, lot: 7 }

fn cut(part: Part, count: Count = 10, cloth: Cloth = navy, style: u32 = 1) -> Bundle {
  Bundle.cut(Frozen.of(Style(style, shirt)), cloth, part, count, Int(part))
}

// Returns a bundle that's ready for the join. The operator's number is 100 more than the part's.
fn ready(part: Part, count: Count = 10, cloth: Cloth = navy, style: u32 = 1) -> Bundle {
  sew([cut(part, count, cloth, style)], 100 + part)
}

test "three parts become a shirt that has had every operation" {
  joined = sew([ready(sleeves), ready(body), ready(collar)], 5)
  expect joined.part == body and joined.step == 4 and joined.pieces_each == 3
  expect joined.serial == 1 and not joined.is_finished()

  shirts = sew([joined], 6)
  expect shirts.is_finished() and shirts.sewn_by == [102, 103, 101, 5, 6]
  expect sew([shirts], 6) fails :wrong_parts
}

test "a part of another size, lot or style isn't joined" {
  odd = each(
    ready(collar, cloth: Cloth { ..navy, size: 42 }),
    ready(collar, cloth: Cloth { ..navy, lot: 8 }),
    ready(collar, style: 2),
  )

  expect sew([ready(body), odd, ready(sleeves)], 5) fails :mismatched
  expect sew([odd, ready(body), ready(sleeves)], 5) fails :mismatched
}

test "a join needs one of each part, with its own operations done" {
  expect sew([], 5) fails :wrong_parts
  expect sew([ready(body), ready(collar)], 5) fails :wrong_parts
  expect sew([ready(body), ready(collar), ready(collar)], 5) fails :wrong_parts
  expect sew([ready(body), ready(collar), ready(sleeves), ready(sleeves)], 5) fails :wrong_parts
  expect sew([ready(body), cut(collar), ready(sleeves)], 5) fails :wrong_parts
  expect sew([cut(collar), cut(collar)], 5) fails :wrong_parts
}

test "a join makes as many as the smallest bundle has pieces for" {
  expect sew([ready(body, 10), ready(collar, 8), ready(sleeves, 9)], 5).count == 8
  expect ready(body, 10).without(8)?.count == 2 and ready(body, 10).without(10) is none
}

test "a part that the style doesn't have is refused" { expect cut(99) fails :unknown_part }
