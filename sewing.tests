import ./src/samples { body, collar, hemming, inspecting, joining, shirt, sleeves, stitching }

const navy = Cloth { size: 40, lot: 7 }

fn shirt_floor() -> Floor {
  var floor = Floor()
  floor.add_style(1, shirt)
  floor
}

fn Floor.cut(edit self, tag: Tag, part: Part, count: u32 = 10, cloth: Cloth = navy) {
  @add_bundle(Ticket { tag, style: 1, part, cloth, count })
}

test "a new bundle is on the loop, due for its part's first operation" {
  var floor = shirt_floor()
  floor.cut(8, sleeves)
  floor.cut(5, collar, 12)
  ticket = Ticket { tag: 8, style: 1, part: sleeves, cloth: navy, count: 10 }
  expect floor.status(8) == Status { ticket, place: :on_loop, step: 1 }
  expect floor.tags() == [5, 8] and floor.status(9) is none
  expect floor.tally() == Tally { cut: 22, in_progress: 22, finished: 0, scrapped: 0 }
}

test "a bad ticket or a second style with one number is refused" {
  var floor = shirt_floor()
  floor.cut(1, collar)
  expect floor.cut(1, collar) fails :tag_in_use
  expect floor.cut(2, 99) fails :unknown_part
  expect floor.cut(2, collar, 0) fails :no_pieces
  expect floor.add_bundle(Ticket {
    tag: 2,
    style: 9,
    part: body,
    cloth: navy,
    count: 1,
  }) fails :unknown_style

  expect floor.add_style(1, shirt) fails :style_exists
  expect floor.tally().cut == 10
}

test "scrapping all of a bundle frees its tag" {
  var floor = shirt_floor()
  floor.cut(1, collar)
  floor.scrap(1, 3)
  expect floor.tally() == Tally { cut: 10, in_progress: 7, finished: 0, scrapped: 3 }
  expect floor.scrap(1, 8) fails :too_many_pieces
  expect floor.scrap(1, 0) fails :no_pieces
  floor.scrap(1, 7)
  expect floor.scrap(1, 1) fails :unknown_bundle
  floor.cut(1, body)
  expect floor.tally() == Tally { cut: 20, in_progress: 10, finished: 0, scrapped: 10 }
}
