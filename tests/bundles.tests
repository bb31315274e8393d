// Adding bundles, scrapping them and counting their pieces.

import ../sewing { Status, Tally, Ticket }
import ../src/bundle { Cloth }
import ../src/samples { body, collar, shirt, sleeves }
import ./helpers/floors { floor_at_join, shirt_floor }
import ./helpers/shorthand { cut }

test "a new bundle is on the loop, due for its part's first operation" {
  var floor = shirt_floor()
  cut(edit floor, 8, sleeves)
  cut(edit floor, 5, collar, 12)
  ticket = Ticket { tag: 8, style: 1, part: sleeves, cloth: Cloth { size: 40, lot: 7 }, count: 10 }
  expect floor.status(8)
    == Status { ticket, place: :on_loop, step: 1, is_repair: false, is_in_hand: false }
  expect floor.tags() == [5, 8] and floor.status(9) is none
  expect floor.tally() == Tally { cut: 22, in_progress: 22, finished: 0, scrapped: 0 }
}

test "a bad ticket or a second style with one number is refused" {
  var floor = shirt_floor()
  cut(edit floor, 1, collar)
  expect cut(edit floor, 1, collar) fails :tag_in_use
  expect cut(edit floor, 2, 99) fails :unknown_part
  expect cut(edit floor, 2, collar, 0) fails :no_pieces
  expect cut(edit floor, 2, body, 1, style: 9) fails :unknown_style
  expect floor.add_style(1, shirt) fails :style_exists
  expect floor.tally().cut == 10
}

test "scrapping all of a bundle frees its tag" {
  var floor = shirt_floor()
  cut(edit floor, 1, collar)
  floor.scrap(1, 3)
  expect floor.tally() == Tally { cut: 10, in_progress: 7, finished: 0, scrapped: 3 }
  expect floor.scrap(1, 8) fails :too_many_pieces
  expect floor.scrap(1, 0) fails :no_pieces
  floor.scrap(1, 7)
  expect floor.scrap(1, 1) fails :unknown_bundle
  cut(edit floor, 1, body)
  expect floor.tally() == Tally { cut: 20, in_progress: 10, finished: 0, scrapped: 10 }
}

test "scrapping a joined garment scraps each of its pieces" {
  var floor = floor_at_join()
  _ = floor.finish(1, [1, 2, 3])
  floor.scrap(1, 2)
  expect floor.tally() == Tally { cut: 30, in_progress: 24, finished: 0, scrapped: 6 }
}
