import ./samples { body, collar, shirt, sleeves }

fn style_of(parts_by_step: List<List<Part>>) -> Style {
  Style(1, parts_by_step.map(parts => Operation { skill: 0, seconds: 1, parts }))
}

test "each part goes through the operations that list it" {
  style = Style(1, shirt)
  expect style.next_step(collar, 0) == 0 and style.next_step(collar, 1) == 3
  expect style.next_step(sleeves, 0) == 1 and style.next_step(body, 0) == 2
  expect style.next_step(body, 4) == 4 and style.next_step(body, 5) is none
  expect style.next_step(99, 0) is none
}

test "joins can be nested, and a part may have no operation of its own" {
  expect style_of([[1, 2], [3, 4], [0, 1], [3, 0]]).operations.size == 4
  expect style_of([[7]]).operations.size == 1
}

test "a list that doesn't make one garment is refused" {
  expect style_of([]) fails :no_operations
  expect style_of([[0], []]) fails :no_parts
  expect style_of([[0, 1, 0]]) fails :repeated_part
  expect style_of([[0, 1], [1], [0]]) fails :already_joined
  expect style_of([[0, 1], [0, 1]]) fails :already_joined
  expect style_of([[1], [0]]) fails :loose_part
  expect style_of([[0, 1], [2]]) fails :loose_part
}
