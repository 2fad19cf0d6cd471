fn is_near(a: Vec2, b: Vec2) -> Bool { (a - b).length() < 0.01 }

test "a tall window has the sea at the bottom and the north on the left" {
  var lens = Lens()
  lens.resize(vec2(540, 960))
  expect is_near(lens.to_window(vec2(0, 0)), vec2(0, 960))
  expect is_near(lens.to_chart(vec2(540, 0)), places.size)
}

test "zooming keeps the same place under the pointer" {
  var lens = Lens()
  lens.resize(each(vec2(960, 540), vec2(540, 960)))
  before = lens.to_chart(vec2(300, 200))
  lens.drag(vec2(300, 200), vec2(300, 200), 2)
  expect lens.scale() == 10 and is_near(lens.to_chart(vec2(300, 200)), before)
}

test "the chart can't be dragged or zoomed out of the window" {
  var lens = Lens()
  lens.resize(vec2(960, 540))
  lens.drag(vec2(0, 0), vec2(9000, 9000), 3)
  expect is_near(lens.to_chart(vec2(0, 0)), vec2(0, 0))

  lens.drag(vec2(0, 0), vec2(-9000, 0), 0)
  expect lens.scale() == 5 and is_near(lens.to_chart(vec2(0, 0)), vec2(0, 0))
}
