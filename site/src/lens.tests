fn is_near(a: Vec2, b: Vec2) -> Bool { (a - b).length() < 0.01 }

test "a window of 960 by 540 has the whole chart, with five pixels to a cell" {
  var lens = Lens()
  lens.resize(vec2(960, 540))
  for at in [vec2(0, 0), vec2(142.5, 26.5), places.size] {
    expect is_near(lens.to_window(at), at * 5)
  }
}

test "a tall window has the sea at the bottom and the north on the left" {
  var lens = Lens()
  lens.resize(vec2(540, 84 + 960 + 104))
  expect is_near(lens.to_window(vec2(0, 0)), vec2(0, 84 + 960))
  expect is_near(lens.to_chart(vec2(540, 84)), places.size)
}

test "zooming keeps the same place under the pointer" {
  var lens = Lens()
  lens.resize(each(vec2(960, 540), vec2(540, 84 + 960 + 104)))
  before = lens.to_chart(vec2(300, 200))
  lens.drag(vec2(300, 200), vec2(300, 200), 2)
  expect lens.scale() == 10 and is_near(lens.to_chart(vec2(300, 200)), before)
}

test "the chart can't be dragged or zoomed out of the window" {
  var lens = Lens()
  lens.resize(vec2(960, 540))
  lens.drag(vec2(0, 0), vec2(9000, 9000), 3)
  expect is_near(lens.to_chart(vec2(0, 0)), vec2(0, 0))

  lens.drag(vec2(0, 0), vec2(-9000, 0), 0)
  expect lens.scale() == 5 and is_near(lens.to_chart(vec2(0, 0)), vec2(0, 0))
}

test "a zoomed phone can bring either end of the chart out from under its panels" {
  var lens = Lens()
  lens.resize(vec2(360, 640))
  lens.drag(vec2(0, 0), vec2(9000, -9000), 3)
  expect is_near(lens.to_window(vec2(0, 0)), vec2(0, 640 - 104))

  lens.drag(vec2(0, 0), vec2(-9000, 9000), 1)
  expect is_near(lens.to_window(places.size), vec2(360, 84))
}

type Side = Int where 300 <= it <= 2000

test "in any window and at any zoom, a pixel shows the place that a finger there would dig" (
  window: (Side, Side),
  from: (u8, u8),
  to: (u8, u8),
  growth: u8,
) {
  var lens = Lens()
  lens.resize(vec2(F32(window.0), F32(window.1)))
  pixel = vec2(F32(from.0), F32(from.1))
  lens.drag(pixel, vec2(F32(to.0), F32(to.1)), F32(growth) / 32)

  // The painter turns the camera's picture in this way.
  uv = pixel / lens.window
  in_picture = if lens.is_turned() { vec2(1 - uv.y, uv.x) } else { uv }
  shown = lens.camera().top_left + lens.camera().size * in_picture
  expect is_near(lens.to_chart(pixel), shown) and is_near(lens.to_window(shown), pixel)
}
