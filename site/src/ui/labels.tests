import ../chart/places
import ../rules/grid { Cell }

type Side = Int where 300 <= it <= 2000

test "in any window and at any zoom, the whole card is on the screen, wherever its ship is" (
  window: (Side, Side),
  pinch: (u8, u8),
  growth: u8,
  ship: Cell,
) {
  var lens = Lens()
  lens.resize(vec2(F32(window.0), F32(window.1)))
  pixel = lens.window * vec2(F32(pinch.0), F32(pinch.1)) / 255
  lens.drag(pixel, pixel, F32(growth) / 32)

  corner = beside(places.center(ship), lens)
  expect 0 <= corner.x <= lens.window.x - card_size.x
  expect 0 <= corner.y <= lens.window.y - card_size.y
}
