// Shapes the estuary from its channels and ports, and works out when the tide reaches each part.
// The shaping is done in meters.
import shading { Vec2, abs, mix, noise, smoothstep, sqrt, vec2 }
import ../rules/bed { Bed, Floor, Grains }
import ../rules/grid { Cell }
import ../rules/harbor { Harbor }
import ../rules/tide { Lag, Tide }
import ./channels
import ./places
import ./ports { Port }
import ./search

const coast_x: F32 = 44
const land_height: F32 = 4.5
const rock_height: F32 = -14
const basin_depth: F32 = 10

pub fn new_harbor() -> Harbor {
  grounds = List.filled_by(grid.cell_count, cell => ground_at(places.center(Cell(cell))))
  bed = Bed(
    grounds.map(ground => Floor(centimeters(ground.rock))),
    grounds.map(ground => Grains(centimeters(ground.top) - centimeters(ground.rock))),
  )

  Harbor(bed, tide_over(grounds.map(ground => ground.top)))
}

fn centimeters(meters: F32) -> Int { (meters * 100).round().to_int_clamped(-5000, 5000) }

// ## The ground

// The sand lies between `rock` and `top`. Dry land is all rock, so that it can't be dredged.
data Ground { rock: F32, top: F32 }

fn ground_at(at: Vec2) -> Ground {
  // Bending the chart a little turns straight lines into meanders.
  bent = at + (vec2(noise(at * 0.09), noise(at * 0.09 + 40)) - 0.5) * 4
  inland = distance_inland(bent) + (noise(at * 0.13) - 0.5) * 6 + (noise(at * 0.4) - 0.5) * 1.6
  shore = mix(banks_at(bent), land_height, smoothstep(-6, 4, inland))
  top = with_ports(with_channels(shore, bent), at)
  is_firm = max(smoothstep(2.3, 3, top), smoothstep(-1, 3, inland) * smoothstep(0, 2, top))
  Ground { rock: mix(min(rock_height, top), top, is_firm), top }
}

// It's negative in the estuary and at sea.
fn distance_inland(at: Vec2) -> F32 {
  var inland = at.x - coast_x
  for channel in channels.all {
    for k in 1..channel.size {
      nearest = channel[k - 1].nearest_toward(channel[k], at)
      inland = min(inland, (at - nearest.at).length() - nearest.valley * valley_spread(at))
    }
  }

  inland
}

// The valleys run together into one wide estuary, and only part company far inland.
fn valley_spread(at: Vec2) -> F32 { mix(1.5, 1.15, smoothstep(120, 165, at.x)) }

// Long sandbanks, cut by creeks, which shelve away into the sea.
fn banks_at(at: Vec2) -> F32 {
  lumps = noise(at * vec2(0.05, 0.12) + 7) * 3 + noise(at * vec2(0.14, 0.24)) * 1.1 - 1.95
  creeks = smoothstep(0.09, 0, abs(noise(at * 0.11 + 21) - 0.5)) * 0.8
  sea_floor = -12.5 - noise(at * 0.07) * 2.5
  mix(sea_floor, lumps - creeks, smoothstep(30, 52, at.x + (noise(at * 0.06) - 0.5) * 7))
}

fn with_channels(height: F32, at: Vec2) -> F32 {
  var lowest = height
  for channel in channels.all {
    for k in 1..channel.size {
      nearest = channel[k - 1].nearest_toward(channel[k], at)
      bank = smoothstep(nearest.width * 0.45, nearest.width + 2.4, (at - nearest.at).length())
      lowest = min(lowest, mix(-nearest.depth, height, bank))
    }
  }

  lowest
}

// Each port has a deep basin, with firm ground behind its quay.
fn with_ports(height: F32, at: Vec2) -> F32 {
  var shaped = height
  for port in Port.all {
    toward_quay = (at - port.basin).dot(port.inland)
    along_quay = abs((at - port.basin).cross(port.inland))
    if toward_quay < -12 or toward_quay > 24 or along_quay > 20 { continue }

    outside = vec2(max(2 - toward_quay, 0) * 0.8, max(along_quay - 5, 0)).length()
    shaped =
      min(shaped, mix(-basin_depth, shaped, smoothstep(2.5, 5 + noise(at * 0.2) * 4, outside)))
    shaped = mix(shaped, land_height, smoothstep(-1.5, 0.5, toward_quay - ports.quay_distance))
  }

  shaped
}

// ## The tide

// The search's costs are whole numbers, so they count fractions of a tick.
const costs_per_tick = 200

// A tide runs faster in deep water. The side branches hold it back too, and the southern ones most.
fn slowness(at: Vec2, height: F32) -> F32 {
  drag = smoothstep(46, 30, at.y) * 0.4 + smoothstep(62, 76, at.y) * 1.0
  385 * (1 + drag * smoothstep(40, 60, at.x)) / sqrt(max(1.8 - height, 2.2))
}

fn tide_over(heights: [F32]) -> Tide {
  tolls = List.filled_by(
    grid.cell_count,
    cell => slowness(places.center(Cell(cell)), heights[cell]).to_int_clamped(),
  )
  open_sea = List.filled_by(grid.height, row => Cell(row * grid.width))
  var costs = search.spread(open_sea, tolls).costs

  // The search only goes in eight directions, which leaves corners on the wave's crest.
  for _ in 0..8 { costs = blurred(costs) }

  Tide { lags: costs.map(cost => Lag(min(cost / costs_per_tick, tide.period - 1))) }
}

fn blurred(values: [Int]) -> List<Int> {
  List.filled_by(grid.cell_count, cell => {
    (x, y) = (cell % grid.width, cell / grid.width)
    across = values[grid.cell_at(x - 1, y) else cell] + values[grid.cell_at(x + 1, y) else cell]
    down = values[grid.cell_at(x, y - 1) else cell] + values[grid.cell_at(x, y + 1) else cell]
    (values[cell] + across + down) / 5
  })
}
