// The quays, and the towns behind them, which grow with the cargo that they land.
import math { tau }
import shading {
  Quad, Rgb, Rgba, Vec2, abs, direction, fract, noise, random, rgb, saturate, smoothstep, sqrt,
  vec2,
}
import ../chart/places
import ../chart/ports { Port, quay_distance }
import ../rules/bed { Bed }
import ../shipping/voyage { unloading_ticks }
import ../world { World }
import ./scene { Scene }

pub type Part = yard | quay | house | crane

// `size` is half of its length and width.
pub data Building { part: Part, at: Vec2, facing: Vec2, size: Vec2, color: Rgb }

// `lots` are in the order that they're built on. `built` eases up to the number that the port's
// trade has paid for, so that each house rises in its turn.
pub type Town { port: Port, lots: List<Building>, built: F32? = none }

const roofs: List<Rgb> = [
  rgb(0.5, 0.12, 0.05), rgb(0.6, 0.2, 0.07), rgb(0.36, 0.1, 0.06), rgb(0.13, 0.16, 0.21),
  rgb(0.62, 0.55, 0.45),
]

pub fn Town.new(port: Port, bed: Bed) -> Town {
  var lots = List<Building>()
  for rank in -8..14 {
    for file in -14..=14 {
      if lot_at(port, rank, file, bed) is some(lot) { lots.push(lot) }
    }
  }

  heart = port.place(quay_distance + 2, 0)
  lots.sort_by(
    lot => ((lot.at - heart).length() * (60 + noise(lot.at * 0.25) * 70)).to_int_clamped()
  )
  Town { port, lots }
}

// Houses stand in blocks, on streets that wander a little.
fn lot_at(port: Port, rank: Int, file: Int, bed: Bed) -> Building? {
  seed = Int(port) * 10_000 + rank * 100 + file
  back = F32(rank) * 1.45 + F32(rank.floor_div(2)) * 0.7
  along = F32(file) * 1.6 + F32(file.floor_div(3)) * 0.7
  straight = port.place(quay_distance + 3.6 + back, along)
  at = straight + (vec2(noise(straight * 0.12), noise(straight * 0.12 + 5)) - 0.5) * 2
  is_on_quay = (at - port.basin).dot(port.inland) < quay_distance + 3 and abs(along) < 11.5
  if is_on_quay or bed.floor[try places.cell_under(at)] < 380 { return none }

  turn = (random(seed) - 0.5) * 0.25 + (if random(seed + 1_000_000) < 0.3 { 1.57 } else { 0 })
  Building {
    part: :house,
    at,
    facing: port.inland.perpendicular().rotate(direction(turn)),
    size: vec2(0.56 + random(seed + 2_000_000) * 0.2, 0.42 + random(seed + 3_000_000) * 0.12),
    color: roofs[(random(seed + 4_000_000) * F32(roofs.size)).to_int_clamped(0, roofs.size - 1)],
  }
}

pub fn Town.grow(edit self, world: World) {
  earned = 16 + sqrt(F32(world.traffic.trade(@port).tons)) * 0.6
  @built = min((@built else earned) + 0.1, earned)
}

pub fn Town.houses(self) -> List<Building> {
  built = @built else 0
  List.filled_by(built.ceil().to_int_clamped(0, @lots.size), k => {
    Building { ..@lots[k], size: @lots[k].size * max(saturate(built - F32(k)), 0.01) }
  })
}

// From the ground up.
pub fn Town.buildings(self, world: World) -> List<Building> {
  houses = @houses()
  yards = houses.map(house => Building {
    ..house,
    part: :yard,
    size: house.size * 2.6,
    color: rgb(0.17, 0.16, 0.115),
  })

  quay = Building {
    part: :quay,
    at: @port.place(quay_distance + 0.7, 0.5),
    facing: @port.inland.perpendicular(),
    size: vec2(10.4, 1.7),
    color: rgb(0.36, 0.35, 0.33),
  }

  yards + [quay] + houses + cranes(@port, world)
}

const lifts = 8

// Each berth's crane swings between the ship and the quay while there's cargo to land.
fn cranes(port: Port, world: World) -> List<Building> {
  port.berths().map(berth => {
    worked = world.traffic.voyages.find_where(v => v.stage == :unloading and v.berth == berth)
    ticks = if worked is some(k) {
      F32(world.time() - F64(world.traffic.voyages[k].stage_since))
    } else {
      0
    }

    facing = port.inland.rotate(
      direction(1.9 + (1 - (ticks / F32(unloading_ticks) * lifts * tau).cos()) * 0.75)
    )
    foot = port.place(
      quay_distance + 0.2,
      (places.center(berth) - port.basin).dot(port.inland.perpendicular()) - 0.9,
    )
    Building {
      part: :crane,
      at: foot + facing * 1.2,
      facing,
      size: vec2(1.8, 0.17),
      color: rgb(0.95, 0.6, 0.04),
    }
  })
}

pub fn Building.quad(self) -> Quad {
  Quad {
    center: @at,
    across: @facing * (@size.x + 0.8),
    down: @facing.perpendicular() * (@size.y + 0.8),
  }
}

fn Building.local(self, at: Vec2) -> Vec2 {
  vec2((at - @at).dot(@facing), (at - @at).dot(@facing.perpendicular()))
}

fn Building.outside(self, at: Vec2) -> F32 {
  beyond = @local(at).abs() - @size
  max(beyond.x, beyond.y)
}

// The result is premultiplied.
pub fn Building.color_at(self, scene: Scene, at: Vec2) -> Rgba {
  spot = @local(at)
  if @part == :yard {
    return (@color * scene.light(at, Vec2.zero())).opaque()
      * smoothstep(1.25, 0.7, (spot / @size).length())
  }

  pitch = if @part == :house {
    @facing.perpendicular() * (smoothstep(0.05, -0.05, spot.y) * 1.8 - 0.9)
  } else {
    Vec2.zero()
  }

  joints = if @part == :quay {
    smoothstep(0.44, 0.5, abs(fract(spot.x / 2) - 0.5)) * 0.25
      + smoothstep(1.3, 1.45, abs(spot.y)) * 0.4
  } else {
    0
  }

  shadow = rgb(0, 0.01, 0.02).opaque()
    * (smoothstep(0.2, -0.15, @outside(at + scene.sun.xy() * 0.6)) * 0.55)
  shadow.mix((@color * scene.light(at, pitch) * (1 - joints)).opaque(), scene.inside(@outside(at)))
}

test "a town is built on dry land, and has more houses as its port lands more cargo" {
  var world = World()
  var town = Town(:kingsreach, world.harbor.bed)
  town.grow(world)
  at_first = town.houses().size

  world.run_for(90.0)
  for _ in 0..1000 { town.grow(world) }
  expect at_first >= 16 and town.houses().size >= at_first + 20
  for lot in town.lots {
    expect world.harbor.bed.height(places.cell_under(lot.at) else panic("it's off the chart")) > 300
  }
}
