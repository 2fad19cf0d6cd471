// Lights after dark: on the ships, along the quays, in the towns and on the two headlands.
import shading { Quad, Rgb, Rgba, Vec2, direction, exp, random, rgb, smoothstep, vec2 }
import ../chart/ports { Port, quay_distance }
import ./overlay { Arc }
import ./scene { Scene }
import ./ships { Hull }
import ./towns { Town }

const warm: Rgb = rgb(1, 0.55, 0.18)

const lighthouses: List<Vec2> = [vec2(46.5, 4.5), vec2(48.5, 101.5)]

// `reach` is how far its glow spreads. A lighthouse's light is a beam along `aim`, and the others
// have no aim.
pub data Lamp { at: Vec2, color: Rgb, reach: F32, aim: Vec2 = Vec2.zero() }

pub fn all(scene: Scene, hulls: [Hull], towns: [Town]) -> List<Lamp> {
  if scene.night <= 0 { return [] }
  var lamps = hulls.flat_map(aboard) + Port.all.flat_map(along_quay)
  for town in towns {
    for k, house in town.houses() {
      // Each house lights its lamp at its own time of dusk.
      if random(k) * 1.3 < scene.night {
        lamps.push(Lamp {
          at: house.at + house.facing.perpendicular() * 0.6,
          color: warm * 0.8,
          reach: 2,
        })
      }
    }
  }

  for k, at in lighthouses {
    lamps.push(Lamp { at, color: rgb(2, 1.8, 1.2), reach: 4 })
    lamps.push(Lamp {
      at,
      color: rgb(1, 0.9, 0.6),
      reach: 42,
      aim: direction(scene.seconds * 0.7 + F32(k) * 2 + 2),
    })
  }

  lamps
}

// From above, a lighthouse is a white gallery round a black lantern.
pub fn towers() -> List<Arc> {
  lighthouses.flat_map(at => [
    overlay.dot(at, 0.95, rgb(0.9, 0.9, 0.85).opaque()),
    Arc { center: at, radius: 0.5, width: 0.3, color: rgb(0.03, 0.04, 0.06).opaque() },
  ])
}

// A ship under way shows red to port and green to starboard.
fn aboard(hull: Hull) -> List<Lamp> {
  (starboard, lit) = (hull.forward.perpendicular() * hull.size.y, smoothstep(0.5, 5, hull.at.x))
  [
    Lamp { at: hull.at - hull.forward * (hull.size.x * 0.6), color: warm * lit, reach: 3.6 },
    Lamp {
      at: hull.at + hull.forward * (hull.size.x * 0.8),
      color: rgb(0.8, 0.8, 0.7) * lit,
      reach: 2,
    },
    Lamp { at: hull.at - starboard, color: rgb(1.4, 0.04, 0.02) * (hull.way * lit), reach: 2 },
    Lamp { at: hull.at + starboard, color: rgb(0.03, 1.1, 0.2) * (hull.way * lit), reach: 2 },
  ]
}

fn along_quay(port: Port) -> List<Lamp> {
  List.filled_by(5, k => Lamp {
    at: port.place(quay_distance - 0.3, F32(k) * 4 - 7.5),
    color: warm * 1.3,
    reach: 6,
  })
}

pub fn Lamp.quad(self) -> Quad {
  if @aim.length() < 0.5 { return Quad.square(@at, @reach) }
  Quad {
    center: @at + @aim * (@reach / 2),
    across: @aim * (@reach / 2),
    down: @aim.perpendicular() * (@reach * 0.16),
  }
}

pub fn Lamp.color_at(self, scene: Scene, at: Vec2) -> Rgba {
  offset = at - @at
  fading = smoothstep(@reach, 0, offset.length())
  glow = exp(offset.length_squared() * -14) * 2.2 + fading.powi(3) * 0.17
  beam = smoothstep(0.15, 0, offset.cross(@aim).abs() / (offset.length() + 0.5)) * fading * 0.3
  (@color * (if @aim.length() < 0.5 { glow } else { beam })).with_alpha(scene.night)
}
