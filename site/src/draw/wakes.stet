// Foam astern of each ship. It has no state, since a plan says where the ship has just been.
import shading { Quad, Rgba, Vec2, abs, noise, rgb, smoothstep }
import ../shipping/motion
import ../world { World }
import ./scene { Scene }

const ticks_of_foam = 26

// A short length of wake, whose `age` runs from 0 at the ship to 1 where it has faded.
pub data Foam { at: Vec2, forward: Vec2, half_width: F32, age: F32, strength: F32 }

pub fn foam(world: World) -> List<Foam> {
  var lengths = List<Foam>()
  for voyage in world.traffic.voyages {
    plan = voyage.plan(world.harbor)
    for ago in 1..ticks_of_foam by 2 {
      time = world.time() - F64(ago)
      travel = motion.place_at(plan, time + 1.0) - motion.place_at(plan, time - 1.0)
      if travel.length() < 0.1 { continue }

      age = F32(ago) / F32(ticks_of_foam)
      at = motion.place_at(plan, time)
      half_width = voyage.kind.beam * (0.55 + age * 1.1)
      strength = travel.length() * smoothstep(0.5, 5, world.pose(voyage.id).at.x)
      lengths.push(Foam { at, forward: travel.normalize_or_zero(), half_width, age, strength })
    }
  }

  lengths
}

pub fn Foam.quad(self) -> Quad {
  Quad { center: @at, across: @forward * 1.1, down: @forward.perpendicular() * (@half_width * 1.3) }
}

// A churned strip down the middle, and a wave that spreads on each side.
pub fn Foam.color_at(self, scene: Scene, at: Vec2) -> Rgba {
  across = abs((at - @at).cross(@forward)) / @half_width
  along = smoothstep(1.1, 0, abs((at - @at).dot(@forward)))
  churn = smoothstep(0.6, 0, across) * (1 - @age) * (0.3 + noise(at * 2.6 + scene.seconds * 0.4))
  waves = smoothstep(0.25, 0, abs(across - 1)) * 0.45
  ((scene.skylight + scene.sunlight * 0.6) * rgb(0.65, 1, 1.1)).with_alpha(
    (churn + waves) * along * (1 - @age) * @strength * 0.42
  )
}
