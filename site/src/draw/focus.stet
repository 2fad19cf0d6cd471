// What the viewer is attending to: one ship, and the water that's deep enough for a draft.
import shading { Rgb, Rgba, Vec2, abs, smoothstep }
import ../rules/ship { ShipId }
import ../shipping/kinds { Kind }
import ../world { World }
import ./relief { Relief }
import ./scene { Scene }
import ./ships

pub data Focus { ship: ShipId?, kind: Kind? }

// `draft` is in meters.
pub data Shade { draft: F32, color: Rgb }

// The ship under the pointer comes before the kind that was chosen.
pub fn Focus.shade(self, world: World) -> Shade? {
  if @ship is some(id) and world.traffic.find(id) is some(voyage) {
    return Shade { draft: F32(voyage.draft()) / 100, color: ships.color_of(voyage.kind) }
  }

  @kind.map(kind => Shade { draft: F32(kind.laden) / 100, color: ships.color_of(kind) })
}

// A bright line where the water is just deep enough, with a glow on its deep side. The shapes that
// it makes swell, join and part as the tide goes by.
pub fn Shade.color_at(self, scene: Scene, relief: Relief, at: Vec2) -> Rgba {
  spot = relief.spot(at)
  spare = scene.level(spot.lag) - spot.height - @draft
  cells_inside = spare / (spot.slope.length() + 0.05)
  line = scene.inside(abs(cells_inside) - 0.07)
  glow = scene.inside(-cells_inside) * smoothstep(1.8, 0, min(cells_inside, spare * 1.5))
  (@color * (1 - scene.night * 0.4)).with_alpha(max(line * 0.6, glow * 0.12))
}
