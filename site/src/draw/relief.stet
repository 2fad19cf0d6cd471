// The bed and the tide as textures, smoothed so that no cell's corners show.
import gpu
import graphics { Texture }
import shading { Rgba, Vec2, floor, noise, rgba, saturate, transparent, vec2 }
import ../rules/grid { Cell }
import ../rules/tide
import ../world { World }

const texels_per_cell = 4
const lag_per_cell_at_sea = 0.0025

// A texture's last texels are repeated to the window's edge. So these go this many cells beyond the
// chart, over which the dredger's work fades out.
const border = 4
const width = grid.width + 2 * border
const height = grid.height + 2 * border

// `coarse` has a texel for each cell, with its height, lag and freshness. `fine` has the smoothed
// height, its slope and the lag.
pub data Relief { coarse: Texture, fine: Texture }

// `height` is in meters, `slope` in meters a cell, and `lag` is a fraction of a tide. `freshness`
// is 1 where the dredger has just worked, and fades to 0 in a tide.
pub data Spot { height: F32, slope: Vec2, lag: F32, freshness: F32 }

pub fn Relief.new() -> Relief {
  Relief {
    coarse: graphics.create_writable_texture(width, height),
    fine: graphics.create_writable_texture(width * texels_per_cell, height * texels_per_cell),
  }
}

pub fn Relief.update(self, world: World) {
  cells = gpu.Buffer.of(
    List.filled_by(width * height, k => texel_at(world, k % width - border, k / width - border))
  )
  @coarse.fill((x, y) => cells.items().get(y *% width +% x))

  coarse = @coarse
  @fine.fill((x, y) => {
    at = (vec2(F32(x), F32(y)) + 0.5) / F32(texels_per_cell)
    here = smoothed(coarse, at)
    east = smoothed(coarse, at + vec2(0.5, 0)).r - smoothed(coarse, at - vec2(0.5, 0)).r
    south = smoothed(coarse, at + vec2(0, 0.5)).r - smoothed(coarse, at - vec2(0, 0.5)).r
    rgba(here.r, east, south, here.g)
  })
}

fn texel_at(world: World, x: Int, y: Int) -> Rgba {
  (column, row) = (x.clamp(0, grid.width - 1), y.clamp(0, grid.height - 1))
  cell = Cell(row * grid.width + column)
  faded = saturate(F32(max((x - column).abs(), (y - row).abs())) / (border - 1))
  top = F32(world.harbor.bed.height(cell)) - F32(world.harbor.bed.surplus(cell)) * faded

  tides_since_work = if world.dredger.worked_at[cell] is some(tick) {
    F32(world.harbor.now - tick) / F32(tide.period)
  } else {
    1
  }

  lag = F32(world.harbor.tide.lags[cell]) / F32(tide.period)
  rgba(top / 100, lag, max(1 - tides_since_work, 0) * (1 - faded), 0)
}

// A quadratic B-spline through the nine nearest cells.
fn smoothed(coarse: Texture, at: Vec2) -> Rgba {
  nearest = at.map(floor)
  offset = at - nearest - 0.5
  (x, y) = (nearest.x.to_int_clamped(-1, width), nearest.y.to_int_clamped(-1, height))
  var sum = transparent
  for dy in -1..=1 {
    for dx in -1..=1 {
      sum += coarse.load(x + dx, y + dy) * (weight(offset.x, F32(dx)) * weight(offset.y, F32(dy)))
    }
  }

  sum
}

fn weight(offset: F32, side: F32) -> F32 {
  if side == 0 { 0.75 - offset * offset } else { 0.5 * (0.5 + offset * side).powi(2) }
}

fn uv_of(at: Vec2) -> Vec2 { (at + border) / vec2(width, height) }

pub fn Relief.spot(self, at: Vec2) -> Spot {
  texel = @fine.sample(uv_of(at))

  // Two ragged samples make a cloud out of a patch of square cells.
  ragged = (vec2(noise(at * 0.7), noise(at * 0.7 + 17)) - 0.5) * 4
  freshness = (@coarse.sample(uv_of(at + ragged)).b + @coarse.sample(uv_of(at - ragged)).b) / 2

  // A wide window shows more sea than the chart has, and the tide gets there earlier.
  lag = texel.a + min(at.x, 0) * lag_per_cell_at_sea
  Spot { height: texel.r, slope: texel.gb(), lag, freshness }
}
