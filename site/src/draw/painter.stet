// Draws the world, from the bed up. A Painter holds what lives on the GPU, so a new one is made if
// the GPU is lost, and the world carries on.
import browser
import gpu { Buffer }
import graphics { Frame, RenderPass }
import shading { black, exp, transparent, vec2 }
import ../chart/ports { Port }
import ../lens { Lens }
import ../world { World }
import ./birds { Bird }
import ./courses
import ./cursor
import ./dials
import ./flecks
import ./focus { Focus, Shade }
import ./ground
import ./lamps
import ./overlay { Arc }
import ./relief { Relief }
import ./scene { Scene }
import ./ships { Hull }
import ./towns { Town }
import ./wakes

// `shown_bed` is the version of the bed that the relief has.
pub type Painter {
  relief: Relief,
  towns: List<Town>,
  birds: Buffer<Bird>,
  flecks: Buffer<u32>,
  shown_bed: Int? = none,
}

pub fn Painter.new(world: World) -> Painter {
  Painter {
    relief: Relief(),
    towns: Port.all.map(port => Town(port, world.harbor.bed)),
    birds: Buffer.of(birds.flocks()),
    flecks: Buffer.of(List.filled_by(flecks.count, k => u32(k))),
  }
}

// `seconds` is the time on the wall, which keeps the water moving while the world is paused.
pub fn Painter.draw(
  edit self,
  canvas: HTMLCanvasElement,
  world: World,
  lens: Lens,
  focus: Focus,
  seconds: F64,
) {
  if @shown_bed != world.bed_version { @relief.update(world) }
  @shown_bed = world.bed_version
  for edit town in @towns { town.grow(world) }

  var frame = Frame.new(canvas)
  camera = lens.camera()
  is_turned = lens.is_turned()
  (width, height) = if is_turned {
    (frame.height, frame.width)
  } else {
    (frame.width, frame.height)
  }

  scene = Scene(world.time(), seconds, camera.size.x / F32(width))
  picture = frame.render_to_texture(width, height, transparent, (edit pass) => {
    pass.camera = camera
    @draw_layers(edit pass, scene, world, focus, lens.scale())
  })

  frame.render_to_screen(black, (edit pass) => pass.fill(pixel => {
    vignette = 1 - (pixel.uv - 0.5).length_squared() * 0.5
    uv = if is_turned { vec2(1 - pixel.uv.y, pixel.uv.x) } else { pixel.uv }
    (pixel.sample(picture, uv).rgb() * vignette).map(film_curve)
  }))
}

// Lets bright colors fade gently to white.
fn film_curve(light: F32) -> F32 { (1 - exp(max(light, 0) * -1.6)).pow(1.15) }

fn Painter.draw_layers(
  self,
  edit pass: RenderPass,
  scene: Scene,
  world: World,
  focus: Focus,
  scale: F32,
) {
  hulls = ships.hulls(world)
  @draw_estuary(edit pass, scene, focus.shade(world))
  draw_arcs(
    edit pass,
    scene,
    courses.all(world)
      + courses.surveyed(world)
      + courses.watched(world, focus.ship)
      + courses.mark_dots(world, scale),
  )
  draw_ships(edit pass, scene, world, hulls)
  @draw_towns(edit pass, scene, world)
  @draw_birds(edit pass, scene)
  @draw_lamps(edit pass, scene, hulls)

  // These come after the lamps and the ships, so that neither the night nor a hull hides them.
  draw_arcs(edit pass, scene, courses.mark_outline(world, scale))
  all_dials = world.traffic.voyages.flat_map(voyage => dials.dial(world, voyage))
  warnings = courses.obstacles(world, scene) + courses.refusal(world)
  draw_arcs(edit pass, scene, lamps.towers() + all_dials + warnings + cursor.cursor(world, scene))
}

fn Painter.draw_estuary(self, edit pass: RenderPass, scene: Scene, shade: Shade?) {
  relief = @relief
  pass.fill(pixel => ground.color(scene, relief, pixel.position_2d()))
  pass.draw_quads(
    @flecks,
    :alpha,
    fleck => flecks.quad(fleck, scene, relief),
    (pixel, fleck) => flecks.color_at(fleck, scene, pixel.uv),
  )
  if shade is some(deep_enough) {
    pass.fill_with_alpha(:alpha, pixel => deep_enough.color_at(scene, relief, pixel.position_2d()))
  }
}

fn draw_ships(edit pass: RenderPass, scene: Scene, world: World, hulls: [Hull]) {
  pass.draw_quads(
    Buffer.of(wakes.foam(world)),
    :alpha,
    foam => foam.quad(),
    (pixel, foam) => foam.color_at(scene, pixel.position_2d()),
  )
  pass.draw_quads(
    Buffer.of(hulls),
    :premultiplied,
    hull => hull.quad(),
    (pixel, hull) => hull.color_at(scene, pixel.position_2d()),
  )
}

fn Painter.draw_towns(self, edit pass: RenderPass, scene: Scene, world: World) {
  pass.draw_quads(
    Buffer.of(@towns.flat_map(town => town.buildings(world))),
    :premultiplied,
    building => building.quad(),
    (pixel, building) => building.color_at(scene, pixel.position_2d()),
  )
}

fn Painter.draw_birds(self, edit pass: RenderPass, scene: Scene) {
  relief = @relief
  pass.draw_quads(
    @birds,
    :alpha,
    bird => bird.quad(scene, relief),
    (pixel, bird) => bird.color_at(scene, relief, pixel.uv),
  )
}

fn Painter.draw_lamps(self, edit pass: RenderPass, scene: Scene, hulls: [Hull]) {
  pass.draw_quads(
    Buffer.of(lamps.all(scene, hulls, @towns)),
    :add,
    lamp => lamp.quad(),
    (pixel, lamp) => lamp.color_at(scene, pixel.position_2d()),
  )
}

fn draw_arcs(edit pass: RenderPass, scene: Scene, all: [Arc]) {
  pass.draw_quads(
    Buffer.of(all),
    :premultiplied,
    arc => arc.quad(),
    (pixel, arc) => arc.color_at(scene, pixel.position_2d()),
  )
}
