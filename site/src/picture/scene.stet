// Draws one frame of the warehouse, from the floor up.
import browser
import gpu
import graphics { Frame }
import shading { Camera2d, Vec2, black, transparent }
import ../warehouse/catalog { Product }
import ../warehouse/shift { Outcome }
import ../warehouse/traffic { RobotId }
import ../warehouse/warehouse { Warehouse }
import ./desks
import ./flights
import ./floor { lit_area }
import ./jams
import ./marker
import ./paint
import ./palette
import ./robots
import ./route
import ./shelves
import ./sites

// How a frame is to be taken. `time` is in ticks, and is less than one past the warehouse's own.
// `ticks_passed` is since the last frame. All but a `highlight` are dimmed, if there is one.
pub data Shot {
  camera: Camera2d,
  time: F64,
  ticks_passed: F32,
  highlight: Product?,
  grip: sites.Grip?,
  ridden: RobotId?,
  marker: Vec2?,
  has_bold_arrows: Bool,
}

// `mapped` is the shift whose map lies over the floor.
pub fn draw(canvas: HTMLCanvasElement, house: Warehouse, mapped: Outcome?, shot: Shot) {
  var frame = Frame.new(canvas)
  (time, pixel_size) = (shot.time, shot.camera.size.y / F32(frame.height))
  colors = palette.highlighted(palette.product_colors(house.demand.popularity), shot.highlight)
    .map(color => if mapped is none { color } else { color * jams.goods_share })
  all_shelves = gpu.Buffer.of(shelves.all(house, colors, time))
  all_robots = gpu.Buffer.of(robots.all(house, time))

  glow = frame.render_to_texture(150, 84, transparent, (edit pass) => {
    pass.camera = lit_area
    shelves.draw_glow(edit pass, all_shelves)
  })

  trails = frame.render_to_persistent_texture(0, 750, 420, (edit pass, before) => {
    pass.camera = lit_area
    robots.draw_trails(edit pass, before, all_robots, shot.ticks_passed)
  })

  frame.render_to_screen(black, (edit pass) => {
    pass.camera = shot.camera
    floor.draw(edit pass, house.aisles, shot.has_bold_arrows, glow, trails, pixel_size)
    paint.draw(edit pass, house.aisles, time, pixel_size)
    desks.draw(edit pass, house, colors, time, pixel_size)
    robots.draw(edit pass, all_robots, pixel_size)
    shelves.draw(edit pass, all_shelves, house, colors, time, pixel_size)
    sites.draw(edit pass, house, shot.grip, time, pixel_size)
    if shot.ridden is some(robot) { route.draw(edit pass, house, robot, time, pixel_size) }
    flights.draw(edit pass, house, colors, time, pixel_size)
    if mapped is some(outcome) {
      jams.draw(edit pass, outcome, pixel_size)

      // The glow and the queues are thickest beside the desks, where the paint matters most.
      paint.draw_undercoat(edit pass, house.aisles, pixel_size)
      paint.draw(edit pass, house.aisles, time, pixel_size)
    }

    if shot.marker is some(point) { marker.draw(edit pass, point, pixel_size) }
  })
}
