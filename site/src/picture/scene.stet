// Draws one frame of the warehouse, from the floor up.
import browser
import gpu
import graphics { Frame }
import shading { Camera2d, black, transparent }
import ../warehouse/warehouse { Warehouse }
import ./floor { lit_area }
import ./palette
import ./shelves

// `time` is in ticks, and is less than one past the warehouse's own.
pub fn draw(canvas: HTMLCanvasElement, house: Warehouse, camera: Camera2d, time: F64) {
  var frame = Frame.new(canvas)
  pixel_size = camera.size.y / F32(frame.height)
  colors = palette.product_colors(house.demand.popularity)
  all_shelves = gpu.Buffer.of(shelves.all(house, colors, time))

  glow = frame.render_to_texture(150, 84, transparent, (edit pass) => {
    pass.camera = lit_area
    shelves.draw_glow(edit pass, all_shelves)
  })

  frame.render_to_screen(black, (edit pass) => {
    pass.camera = camera
    floor.draw(edit pass, house.aisles, glow, pixel_size)
    shelves.draw(edit pass, all_shelves, house.errands.stock, colors, pixel_size)
  })
}
