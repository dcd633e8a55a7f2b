// What's in the air: goods that a packer has tossed, and the drones that take parcels away.
import gpu
import graphics { RenderPass }
import math { tau }
import shading { Quad, Rgb, Rgba, Vec2, direction, random, rgb, smoothstep, vec2, white }
import ../warehouse/catalog { shelf_of }
import ../warehouse/events { Event, remembered_ticks }
import ../warehouse/warehouse { Warehouse }
import ./desks { cardboard_color, cubby_offset, line_offset }
import ./motion { progress }
import ./shapes { box, center_of, center_of_block, cover, disc, facing, stroke }
import ./shelves { slot_offset }

const toss_ticks = 7
const drone_color = rgb(0.75, 0.8, 0.9)

// How far a drone flies, in squares, before it has climbed out of sight.
const drone_range: F32 = 6

// `done` runs from 0.0 to 1.0 over a flight.
data Toss { from: Vec2, to: Vec2, done: F32, color: Rgb }
data Drone { start: Vec2, heading: Vec2, done: F32 }

pub fn draw(edit pass: RenderPass, house: Warehouse, colors: [Rgb], time: F64, pixel_size: F32) {
  pass.draw_quads(
    gpu.Buffer.of(house.events.filter_map(event => toss_for(event, house, colors, time))),
    :premultiplied,
    toss => Quad.square(toss.center(), 0.3),
    (pixel, toss) => toss.color_at(pixel.position_2d() - toss.center(), pixel_size),
  )
  pass.draw_quads(
    gpu.Buffer.of(house.events.filter_map(event => drone_for(event, time))),
    :alpha,
    drone => Quad.square(drone.center(), drone.scale() * 0.45),
    (pixel, drone) => drone.color_at(pixel.position_2d() - drone.center(), pixel_size),
  )
}

// A picked item flies to its cubbyhole, and a returned one from the hatch in the middle of the
// desk.
fn toss_for(event: Event, house: Warehouse, colors: [Rgb], time: F64) -> Toss? {
  (done, desk) = (progress(time, event.time, event.time + toss_ticks), center_of_block(event.block))
  if done >= 1 { return none }
  (slot, from, to) = match event.what {
    :packed(slot, dock, cubby, line) =>
      (slot, center_of(dock) + slot_offset(slot), desk + cubby_offset(cubby) + line_offset(line))
    :restocked(slot) =>
      (slot, desk, motion.shelf_center(house, shelf_of(slot), time) + slot_offset(slot))
    :shipped(_) => return none
  }

  Toss { from, to, done, color: colors[Int(house.errands.stock.labels[slot])] }
}

fn Toss.center(self) -> Vec2 { @from.mix(@to, @done) }

// It looks larger at the top of its arc.
fn Toss.color_at(self, at: Vec2, pixel_size: F32) -> Rgba {
  height = 4 * @done * (1 - @done)
  radius = 0.045 + height * 0.06
  inside = cover(disc(at, radius), pixel_size)
  shine = white * (0.5 * smoothstep(radius * 0.6, 0, (at + radius * 0.35).length()))
  shadow = smoothstep(radius * 1.9, radius * 0.6, (at - radius * 0.3).length()) * 0.85
  ((@color + shine) * inside).with_alpha(max(inside, shadow))
}

fn drone_for(event: Event, time: F64) -> Drone? {
  :shipped(cubby) = event.what else return none
  Drone {
    start: center_of_block(event.block) + cubby_offset(cubby),
    heading: direction(random(event.time * 50 + cubby) * tau),
    done: progress(time, event.time, event.time + remembered_ticks),
  }
}

fn Drone.center(self) -> Vec2 { @start + @heading * (@done * (1 + @done) / 2 * drone_range) }

// It climbs toward the viewer.
fn Drone.scale(self) -> F32 { 0.6 + @done * 0.5 }

fn Drone.color_at(self, offset: Vec2, pixel_size: F32) -> Rgba {
  (at, blur) = (facing(offset, @heading) / @scale(), pixel_size / @scale())
  (corner, rotor) = (at.abs(), vec2(0.2, 0.2))
  parcel = cover(box(at, vec2(0.15, 0.15), 0.02), blur)
  arms = cover(min(stroke(corner, Vec2.zero(), rotor, 0.014), disc(at, 0.05)), blur)
  blades = cover(disc(corner - rotor, 0.1), blur) * 0.25
    + cover(disc(corner - rotor, 0.1).abs() - 0.008, blur) * 0.5
  machine = max(arms, blades) * smoothstep(0, 0.1, @done)
  color = cardboard_color.mix(drone_color, machine / max(max(parcel, machine), 0.01))
  color.with_alpha(max(parcel, machine) * smoothstep(1, 0.55, @done))
}
