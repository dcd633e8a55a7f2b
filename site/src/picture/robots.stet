// The robots, and the light that they leave behind them.
import gpu
import graphics { RenderPass, Texture }
import shading { Quad, Rgba, Vec2, exp, rgb, smoothstep, vec2, white }
import ../warehouse/traffic { RobotId, robot_count }
import ../warehouse/warehouse { Warehouse }
import ./motion { progress, toward }
import ./shapes { box, chevron, cover, disc, facing }

const shell_color = rgb(0.8, 0.86, 0.92)
const deck_color = rgb(0.02, 0.03, 0.05)
const lamp_color = rgb(0.45, 1, 0.75)
const turn_ticks = 3

// A trail fades to about a third in this many ticks.
const trail_ticks: F32 = 22

// `heading` is the way that it faces, which lags a little behind `travel` in a turn. Both have a
// length of 1.0.
pub data Robot { center: Vec2, heading: Vec2, travel: Vec2, is_moving: Bool }

pub fn all(house: Warehouse, time: F64) -> List<Robot> {
  List.filled_by(robot_count, robot => Robot {
    center: motion.robot_center(house, robot, time),
    heading: heading_of(house, robot, time),
    travel: toward(house.fleet.drivers[robot].heading),
    is_moving: house.fleet.traffic.positions[robot].is_moving(),
  })
}

fn heading_of(house: Warehouse, robot: RobotId, time: F64) -> Vec2 {
  driver = house.fleet.drivers[robot]
  (before, after) = (toward(driver.last_heading), toward(driver.heading))
  angle = before.cross(after).atan2(before.dot(after))
  turned = smoothstep(0, 1, progress(time, driver.step_began, driver.step_began + turn_ticks))
  before.rotate(shading.direction(angle * turned))
}

pub fn draw(edit pass: RenderPass, robots: gpu.Buffer<Robot>, pixel_size: F32) {
  pass.draw_quads(
    robots,
    :premultiplied,
    robot => Quad.square(robot.center, 0.55),
    (pixel, robot) => robot.color_at(pixel.position_2d() - robot.center, pixel_size),
  )
}

// It's a pale shell with a dark lifting deck in the middle, and a lamp along its nose.
fn Robot.color_at(self, offset: Vec2, pixel_size: F32) -> Rgba {
  at = facing(offset, @heading)
  edge = box(at, vec2(0.38, 0.32), 0.2)
  shell = shell_color * (1 - (offset.x + offset.y) * 0.4 - smoothstep(-0.06, 0, edge) * 0.35)
  color = shell
    .mix(deck_color, cover(disc(at + vec2(0.03, 0), 0.19), pixel_size))
    .mix(lamp_color, cover(chevron(at + vec2(0.02, 0), 0.085, 0.025), pixel_size))
    .mix(lamp_color * 0.7, cover(box(at - vec2(0.31, 0), vec2(0.025, 0.13), 0.025), pixel_size))

  inside = cover(edge, pixel_size)
  shadow = smoothstep(0.45, 0.25, (offset - vec2(0.04, 0.06)).length()) * 0.7
  (color * inside).with_alpha(max(inside, shadow))
}

// Draws this frame's trails over a faded copy of the last frame's.
pub fn draw_trails(
  edit pass: RenderPass,
  before: Texture,
  robots: gpu.Buffer<Robot>,
  ticks_passed: F32,
) {
  fade = exp(-ticks_passed / trail_ticks)
  pass.fill(pixel => pixel.sample(before, pixel.uv).rgb() * fade)

  // At speed a robot goes far between frames, so its mark is stretched back to cover the gap.
  reach = min(ticks_passed * 0.25, 1)
  pass.draw_quads(
    robots,
    :max,
    robot => Quad.square(robot.center, if robot.is_moving { 0.4 + reach } else { 0 }),
    (pixel, robot) => {
      distance =
        shapes.stroke(pixel.position_2d(), robot.center, robot.center - robot.travel * reach, 0)
      (white * smoothstep(0.26, 0, distance)).opaque()
    },
  )
}
