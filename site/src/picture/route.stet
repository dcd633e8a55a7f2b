// The way ahead of the robot that the viewer is riding with, and a ring round that robot.
import gpu
import graphics { RenderPass }
import shading { Quad, Vec2, white }
import ../warehouse/traffic { RobotId }
import ../warehouse/warehouse { Warehouse }
import ./motion { robot_center, toward }
import ./shapes { center_of, cover, disc }

// A very small ring is a dot.
data Ring { center: Vec2, radius: F32 }

const half_thickness: F32 = 0.045

pub fn draw(edit pass: RenderPass, house: Warehouse, robot: RobotId, time: F64, pixel_size: F32) {
  var rings: List<Ring> = [Ring { center: robot_center(house, robot, time), radius: 0.8 }]
  var center = center_of(house.fleet.square_of(robot))
  for direction in reverse house.fleet.drivers[robot].route {
    center += toward(direction)
    rings.push(Ring { center, radius: 0.035 })
  }

  if house.goal_of(robot) is some(goal) {
    rings.push(Ring { center: center_of(goal), radius: 0.62 })
  }

  pass.draw_quads(
    gpu.Buffer.of(rings),
    :alpha,
    ring => Quad.square(ring.center, ring.radius + half_thickness + pixel_size),
    (pixel, ring) => {
      edge = disc(pixel.position_2d() - ring.center, ring.radius).abs() - half_thickness
      white.with_alpha(cover(edge, pixel_size) * 0.9)
    },
  )
}
