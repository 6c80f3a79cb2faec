// A pass is one solid's fall through the plane. It's a fixed row of moments, called ticks, so every
// screen shows the same slices, and a slice that's asked for can be caught exactly.
import vectors { vec3 }
import extra/space { Mat3, Quat }
import ../points { Point3 }
import ../solids/mesh { Mesh, Triangle }
import ../solids/solid { Solid, reach }
import ./cutting { cut, is_above, is_section }
import ./slice { Slice }

pub const ticks_per_second = 60
pub const last_tick = 600

pub type Tick = Int where 0 <= it <= last_tick

// How a solid turns as it falls. When its center is at `height`, the direction `down` of its mesh
// points straight down. `spin` is the axis that it turns about, and its length is the angle turned
// in each unit of the fall.
pub data Tumble { down: Point3, height: F64, spin: Point3 }

pub type Pass {
  pub readonly solid: Solid,
  pub readonly mesh: Mesh,
  triangles: List<Triangle>,
  pub readonly tumble: Tumble,
  top: F64,
  bottom: F64,
}
  // The triangles that are cut are those of the mesh that's drawn, which is the solid's own.
  claim identical(@mesh, @solid.mesh())
  claim identical(@triangles, @mesh.triangles())

// The pass begins just before the solid touches the plane, and ends just after it has left.
pub fn Pass.new(solid: Solid, tumble: Tumble) -> Pass {
  mesh = solid.mesh()
  top = last_clear_height(mesh, tumble, 1.0)
  bottom = last_clear_height(mesh, tumble, -1.0)
  Pass { solid, triangles: mesh.triangles(), mesh, tumble, top, bottom }
}

// Where each of the mesh's points is. The slice and the picture of the solid both come from these.
pub fn Pass.points_at(self, tick: Tick) -> List<Point3> { posed(@mesh, @tumble, @height_at(tick)) }

// How far the solid's center is above the plane.
pub fn Pass.height_at(self, tick: Tick) -> F64 {
  @top + (@bottom - @top) * F64(tick) / F64(last_tick)
}

pub fn Pass.slice_at(self, tick: Tick) -> Slice {
  claim is_section(result, @points_at(tick), @mesh.triangles())

  cut(@points_at(tick), @triangles)
}

// The tick at which the solid's center is nearest to this height.
pub fn Pass.tick_near(self, height: F64) -> Tick {
  (F64(last_tick) * (@top - height) / (@top - @bottom)).round().to_int_clamped(0, last_tick)
}

fn posed(mesh: Mesh, tumble: Tumble, height: F64) -> List<Point3> {
  aimed =
    Quat.rotation_between(tumble.down, vec3(0.0, 0.0, -1.0)) else panic("down has no direction")
  spun = Quat.from_rotation_vector(tumble.spin * (tumble.height - height))
  turn = Mat3.from_quat(spun.times(aimed))
  mesh.points.map(point => turn.apply(point) + vec3(0.0, 0.0, height))
}

// Brings the solid toward the plane from above, if `side` is 1, or from below, if it's -1.
fn last_clear_height(mesh: Mesh, tumble: Tumble, side: F64) -> F64 {
  step = 0.05 * side
  var height = reach * side + step
  while posed(mesh, tumble, height - step).all(point => is_above(point) == (side > 0.0)) {
    height -= step
  }

  height
}
