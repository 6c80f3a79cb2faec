// Shapes a rough mesh as if it were clay. Each of these leaves a closed mesh closed.
import extra/space { Quat }
import ../points { Point3, average }
import ./mesh { Face, Mesh }

// Pulls the face that's nearest to `root` out into a limb. Each stop on its path has a center, and
// the limb's width there as a share of the face's.
pub fn pull_limb(edit mesh: Mesh, root: Point3, path: [(Point3, F64)]) {
  tip = pull_open_limb(edit mesh, root, path, is_trim: false)
  mesh.faces.push(Face { corners: tip })
}

// Pulls a limb whose tip then joins the face that's nearest to `end`.
pub fn pull_handle(edit mesh: Mesh, root: Point3, path: [(Point3, F64)], end: Point3) {
  socket = remove_face_near(edit mesh, end).reversed()
  tip = pull_open_limb(edit mesh, root, path, is_trim: true)

  // Of the ways to pair the corners, the shortest has no twist.
  pairings = List.filled_by(socket.size, i => socket[i..] + socket[..i])
  closest =
    pairings.min_by(ring => distance_between(mesh, tip, ring)) else panic("a face has corners")
  mesh.join_rings(tip, closest, is_trim: true)
}

fn pull_open_limb(
  edit mesh: Mesh,
  root: Point3,
  path: [(Point3, F64)],
  is_trim: Bool,
) -> List<Int> {
  var ring = remove_face_near(edit mesh, root)
  corners = ring.map(i => mesh.points[i])
  var center = average(corners)
  var offsets = corners.map(corner => corner - center)
  var facing = offsets[0].cross(offsets[1])
  for i, (stop, width) in path {
    along = path[min(i + 1, path.size - 1)].0 - center
    turn = Quat.rotation_between(facing, along) else panic("a limb's path has to move")
    offsets = offsets.map(offset => turn.rotate(offset))
    added = mesh.add_points(offsets.map(offset => stop + offset * width))
    mesh.join_rings(ring, added, is_trim: is_trim)
    ring = added
    center = stop
    facing = along
  }

  ring
}

fn remove_face_near(edit mesh: Mesh, point: Point3) -> List<Int> {
  distances = mesh.faces.map(face => (mesh.center_of(face) - point).length())
  nearest = List.filled_by(distances.size, i => i).min_by(i => distances[i])
  mesh.faces.remove(nearest else panic("a mesh has faces")).corners
}

fn distance_between(mesh: Mesh, ring: [Int], other: [Int]) -> F64 {
  var total = 0.0
  for i, corner in ring {
    total += (mesh.points[corner] - mesh.points[other[i]]).length()
  }

  total
}

// Rounds off every corner and edge, which makes about sixteen times as many faces.
pub fn smoothed(mesh: Mesh) -> Mesh { subdivided(subdivided(mesh)) }

// One round of Catmull-Clark subdivision, which splits each face into a quad at each corner.
fn subdivided(mesh: Mesh) -> Mesh {
  centers = mesh.faces.map(face => mesh.center_of(face))
  var smooth = Mesh { points: relaxed_points(mesh, centers) }
  center_at = smooth.add_points(centers)

  // An edge's new point is the average of its ends and of the centers of its two faces. Each face
  // adds its share as it comes by.
  var middle_at = Map<(Int, Int), Int>()
  for f, face in mesh.faces {
    var middles = List<Int>()
    for i, from in face.corners {
      to = face.corners[(i + 1) % face.corners.size]
      middle = middle_at.get((to, from)) else smooth.add_point(Point3.zero())
      middle_at[(from, to)] = middle
      smooth.points[middle] += (mesh.points[from] + centers[f]) / 4.0
      middles.push(middle)
    }

    for i, corner in face.corners {
      before = middles[(i + middles.size - 1) % middles.size]
      smooth.faces.push(Face { ..face, corners: [corner, middles[i], center_at[f], before] })
    }
  }

  smooth
}

// Moves each point toward its neighbors and the centers of its faces.
fn relaxed_points(mesh: Mesh, centers: [Point3]) -> List<Point3> {
  var pulls = List.filled(mesh.points.size, Point3.zero())
  var degrees = List.filled(mesh.points.size, 0.0)
  for f, face in mesh.faces {
    for i, corner in face.corners {
      pulls[corner] += centers[f] + mesh.points[face.corners[(i + 1) % face.corners.size]]
      degrees[corner] += 1.0
    }
  }

  List.filled_by(mesh.points.size, i => {
    (mesh.points[i] * (degrees[i] - 2.0) + pulls[i] / degrees[i]) / degrees[i]
  })
}
