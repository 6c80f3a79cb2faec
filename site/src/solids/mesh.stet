// A solid is the inside of a closed mesh. The same mesh is sliced and drawn, so the slice that the
// town sees is a slice of exactly the thing that's revealed.
import ../points { Point3, average }

// The corners are positions in the mesh's points, and run counterclockwise as seen from outside.
// Trim is painted in the solid's second color.
pub data Face { corners: List<Int>, is_trim: Bool = false }

pub data Triangle { a: Int, b: Int, c: Int }

pub data Mesh { points: List<Point3> = [], faces: List<Face> = [] }

// A face needn't be flat, so its surface is defined as this fan of triangles.
pub fn Face.triangles(self) -> List<Triangle> {
  List.filled_by(@corners.size - 2, i => Triangle {
    a: @corners[0],
    b: @corners[i + 1],
    c: @corners[i + 2],
  })
}

pub fn Mesh.triangles(self) -> List<Triangle> { @faces.flat_map(face => face.triangles()) }

pub fn Mesh.center_of(self, face: Face) -> Point3 { average(face.corners.map(i => @points[i])) }

// Returns the new point's position.
pub fn Mesh.add_point(edit self, point: Point3) -> Int {
  @points.push(point)
  @points.size - 1
}

// This is negative if the mesh is inside out.
pub fn Mesh.volume(self) -> F64 {
  var total = 0.0
  for triangle in @triangles() {
    total += @points[triangle.a].dot(@points[triangle.b].cross(@points[triangle.c])) / 6.0
  }

  total
}

pub fn Mesh.warped(self, move: fn(Point3) -> Point3) -> Mesh {
  Mesh { points: @points.map(point => move(point)), faces: @faces }
}

pub fn Mesh.add_points(edit self, points: [Point3]) -> List<Int> {
  first = @points.size
  @points.extend(points)
  List.filled_by(points.size, i => first + i)
}

// Adds a band of faces between two rings of points. They run counterclockwise as seen from beyond
// the second.
pub fn Mesh.join_rings(edit self, from: [Int], to: [Int], is_trim: Bool = false) {
  for i in 0..from.size {
    after = (i + 1) % from.size
    @faces.push(Face { corners: [from[i], from[after], to[after], to[i]], is_trim })
  }
}

// Paints the faces whose centers pass the test.
pub fn Mesh.trimmed(self, is_trim: fn(Point3) -> Bool) -> Mesh {
  faces = @faces.map(face => Face { ..face, is_trim: face.is_trim or is_trim(@center_of(face)) })
  Mesh { points: @points, faces }
}

// The two meshes mustn't touch.
pub fn Mesh.beside(self, other: Mesh) -> Mesh {
  moved = other.faces.map(face => Face { ..face, corners: face.corners.map(i => i + @points.size) })
  Mesh { points: @points + other.points, faces: @faces + moved }
}

// Centers the mesh on the origin, and scales it until its farthest point is at this radius.
pub fn Mesh.fitted(self, radius: F64) -> Mesh {
  var low = @points[0], high = @points[0]
  for point in @points {
    low = low.min(point)
    high = high.max(point)
  }

  middle = (low + high) / 2.0
  var farthest = 0.0
  for point in @points { farthest = max(farthest, (point - middle).length()) }
  @warped(point => (point - middle) * (radius / farthest))
}
