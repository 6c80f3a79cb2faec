// A solid is the inside of a closed mesh. The same mesh is sliced and drawn, so the slice that the
// town sees is a slice of exactly the thing that's revealed.
import ../points { Point3, average }

// The corners are positions in the mesh's points, and run counterclockwise as seen from outside.
// Trim is painted in the solid's second color.
pub data Face { corners: List<Int>, is_trim: Bool = false }

pub data Triangle { a: Int, b: Int, c: Int }

pub data Mesh { points: List<Point3> = [], faces: List<Face> = [] }

// A face needn't be flat, so its surface is defined as this fan of triangles.
pub fn Face.triangles(self) -> List<Triangle> {
  List.filled_by(@corners.size - 2, i => Triangle {
    a: @corners[0],
    b: @corners[i + 1],
    c: @corners[i + 2],
  })
}

pub fn Mesh.triangles(self) -> List<Triangle> { @faces.flat_map(face => face.triangles()) }

pub fn Mesh.center_of(self, face: Face) -> Point3 { average(face.corners.map(i => @points[i])) }

// Returns the new point's position.
pub fn Mesh.add_point(edit self, point: Point3) -> Int {
  @points.push(point)
  @points.size - 1
}

// This is negative if the mesh is inside out.
pub fn Mesh.volume(self) -> F64 {
  var total = 0.0
  for triangle in @triangles() {
    total += @points[triangle.a].dot(@points[triangle.b].cross(@points[triangle.c])) / 6.0
  }

  total
}

pub fn Mesh.warped(self, move: fn(Point3) -> Point3) -> Mesh {
  Mesh { points: @points.map(point => move(point)), faces: @faces }
}
