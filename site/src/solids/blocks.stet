// Builds a mesh from unit cubes on a grid.
import vectors { vec3 }
import ./mesh { Face, Mesh }

type Cell = (Int, Int, Int)

// A side of a cube: the step to the neighbor that would hide it, and its corners.
data Side { step: Cell, corners: [Cell; 4] }

const sides = [
  Side { step: (1, 0, 0), corners: [(1, 0, 0), (1, 1, 0), (1, 1, 1), (1, 0, 1)] },
  Side { step: (-1, 0, 0), corners: [(0, 0, 0), (0, 0, 1), (0, 1, 1), (0, 1, 0)] },
  Side { step: (0, 1, 0), corners: [(0, 1, 0), (0, 1, 1), (1, 1, 1), (1, 1, 0)] },
  Side { step: (0, -1, 0), corners: [(0, 0, 0), (1, 0, 0), (1, 0, 1), (0, 0, 1)] },
  Side { step: (0, 0, 1), corners: [(0, 0, 1), (1, 0, 1), (1, 1, 1), (0, 1, 1)] },
  Side { step: (0, 0, -1), corners: [(0, 0, 0), (0, 1, 0), (1, 1, 0), (1, 0, 0)] },
]

// Each layer is a picture whose rows are split by "/", with a "#" for each cube. The first layer is
// the lowest, and the whole grid is centered on the origin.
pub fn blocks(layers: [Str]) -> Mesh {
  cells = filled_cells(layers)
  var mesh = Mesh {}, point_at = Map<Cell, Int>()
  for cell in cells {
    for side in sides {
      if cells.has(plus(cell, side.step)) { continue }
      var corners = List<Int>()
      for offset in side.corners {
        (x, y, z) = plus(cell, offset)
        if not point_at.has((x, y, z)) {
          point_at[(x, y, z)] = mesh.add_point(vec3(F64(x), F64(y), F64(z)))
        }

        corners.push(point_at.get((x, y, z)) else panic("the corner was just added"))
      }

      mesh.faces.push(Face { corners })
    }
  }

  rows = layers[0].split('/').list()
  middle = vec3(F64(rows[0].size), F64(rows.size), F64(layers.size)) / 2.0
  mesh.warped(point => point - middle)
}

fn filled_cells(layers: [Str]) -> Set<Cell> {
  var cells = Set<Cell>()
  for z, layer in layers {
    for y, row in layer.split('/').list() {
      for x, mark in row.bytes {
        if mark == '#' { cells.add((x, y, z)) }
      }
    }
  }

  cells
}

fn plus(a: Cell, b: Cell) -> Cell { (a.0 + b.0, a.1 + b.1, a.2 + b.2) }
