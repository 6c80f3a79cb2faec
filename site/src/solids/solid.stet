// The solids that visit the town.
import json { Json }
import vectors { vec3 }
import ../points { Point3, heading }
import ./blocks { blocks }
import ./mesh { Mesh }
import ./sculpt { pull_handle, pull_limb, smoothed }
import ./sweep { hoop, lathe, tube }

// No point of any solid is farther than this from its center.
pub const reach = 1.5

pub table Solid | title: Str {
  finger        | "a finger"
  cube          | "a cube"
  ring          | "a ring"
  teacup        | "a teacup"
  cone          | "a cone"
  hand          | "a hand"
  mushroom      | "a mushroom"
  button        | "a button"
  knot          | "a trefoil knot"
  links         | "two links of a chain"
  sponge        | "a Menger sponge"
  teapot        | "a teapot"
}

pub Solid is Json

pub fn Solid.mesh(self) -> Mesh {
  rough = match self {
    :finger => finger()
    :cube => blocks(["#"])
    :ring => hoop(64, 0.36, 32, angle => Point3.of(heading(angle), 0.0))
    :teacup => teacup()
    :cone => cone()
    :hand => hand()
    :mushroom => mushroom()
    :button => button()
    :knot => knot()
    :links => links()
    :sponge => blocks(["###/#.#/###", "#.#/.../#.#", "###/#.#/###"])
    :teapot => teapot()
  }

  rough.fitted(reach)
}

// It points along x, with its nail toward z.
fn finger() -> Mesh {
  stops = limb([
    (-1.6, -0.42, 0.41), (-1.52, -0.37, 0.42), (-1.0, -0.09, 0.38), (-0.56, 0.14, 0.44),
    (-0.4, 0.19, 0.46), (-0.24, 0.19, 0.42), (0.15, 0.16, 0.36), (0.46, 0.14, 0.41),
    (0.62, 0.09, 0.4), (0.8, 0.02, 0.36), (0.98, -0.05, 0.37), (1.3, -0.18, 0.37),
    (1.56, -0.29, 0.3), (1.7, -0.36, 0.12),
  ])
  smoothed(tube(stops, 10).trimmed(at => 1.08 < at.x < 1.66 and at.z > 0.55 - 0.41 * at.x))
}

fn cone() -> Mesh {
  lathe([(0.0, -1.0), (1.1, -1.0), (0.0, 1.2)], 72).trimmed(at => at.z < -0.99)
}

// It stands on z, with its handle toward x.
fn teacup() -> Mesh {
  profile: List<(F64, F64)> = [
    (0.0, -0.72), (0.46, -0.78), (0.44, -0.62), (0.72, -0.46), (0.86, -0.2), (0.96, 0.24),
    (0.99, 0.52), (1.06, 0.76), (0.84, 0.78), (0.72, 0.3), (0.52, -0.32), (0.0, -0.44),
  ]
  var cup = lathe(profile, 12).trimmed(at => at.z > 0.6)
  path = limb([(1.24, 0.48, 0.62), (1.62, 0.44, 0.62), (1.66, -0.04, 0.62), (1.2, -0.36, 0.62)])
  pull_handle(edit cup, vec3(0.95, 0.0, 0.38), path, vec3(0.77, 0.0, -0.33))
  smoothed(cup)
}

// It stands on z, with its spout toward x.
fn teapot() -> Mesh {
  profile: List<(F64, F64)> = [
    (0.0, -0.7), (0.66, -0.74), (0.9, -0.5), (1.04, -0.1), (0.92, 0.36), (0.64, 0.62),
    (0.5, 0.72), (0.06, 0.8), (0.28, 1.04), (0.0, 1.1),
  ]
  var pot = lathe(profile, 12).trimmed(at => at.z > 0.62)
  spout = limb([(1.32, -0.24, 0.85), (1.48, 0.16, 0.65), (1.62, 0.52, 0.5), (1.86, 0.64, 0.42)])
  pull_limb(edit pot, vec3(0.95, 0.0, -0.3), spout)
  handle = limb([(-1.1, 0.68, 0.62), (-1.62, 0.6, 0.62), (-1.7, 0.0, 0.62), (-1.3, -0.36, 0.62)])
  pull_handle(edit pot, vec3(-0.76, 0.0, 0.5), handle, vec3(-0.95, 0.0, -0.3))
  smoothed(pot)
}

// Turns each (x, z, width) into a stop on a limb's path.
fn limb(stops: [(F64, F64, F64)]) -> List<(Point3, F64)> {
  stops.map(((x, z, width)) => (vec3(x, 0.0, z), width))
}

// Its fingers point along y and curl toward z, and its thumb is toward x.
fn hand() -> Mesh {
  var palm = blocks(["####/####/####/####"]).warped(at => {
    vec3(at.x * (0.92 + 0.07 * at.y), at.y, at.z * (1.35 - 0.1 * at.y))
  })

  for (x, spread, length) in [
    (-1.6, -0.42, 2.7), (-0.53, -0.14, 3.5), (0.53, 0.1, 3.8), (1.6, 0.34, 3.4),
  ] {
    pull_limb(
      edit palm,
      vec3(x, 2.0, 0.0),
      digit(vec3(x, 2.0, 0.0), vec3(spread, 1.0, 0.0) * length),
    )
  }

  thumb: List<(Point3, F64)> = [
    (vec3(2.6, -0.2, 0.2), 0.95), (vec3(3.3, 0.6, 0.5), 1.0), (vec3(3.7, 1.5, 0.8), 0.95),
    (vec3(4.0, 2.3, 0.9), 0.85),
  ]
  pull_limb(edit palm, vec3(1.8, -0.5, 0.0), thumb)
  smoothed(palm.trimmed(at => at.y < -1.2))
}

fn digit(knuckle: Point3, along: Point3) -> List<(Point3, F64)> {
  [0.22, 0.55, 0.82, 1.0].map(share => {
    (knuckle + along * share + vec3(0.0, 0.0, share * share), 0.92 - 0.08 * share)
  })
}

fn mushroom() -> Mesh {
  profile: List<(F64, F64)> = [
    (0.0, -1.3), (0.52, -1.3), (0.4, -0.6), (0.26, 0.3), (0.62, 0.52), (1.0, -0.14),
    (1.34, -0.2), (1.2, 0.56), (0.62, 1.06), (0.0, 1.14),
  ]
  smoothed(lathe(profile, 12).trimmed(at => at.z > 0.6 or at.xy().length() > 1.1))
}

fn button() -> Mesh {
  smoothed(blocks(["#####/#.#.#/#####/#.#.#/#####"]).warped(round_the_rim))
}

// Pushes the edge of the button's square out to a circle.
fn round_the_rim(at: Point3) -> Point3 {
  if at.xy().max_abs_component() < 2.0 { return vec3(at.x, at.y, at.z * 1.2) }

  // Smoothing draws the square's corners in less than its sides, so they start farther in.
  radius = 3.1 - 0.022 * min(at.x.abs(), at.y.abs()).powi(2)
  Point3.of(at.xy().normalize_or_zero() * radius, at.z * 1.6)
}

fn knot() -> Mesh {
  hoop(108, 0.56, 20, angle => {
    Point3.of(heading(angle) - heading(-2.0 * angle) * 2.0, (3.0 * angle).sin() * 1.35)
  })
}

fn links() -> Mesh {
  link = hoop(48, 0.3, 22, angle => vec3(angle.cos() * 1.1, angle.sin(), 0.0))
  other = link.warped(at => vec3(at.x + 1.15, -at.z, at.y)).trimmed(_ => true)
  link.beside(other)
}
