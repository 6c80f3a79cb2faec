// The colors of the solids, and the painting of their facets.
import browser
import ../solids/solid { Solid }
import ./brush { Brush }
import ./facets { Facet }

data Color { red: F64, green: F64, blue: F64 }
Color is vector

const shadow = Color { red: 30.0, green: 28.0, blue: 72.0 }

// A solid's main color and its trim's. None is orange, which is kept for slices.
table glazes(solid: Solid) -> (Int, Int) {
  :finger   => (0xe6b894, 0xe2447c)
  :cube     => (0x6fb1e8, 0x6fb1e8)
  :ring     => (0xf2c94c, 0xf2c94c)
  :teacup   => (0x8fc6ee, 0xf5d061)
  :cone     => (0x7fd0a8, 0x4aa583)
  :hand     => (0xb98260, 0x7d9be0)
  :mushroom => (0xf3e4c8, 0xb06ad0)
  :button   => (0x5fc9c4, 0x5fc9c4)
  :knot     => (0xa98cf0, 0xa98cf0)
  :links    => (0xb9c6dc, 0xf2c94c)
  :sponge   => (0xa6d667, 0xa6d667)
  :teapot   => (0x58b9a5, 0xf5d061)
}

pub fn paint_facets(brush: Brush, facets: [Facet], solid: Solid) {
  (main, trim) = glazes(solid)
  pen = brush.pen
  pen.line_width = 1
  for facet in facets {
    pen.begin_path()
    for pixel in facet.pixels { pen.line_to(pixel.x, pixel.y) }
    pen.close_path()
    color = shaded(if facet.is_trim { trim } else { main }, facet.light)
    pen.fill_style = color
    pen.fill()

    // Without a stroke, the background would show in the seams between facets.
    pen.stroke_style = color
    pen.stroke()
  }
}

fn shaded(hex: Int, light: F64) -> Text {
  base = Color { red: F64(hex >> 16), green: F64((hex >> 8) & 255), blue: F64(hex & 255) }
  lit = shadow + (base - shadow) * (0.45 + 0.55 * min(light, 1.0)) + 200.0 * max(light - 1.0, 0.0)
  "rgb({byte(lit.red)} {byte(lit.green)} {byte(lit.blue)})"
}

fn byte(level: F64) -> Int { level.to_int_clamped(0, 255) }
