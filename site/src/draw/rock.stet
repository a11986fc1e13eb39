// The chimney's face. It's painted in strips, each when it first comes into view, and again if the
// browser wipes it.
import browser
import ../rules/chimney { summit }
import ../rules/noise { hills, lumps, ramp }
import ../rules/sea
import ../rules/water { Mineral }
import ./camera { Camera }
import ./paint { Bitmap, Color, Pen }

// A pixel of a strip is one unit across.
const strip_width = 1040
const strip_height = 40
const bottom = -80
const strip_count = 78

const basalt = Color(50.0, 60.0, 74.0)
const shadow = Color(7.0, 18.0, 32.0)

table crust_of(mineral: Mineral) -> Color {
  :sulfur  => Color(92.0, 90.0, 76.0)
  :iron    => Color(100.0, 70.0, 62.0)
  :methane => Color(96.0, 102.0, 128.0)
}

pub type Rock { strips: Map<Int, HTMLCanvasElement> = Map() }

pub fn Rock.new() -> Rock { Rock {} }

pub fn Rock.draw(edit self, pen: Pen, camera: Camera) {
  for i in 0..strip_count {
    y = bottom + i * strip_height
    if not camera.shows_height(F64(y), F64(strip_height)) { continue }
    is_ready = @strips.get(y) is some(strip) and paint.has_picture(strip)
    if not is_ready { @strips[y] = paint_strip(y) }
    pen.draw_image(@strips[y], -strip_width / 2, y)
  }
}

// A strip overlaps the next by a few rows, so that no seam shows.
fn paint_strip(base: Int) -> HTMLCanvasElement {
  rows = strip_height + 3
  var bitmap = Bitmap(strip_width, rows)
  var below = List.filled(strip_width, 0.0)
  for row in -1..rows {
    y = F64(base + row)
    half_width = chimney.half_width(y)
    for column in 1..strip_width {
      x = F64(column - strip_width / 2)
      if x.abs() > half_width + 60.0 { continue }
      bulge = lumps(x / 78.0, y / 190.0) + 0.16 * lumps(x / 21.0, y / 26.0)
      slope = 9.0 * (bulge - below[column - 1]) + 16.0 * (below[column] - bulge)
      below[column] = bulge
      inside = min(half_width + (bulge - 0.25) * 60.0 - x.abs(), summit + 8.0 * bulge - y)
      if row >= 0 {
        bitmap.set(column, row, shade(x, y, bulge, slope, x / half_width), inside)
      }
    }
  }

  canvas = document.create_element("canvas")
  bitmap.copy_to(canvas)
  canvas
}

// The light comes from the upper left. `across` runs from -1 to 1 over the chimney's width.
fn shade(x: F64, y: F64, bulge: F64, slope: F64, across: F64) -> Color {
  streak = hills(x / 60.0 + 9.0, y / 230.0)
  crust = crust_of(sea.mineral_at(y + 90.0 * streak + 200.0 * (bulge - 0.4)))
  stone = basalt.mixed(crust, ramp(0.2, 0.8, bulge + 0.3 * streak))
  roundness = 1.0 - 0.55 * (across + 0.12) * (across + 0.12)
  shadow.mixed(stone, ((0.38 + 0.7 * bulge + 1.1 * slope) * roundness).clamp(0.0, 1.3))
}
