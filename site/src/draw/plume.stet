// The plume is painted from the same samples of water that the hair soaks in. Smoke is where it
// scalds, and each fringe has the color of the strain that grows there.
import browser
import ../rules/noise { ramp, scatter }
import ../rules/sea { Sample, Sea }
import ../rules/water
import ./camera { Camera }
import ./paint { Bitmap, Color, Pen, color_of }
import ../rules/vector { Vector }

// How many units there are between samples, and how many samples there are on each side.
const cell = 4.0
const half_columns = 120

// Further than this from the plume's middle, nothing can grow.
const visible_radius = 265.0

const soot = Color(12.0, 9.0, 14.0)
const ash = Color(92.0, 80.0, 88.0)
const ember = Color(235.0, 48.0, 30.0)

// `sheet` is a spare canvas to paint on.
pub fn draw(pen: Pen, sheet: HTMLCanvasElement, sea: Sea, camera: Camera) {
  bottom = ((camera.bottom_left().y / cell).floor() - 2.0) * cell
  rows = (camera.screen.y / camera.scale / cell).to_int_clamped(0, 1000) + 5
  paint_rows(sea, bottom, rows).copy_to(sheet)
  half_width = F64(half_columns) * cell
  pen.draw_image(sheet, -half_width, bottom, 2.0 * half_width, F64(rows) * cell)
  draw_glints(pen, sea, bottom)
}

fn paint_rows(sea: Sea, bottom: F64, rows: Int) -> Bitmap {
  var bitmap = Bitmap(2 * half_columns, rows)
  var below = List.filled(2 * half_columns, 0.0)
  for row in 0..rows {
    layer = sea.layer(bottom + (F64(row) + 0.5) * cell)
    for column in 1..2 * half_columns {
      x = (F64(column - half_columns) + 0.5) * cell
      if (x - layer.middle).abs() > visible_radius { continue }
      sample = layer.sample(x)
      light = (0.4 + 5.0 * (below[column] - below[column - 1])).clamp(0.0, 1.0)
      below[column] = sample.billow
      if sample.degrees > 5.0 {
        bitmap.set(column, row, color(sample, light), opacity(sample, light))
      }
    }
  }

  bitmap
}

// How far `sample` is past a threshold, from 0 to 1. The edge is blurred so that it isn't jagged.
fn past(degrees: Int, sample: Sample) -> F64 {
  ramp(F64(degrees) * 0.86, F64(degrees) * 1.14, sample.degrees)
}

fn color(sample: Sample, light: F64) -> Color {
  fringe = color_of(water.strain_of(sample.mineral, false))
    .mixed(color_of(water.strain_of(sample.mineral, true)), past(water.hot, sample))
  smokiness = past(water.scalding, sample)
  if smokiness == 0.0 { return fringe * (0.92 + 0.3 * light) }

  crease = ramp(0.3, 0.02, sample.billow)
  rim = ramp(52.0, 38.0, sample.degrees)
  smoke = soot.mixed(ash, light * (0.25 + sample.billow)).mixed(ember, max(0.5 * crease, 0.8 * rim))
  fringe.mixed(smoke, smokiness)
}

fn opacity(sample: Sample, light: F64) -> F64 {
  haze = 0.3 * ramp(3.0, 34.0, sample.degrees)
  fringe = (0.15 + 0.16 * sample.stir) * past(water.mild, sample) + 0.1 * past(water.hot, sample)
  noise.mix((haze + fringe) * (0.6 + light), 0.96, past(water.scalding, sample))
}

// Glints of mineral ride up the fringe.
fn draw_glints(pen: Pen, sea: Sea, bottom: F64) {
  for i in 0..280 {
    risen = 1200.0 * scatter(i, 10) + sea.seconds * (40.0 + 45.0 * scatter(i, 11))
    y = bottom + (risen - bottom).floor_mod(1200.0)
    spot = Vector(sea.plume_x(y) + 340.0 * (scatter(i, 12) - 0.5) + 12.0 * (risen / 30.0).sin(), y)
    strain = sea.water_at(spot).strain() else continue
    pen.fill_style = (color_of(strain) * 1.2).css(0.5 + 0.4 * (risen / 17.0).sin())
    paint.disc(pen, spot, 0.8 + 1.2 * scatter(i, 13))
  }
}
