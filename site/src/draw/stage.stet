// The summit, where a passing submersible puts a spotlight on the crab.
import browser
import ../rules/chimney { Ledge, Spot, summit }
import ../rules/farm { Farm }
import ../rules/noise { scatter }
import ../rules/vector { Vector }
import ./ledges
import ./paint { Color, Pen, color_of }
import ./sparks

const platform = Ledge { spot: Spot.of(Vector(0.0, summit + 2.0)), half_width: 152.0 }
const lamplight = Color(255.0, 244.0, 205.0)

pub fn draw(pen: Pen, seconds: F64) {
  lamp = Vector(118.0, summit + 222.0 + 4.0 * seconds.sin())
  beam = pen.create_linear_gradient(lamp.x, lamp.y, 0, summit)
  beam.add_color_stop(0, lamplight.css(0.4))
  beam.add_color_stop(1, lamplight.css(0.04))
  pen.fill_style = beam
  pen.begin_path()
  paint.trace_through(pen, [lamp, Vector(-128.0, summit), Vector(124.0, summit)])
  pen.fill()
  draw_submersible(pen, lamp, seconds)
  ledges.draw(pen, platform, 0, 0.8)
}

fn draw_submersible(pen: Pen, lamp: Vector, seconds: F64) {
  hull = lamp + Vector(20.0, 11.0)
  pen.fill_style = "#c9573d"
  paint.oval(pen, hull + Vector(0.0, 12.0), 8.0, 8.0)
  paint.oval(pen, hull + Vector(31.0, 0.0), 2.0, 9.0 * (seconds * 5.0).sin().abs())
  pen.fill_style = "#b4c6d2"
  paint.oval(pen, hull, 29.0, 13.0)
  pen.fill_style = "#17364e"
  for x in [-16.0, -4.0, 8.0] { paint.disc(pen, hull + Vector(x, 1.0), 3.6) }
  paint.glow(pen, lamp, 22.0, lamplight, 1.0)
}

// The fireworks take their colors from the portions on the arms, so bare arms get none.
pub fn draw_fireworks(pen: Pen, farm: Farm, seconds: F64) {
  portions = farm.patches.flat_map(patch => patch.portions)
  for i in 0..portions.size.ceil_div(6) {
    time = 0.6 * seconds + scatter(i, 0)
    burst = time.to_int_clamped() * 17 + i
    strain = portions[(scatter(burst, 1) * F64(portions.size)).to_int_clamped(0, portions.size - 1)]
    offset = Vector.toward(3.0 * scatter(burst, 2) - 1.5) * (175.0 + 60.0 * scatter(burst, 3))
    sparks.draw_burst(
      pen,
      Vector(0.0, summit + 20.0) + offset,
      color_of(strain),
      time.floor_mod(1.0),
    )
  }
}
