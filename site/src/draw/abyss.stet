// The deep sea around the chimney: far spires, drifting snow, the seabed and its tube worms.
import browser
import ../rules/noise { hills, lumps, scatter }
import ../rules/sea { Sea }
import ../rules/vector { Vector }
import ./camera { Camera }
import ./paint { Color, Pen }

pub fn draw_distance(pen: Pen, camera: Camera) {
  (low, high) = (camera.bottom_left(), camera.top_right())
  water = pen.create_linear_gradient(0, low.y, 0, high.y)
  water.add_color_stop(0, "#11485c")
  water.add_color_stop(1, "#0a2142")
  pen.fill_style = water
  pen.fill_rect(low.x - 2.0, low.y - 2.0, high.x - low.x + 4.0, high.y - low.y + 4.0)

  for i in 0..18 {
    // The further off a spire is, the more it keeps up with the camera.
    (lag, color) = if i < 9 { (0.9, "rgb(7 26 44 / 45%)") } else { (0.78, "rgb(5 18 33 / 75%)") }
    foot = Vector(F64(i % 9 - 4) * 270.0 + 200.0 * (scatter(i, 0) - 0.5), -620.0)
    pen.fill_style = color
    draw_spire(pen, foot + camera.center * lag, 520.0 + 480.0 * scatter(i, 1), F64(i) * 3.0)
  }
}

fn draw_spire(pen: Pen, foot: Vector, height: F64, shape: F64) {
  pen.begin_path()
  for i in -30..=30 {
    rise = 1.0 - F64(i.abs()) / 30.0
    side = F64(i).sign()
    width = 14.0 + 85.0 * (1.0 - rise) + 30.0 * lumps(shape + side, rise * 9.0)
    pen.line_to(foot.x + side * width, foot.y + min(rise, 0.975) * height)
  }

  pen.fill()
}

// Marine snow shows which way the current is running.
pub fn draw_snow(pen: Pen, sea: Sea, camera: Camera) {
  low = camera.bottom_left()
  drift = sea.drift()
  pen.fill_style = "rgb(205 232 245 / 30%)"
  for i in 0..260 {
    nearness = 0.5 + scatter(i, 2)
    x = 2400.0 * scatter(i, 3) + 330.0 * nearness * drift
    y = 1400.0 * scatter(i, 4) - 8.0 * nearness * sea.seconds
    spot = low + Vector((x - low.x).floor_mod(2400.0), (y - low.y).floor_mod(1400.0))
    if camera.shows_height(spot.y, 3.0) { paint.disc(pen, spot, 1.3 * nearness) }
  }
}

pub fn draw_seabed(pen: Pen, sea: Sea, camera: Camera) {
  (low, high) = (camera.bottom_left(), camera.top_right())
  if low.y > 220.0 { return }
  for i in 0..64 { draw_tube_worm(pen, i, sea) }
  draw_vent(pen)

  silt = pen.create_linear_gradient(0, 0, 0, -190)
  silt.add_color_stop(0, "#33434d")
  silt.add_color_stop(1, "#060e18")
  pen.fill_style = silt
  pen.begin_path()
  pen.move_to(high.x, low.y - 20.0)
  pen.line_to(low.x, low.y - 20.0)
  for i in -80..=80 { pen.line_to(i * 25, 2.0 + 6.0 * hills(F64(i) * 0.4, 0.5)) }
  pen.fill()

  for i in 0..90 {
    spot = Vector(2200.0 * (scatter(i, 5) - 0.5), -12.0 - 150.0 * scatter(i, 6))
    size = 3.0 + 16.0 * scatter(i, 7).powi(3)
    pen.fill_style = "rgb(120 145 155 / 16%)"
    paint.oval(pen, spot + Vector(-1.0, 2.0), size, size * 0.45)
    pen.fill_style = "#101c26"
    paint.oval(pen, spot, size, size * 0.45)
  }
}

fn draw_vent(pen: Pen) {
  paint.glow(pen, Vector(0.0, 45.0), 130.0, Color(255.0, 90.0, 40.0), 0.5)
  cone = pen.create_linear_gradient(0, 46, 0, 0)
  cone.add_color_stop(0, "#8a3d25")
  cone.add_color_stop(1, "#1d222b")
  pen.fill_style = cone
  pen.begin_path()
  for i in -14..=14 {
    pen.line_to(i * 6, 46.0 * noise.ramp(15.0, 3.0, F64(i.abs())) + 4.0 * hills(F64(i), 3.0) - 3.0)
  }

  pen.fill()
  pen.fill_style = "#ffb765"
  paint.oval(pen, Vector(0.0, 44.0), 19.0, 4.0)
}

fn draw_tube_worm(pen: Pen, i: Int, sea: Sea) {
  side = if i % 2 == 0 { -1.0 } else { 1.0 }
  fan = scatter(i, 8) - 0.5
  root = Vector(side * (if i % 3 == 0 { 650.0 } else { 480.0 }) + 80.0 * fan, -6.0)
  height = 45.0 + 115.0 * scatter(i, 9)
  lean = 0.8 * fan + 0.14 * sea.drift() + 0.05 * (sea.seconds + F64(i)).sin()
  tip = root + Vector.toward(lean) * height
  pen.begin_path()
  pen.move_to(root.x, root.y)
  pen.quadratic_curve_to(root.x, root.y + height / 2.0, tip.x, tip.y)
  paint.stroke(pen, "#1c2d38", 9.5)
  paint.stroke(pen, (Color(178.0, 186.0, 176.0) * (0.45 + F64(i) / 130.0)).css(), 7.0)
  pen.fill_style = (Color(226.0, 58.0, 70.0) * (0.55 + F64(i) / 150.0)).css()
  paint.oval(pen, tip + Vector.toward(2.0 * lean) * 9.0, 5.0, 14.0, tilt: 2.0 * lean)
}
